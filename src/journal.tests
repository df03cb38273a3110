// main.tests tries a kill, a power cut and a failing disk at each step.

import system { FakeDisk }

with Fs, Disk, FileInfo, FileControl = FakeDisk.new()

const edits: List<Edit> = [
  Edit { path: "a.loot", before: "old a", after: "new a" },
  Edit { path: "b.md", before: "old b", after: "new b" },
]

fn open_game() -> io.Folder {
  root = io.Folder.open_or_create("game")
  for file in edits { root.save(file.path, file.before) }
  root
}

// The folder as a crash leaves it, after a has been replaced and before b is.
fn open_interrupted_game() -> io.Folder {
  root = open_game()
  root.make_folders(pending)
  root.save(old_copy(0), "old a")
  root.save(old_copy(1), "old b")
  root.save(new_copy(1), "new b")
  root.save(journal_path, bytes.encode(Journal { edits }))
  root.save("a.loot", "new a")
  root
}

fn contents(root: io.Folder) -> List<Text> { edits.map(file => root.read_text(file.path)) }

test "replaces every file, and leaves nothing behind" {
  root = open_game()
  commit(root, edits)
  expect contents(root) == ["new a", "new b"]
  expect root.list_names() == ["a.loot", "b.md"]
}

test "a full disk changes nothing" {
  root = open_game()
  Fs.free_bytes = each(0..30)
  expect commit(root, edits) fails io.Error { reason: :full, .. }
  expect contents(root) == ["old a", "old b"]
  expect root.list_names() == ["a.loot", "b.md"]
}

test "after one disk error, it fails only if the files are as they were" {
  root = open_game()
  Fs.failing_changes = [each(0..50)]
  commit(root, edits) catch io.Error(_) {
    expect contents(root) == ["old a", "old b"]
    return
  }

  expect contents(root) == ["new a", "new b"]
}

test "a read-only file changes nothing" {
  root = open_game()
  root.remove("b.md")
  root.save("b.md", "old b", mode: 0o444)
  expect commit(root, edits) fails io.Error { reason: :denied, .. }
  expect contents(root) == ["old a", "old b"]
}

test "an edit made while the command runs is kept, and the rest is undone" {
  root = open_game()
  root.save("b.md", "mine")
  expect commit(root, edits) fails io.Error { reason: :changed, .. }
  expect contents(root) == ["old a", "mine"]
}

test "an interrupted change is undone" {
  root = open_interrupted_game()
  expect recover(root)
  expect contents(root) == ["old a", "old b"]
  expect not recover(root)
}

test "undoing never overwrites a later edit" {
  root = open_interrupted_game()
  root.save("a.loot", "mine")
  expect recover(root) fails Stuck { .. }
  expect contents(root) == ["mine", "old b"]
}

test "a damaged journal isn't taken for a finished change" {
  root = open_interrupted_game()
  root.save(journal_path, "?")
  expect recover(root) fails Stuck { .. }
}

// A pending folder can also arrive in a clone or an archive, with whatever its maker put there.
fn open_game_with_planted_journal(path: Str) -> io.Folder {
  root = open_game()
  root.make_folders(".git")
  root.make_folders("tools/.cache")
  root.save(path, "mine")
  root.make_folders(pending)
  root.save(old_copy(0), "planted")
  root.save(journal_path, bytes.encode(Journal {
    edits: [Edit { path, before: "planted", after: "mine" }],
  }))

  root
}

test "a planted journal doesn't overwrite git's settings" {
  root = open_game_with_planted_journal(".git/config")
  expect recover(root) fails Stuck { .. }
  expect root.read_text(".git/config") == "mine"
}

test "undoing touches no file that a command couldn't have saved" {
  path = each(".env", ".git/a.md", "tools/build.sh", "tools/.a.loot", "tools/.cache/a.md")
  root = open_game_with_planted_journal(path)
  expect recover(root) fails Stuck { .. }
  expect root.read_text(path) == "mine"
}
