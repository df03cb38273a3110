// Replaces several files, either all of them or none.
//
// Both versions of every file are first written to a pending folder, so that a full disk shows
// before anything changes, and so that undoing takes only renames. The change is unfinished for as
// long as that folder holds a journal.

import bytes { Bytes }
import io
import ./folder
import ./source { Source }

const pending = ".retune-pending"
const journal_path = ".retune-pending/journal"

pub data Edit { path: Text, before: Text, after: Text }

data Journal { edits: List<Edit> }
Journal is Bytes { is_saved = true }

// An unfinished change that can't be undone without a person's help.
pub data Stuck { reason: Text }

pub Stuck is Shown {
  fn text(self) -> Text {
    "an interrupted run can't be undone, because {@reason}. To keep the files as they are, delete "
      + "{pending}, check the weights and run publish"
  }
}

// The disk failed during a change, and again while undoing it.
pub data Unsettled { cause: io.Error }

pub Unsettled is Shown {
  fn text(self) -> Text {
    "{@cause}. Some files may have changed, so run the command again before you use them"
  }
}

// Only a command in one of these folders can undo its run, since that holds the folder's lock.
pub data UnfinishedBelow { folders: List<Text> }

pub UnfinishedBelow is Shown {
  fn text(self) -> Text {
    "there's an unfinished run in {@folders.join(", ")}. Run a command there first, such as show, "
      + "to undo it. Nothing was written."
  }
}

// Fails if any folder in the listing has an unfinished change.
pub fn check_below(root: io.Folder, listing: [io.Entry]) {
  var folders = List<Text>()
  for entry in listing {
    if entry.stat.kind is :folder and root.exists("{entry.name}/{journal_path}") {
      folders.push(root.name_of(entry.name))
    }
  }

  if not folders.is_empty() { fail UnfinishedBelow { folders } }
}

// A command below doesn't take our lock, so it may have been saving while these tables were read.
// They're whole if they're still the same after a moment when no change was unfinished.
pub fn check_whole(root: io.Folder, listing: [io.Entry], tables: [Source]) {
  check_below(root, listing)
  for table in tables {
    // No command below can reach a table in this folder itself, so that needn't be read again.
    is_in_subfolder = table.path.has('/')
    if is_in_subfolder and not holds(root, table.path, table.text) {
      fail root.error(table.path, :changed)
    }
  }
}

// The caller has to hold the folder's lock, and to have called `recover`.
pub fn commit(root: io.Folder, edits: [Edit]) {
  if edits.is_empty() { return }

  replace_all(root, edits) catch e {
    _ = recover_after(root, e)
    fail e
  }

  // If the journal was removed before the failure, the change has been made after all.
  clean_up(root) catch e {
    if recover_after(root, e) { fail e }
  }
}

fn recover_after(root: io.Folder, cause: io.Error) -> Bool {
  recover(root) catch _ { fail Unsettled { cause } }
}

fn replace_all(root: io.Folder, edits: [Edit]) {
  root.make_folders(pending)
  for at, file in edits {
    // A rename would replace even a read-only file, such as one that isn't checked out.
    _ = root.open_to_write(file.path, create: false)
    root.stage(file.path, file.before, at: old_copy(at))
    root.stage(file.path, file.after, at: new_copy(at))
  }

  root.save(journal_path, bytes.encode(Journal { edits }))
  for at, file in edits {
    // Editors don't take our lock.
    if not holds(root, file.path, file.before) { fail root.error(file.path, :changed) }
    root.rename(new_copy(at), file.path)
  }
}

// Undoes any unfinished change, and returns whether there was one.
pub fn recover(root: io.Folder) -> Bool {
  if not root.exists(pending) { return false }

  is_unfinished = root.exists(journal_path)
  if is_unfinished {
    journal = bytes.try_decode<Journal>(root.read(journal_path))
      else fail Stuck { reason: "its journal is damaged" }
    undo(root, journal.edits)
  }

  clean_up(root)
  is_unfinished
}

fn undo(root: io.Folder, edits: [Edit]) {
  var replaced = List<Size>()
  for at, file in edits {
    // The journal may not be ours, if the folder is a clone or was unpacked from an archive.
    if not folder.is_game_file(file.path) {
      fail Stuck { reason: "{file.path} isn't a table or a page" }
    }

    if holds(root, file.path, file.after) {
      replaced.push(at)
    } else if not root.exists(new_copy(at)) and not holds(root, file.path, file.before) {
      fail Stuck { reason: "{file.path} has been edited since" }
    }
  }

  for at in replaced { root.rename(old_copy(at), edits[at].path) }
}

// The journal has to be gone for good before the copies that it needs are removed.
fn clean_up(root: io.Folder) {
  root.remove(journal_path)
  root.remove_tree(pending)
}

fn holds(root: io.Folder, path: Str, text: Str) -> Bool {
  contents = root.read(path) catch io.Error { reason: :missing, .. } { return false }
  contents == text.bytes
}

fn old_copy(at: Size) -> Text { "{pending}/{at}.old" }

fn new_copy(at: Size) -> Text { "{pending}/{at}.new" }
