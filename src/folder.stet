// Finds and reads a game's files.

import io
import ./source { Source }

pub data Files { tables: List<Source> = [], pages: List<Source> = [] }

pub data NoTables { folder: Text }

pub NoTables is Shown {
  fn text(self) -> Text { "there are no .loot files in {@folder}" }
}

// Reads the .loot and .md files in a folder and below it, apart from hidden ones.
pub fn read(root: io.Folder) -> Files {
  var files = Files {}
  for entry in root.walk(enter: below => not is_hidden(below)) {
    path = entry.name
    if is_hidden(path) or entry.stat.kind is :folder { continue }

    if path.lower_ascii().ends_with(".loot") {
      // This fails for a link, which can't be skipped: it might hold a protected chest.
      files.tables.push(read_source(root, path))
    } else if entry.stat.kind is :link {
      io.print_error("retune: skipped the symbolic link {path}")
    } else if path.lower_ascii().ends_with(".md") {
      files.pages.push(read_source(root, path))
    }
  }

  if files.tables.is_empty() { fail NoTables { folder: root.name } }
  files
}

fn read_source(root: io.Folder, path: Str) -> Source {
  Source { path, text: root.read(path).into_text() else fail root.error(path, :not_utf8) }
}

fn is_hidden(path: Str) -> Bool { path.starts_with(".") or path.contains("/.") }
