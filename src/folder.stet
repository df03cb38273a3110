// Finds and reads a game's files.

import file_details
import io
import ./source { Source }

pub data Files { tables: List<Source> = [], pages: List<Source> = [] }

pub data NoTables { folder: Text }

pub NoTables is Shown {
  fn text(self) -> Text { "there are no .loot files in {@folder}" }
}

// A symbolic link that can't be skipped, since a protected chest or stale odds might be behind it.
pub data UnreadLink { path: Text }

pub UnreadLink is Shown {
  fn text(self) -> Text {
    "the symbolic link {@path} may lead to tables or pages, and links aren't followed. Put the "
      + "real files there, or move the link out of the folder"
  }
}

// All that's in a folder and below it, apart from what's hidden.
pub fn list(root: io.Folder) -> List<io.Entry> {
  root.walk(enter: below => not is_hidden(below)).filter(entry => not is_hidden(entry.name))
}

// Reads the .loot and .md files in the listing.
pub fn read(root: io.Folder, root_path: Path, listing: [io.Entry]) -> Files {
  var files = Files {}
  for entry in listing {
    path = entry.name
    if entry.stat.kind is :folder { continue }

    if entry.stat.kind is :link {
      if not can_skip_link(root, root_path, path) { fail UnreadLink { path } }
      io.print_error("retune: skipped the symbolic link {path}")
    } else if is_table(path) {
      files.tables.push(read_source(root, path))
    } else if is_page(path) {
      files.pages.push(read_source(root, path))
    }
  }

  if files.tables.is_empty() { fail NoTables { folder: root.name } }
  files
}

// Whether any tables and pages that the link shows are read anyway, by their own names.
fn can_skip_link(root: io.Folder, root_path: Path, link: Str) -> Bool {
  if is_table(link) { return false }

  destination = file_details.resolve_inside_text(root_path, link, :follow) catch e {
    return match e.reason {
      :missing | :not_folder | :invalid => true  // It leads to nothing, or round in a loop.
      :denied => false                           // It leads out of the folder, where we can't look.
      else => fail e
    }
  }

  if is_page(link) { return is_page(destination) and not is_hidden(destination) }
  not (is_hidden(destination) and root.stat(destination)?.kind is some(:folder))
}

fn read_source(root: io.Folder, path: Str) -> Source {
  Source { path, text: root.read(path).into_text() else fail root.error(path, :not_utf8) }
}

pub fn is_game_file(path: Str) -> Bool { (is_table(path) or is_page(path)) and not is_hidden(path) }

fn is_table(path: Str) -> Bool { path.lower_ascii().ends_with(".loot") }

fn is_page(path: Str) -> Bool { path.lower_ascii().ends_with(".md") }

fn is_hidden(path: Str) -> Bool { path.starts_with(".") or path.contains("/.") }
