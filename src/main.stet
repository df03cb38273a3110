import cli
import io
import ./folder
import ./journal { Edit }
import ./loot { Loot }
import ./pages
import ./report
import ./source { Source }

// Retunes the weights in nested reward tables, and keeps their published odds true.
data Options {
  folder: cli.File,  // holds the .loot tables and the .md pages
  command: Command,
}

type Command =
  | show(chest: Text?)  // print the exact odds of one chest, or of all
  | publish(Publish)    // refresh the odds paragraphs from the tables

data Publish {
  check: Bool,  // write nothing, and fail if a paragraph is out of date
}

Options is cli.Cli { folder as "FOLDER", command as "COMMAND" }

data StalePages { paths: List<Text> }

StalePages is Shown {
  fn text(self) -> Text { "the odds are out of date in {@paths.join(", ")}" }
}

fn main() -> u8 {
  options = cli.read<Options>("retune") catch e { return cli.report(e) }
  output = run(options.folder.path(), options.command) catch e {
    io.print_error("retune: {e}")
    return match e {
      StalePages(_) => 1
      source.Mistake(_) | loot.UnknownChest(_) | folder.NoTables(_) => 2
      io.Error(_) | journal.Stuck(_) => 3
    }
  }

  Console.print(output.trim_end())
  0
}

// Returns what to print.
fn run(path: Path, command: Command) -> Text {
  root = io.Folder.open_to_edit(path)
  _lock = root.lock()
  if journal.recover(root) { io.print_error("retune: undid an interrupted run") }

  files = folder.read(root)
  loot = Loot.parse(files.tables)
  match command {
    :show(some(name)) => report.odds_of_chests(loot, [loot.chest_named(name)])
    :show(none) => report.odds_of_chests(loot, loot.chests())
    :publish(options) => publish(root, loot, files.pages, options.check)
  }
}

fn publish(root: io.Folder, loot: Loot, old_pages: [Source], is_check: Bool) -> Text {
  claim if is_check { journal.commit never called }

  edits = page_edits(old_pages, loot)
  if edits.is_empty() { return "The published odds are up to date." }
  if is_check { fail StalePages { paths: edits.map(file => file.path) } }

  journal.commit(root, edits)
  report.saved(edits)
}

fn page_edits(old_pages: [Source], loot: Loot) -> List<Edit> {
  edits_between(old_pages, old_pages.map(page => pages.refresh(page, loot)))
}

fn edits_between(before: [Source], after: [Source]) -> List<Edit> {
  var edits = List<Edit>()
  for at, file in before {
    if after[at] != file {
      edits.push(Edit { path: file.path, before: file.text, after: after[at].text })
    }
  }

  edits
}
