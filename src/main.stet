import cli
import io
import ./folder
import ./fraction { whole }
import ./journal { Edit }
import ./loot { Loot }
import ./pages
import ./percent
import ./report
import ./rules { Goal, Retune }
import ./source { Source }
import ./tuner

// Only the journal writes. Opening the folder and locking it change nothing.
claim never uses files except [
  files.read,
  io.Folder.open_to_edit,
  io.Folder.lock,
  journal.commit,
  journal.recover,
]

claim never uses journal.commit except [set, publish]

// Retunes the weights in nested reward tables, and keeps their published odds true.
data Options {
  folder: cli.File,  // holds the .loot tables and the .md pages
  command: Command,
}

type Command =
  | show(chest: Text?)  // print the exact odds of one chest, or of all
  // give a prize these odds, as in 2% or 1/50
  | set(chest: Text, prize: Text, odds: Target, Tuning)
  | publish(Publish)  // refresh the odds paragraphs from the tables

type Target = percent.Typed
  where not it.odds.is_zero() and it.odds.is_below(whole(1)), "must be above 0% and below 100%"

data Tuning {
  tolerance: percent.Typed?,  // how far off the odds may be, as in 0.05% (default: a 200th of them)
  dry_run: Bool,              // show the changes, and write nothing
}

data Publish {
  check: Bool,  // write nothing, and fail if a paragraph is out of date
}

Options is cli.Cli { folder as "FOLDER", command as "COMMAND" }

Tuning is cli.Cli {
  tolerance as "-t --tolerance MARGIN", dry_run as "-n --dry-run"
}

data StalePages { paths: List<Text> }

StalePages is Shown {
  fn text(self) -> Text { "the odds are out of date in {@paths.join(", ")}" }
}

fn main() -> u8 {
  options = cli.read<Options>("retune") catch e { return cli.report(e) }
  output = run(options.folder.path(), options.command) catch e {
    io.print_error("retune: {e}")
    return match e {
      rules.Refusal(_) | StalePages(_) => 1
      source.Mistake(_) | loot.UnknownChest(_) | tuner.UnknownPrize(_) | folder.NoTables(_) => 2
      io.Error(_) | journal.Stuck(_) | journal.Unsettled(_) => 3
    }
  }

  Console.print(output.trim_end())
  0
}

// Returns what to print.
fn run(path: Path, command: Command) -> Text {
  root = io.Folder.open_to_edit(path)
  _lock = root.lock()
  if journal.recover(root) { io.print_error("retune: undid an interrupted run") }

  files = folder.read(root)
  loot = Loot.parse(files.tables)
  match command {
    :show(some(name)) => report.odds_of_chests(loot, [loot.chest_named(name)])
    :show(none) => report.odds_of_chests(loot, loot.chests())
    :set(chest, prize, target, options) => {
      tolerance = options.tolerance?.odds else tuner.default_tolerance(target.odds)
      goal = Goal { chest: loot.chest_named(chest), prize, odds: target.odds, tolerance }
      set(root, loot, files.pages, goal, options.dry_run)
    }
    :publish(options) => publish(root, loot, files.pages, options.check)
  }
}

fn set(root: io.Folder, loot: Loot, old_pages: [Source], goal: Goal, is_dry_run: Bool) -> Text {
  claim if is_dry_run { journal.commit never called }
  claim before journal.commit(_, saved) {
    last tuner.retune(loot, goal) returned approved and saved == retune_edits(approved, old_pages)
  }

  retune = tuner.retune(loot, goal)
  edits = retune_edits(retune, old_pages)
  summary = report.retune(retune, pages.published_chests(old_pages, loot))
  if is_dry_run { return "{summary}\n{report.would_save(edits)}" }

  journal.commit(root, edits)
  "{summary}\n{report.saved(edits)}"
}

fn publish(root: io.Folder, loot: Loot, old_pages: [Source], is_check: Bool) -> Text {
  claim if is_check { journal.commit never called }

  edits = page_edits(old_pages, loot)
  if edits.is_empty() { return "The published odds are up to date." }
  if is_check { fail StalePages { paths: edits.map(file => file.path) } }

  journal.commit(root, edits)
  report.saved(edits)
}

fn retune_edits(retune: Retune, old_pages: [Source]) -> List<Edit> {
  edits_between(retune.before.files, retune.after.files) + page_edits(old_pages, retune.after)
}

fn page_edits(old_pages: [Source], loot: Loot) -> List<Edit> {
  edits_between(old_pages, old_pages.map(page => pages.refresh(page, loot)))
}

fn edits_between(before: [Source], after: [Source]) -> List<Edit> {
  var edits = List<Edit>()
  for at, file in before {
    if after[at] != file {
      edits.push(Edit { path: file.path, before: file.text, after: after[at].text })
    }
  }

  edits
}
