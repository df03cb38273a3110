import big { Nat }
import cli
import io
import ./cap
import ./folder { Files }
import ./goals { Goal, written_goals }
import ./journal
import ./loot { Loot }
import ./pages
import ./percent
import ./refusals
import ./report
import ./requests { Request, Rescale }
import ./saving { Plan }
import ./shares { Total }
import ./source
import ./syntax { Subject }
import ./tuner

// Only the journal writes. Opening the folder and locking it change nothing.
claim never uses files except [
  files.read,
  io.Folder.open_to_edit,
  io.Folder.lock,
  journal.commit,
  journal.recover,
]

claim never uses journal.commit except [Plan.save]
claim never uses Plan.save except [change_weights, publish]

// What's saved was planned from the files that were read.
claim before Plan.save(plan, _) { last folder.read returned files and plan.files == files }

// The folder is locked, and an interrupted run is undone, before anything is read.
claim before journal.recover(_) { io.Folder.lock returned _ }
claim before folder.read(_, _, _) { journal.recover returned _ }

// Nothing is undone until the folders below have been checked for an unfinished run.
claim before journal.recover(_) { journal.check_below returned _ }

// Retunes the weights in nested reward tables, and keeps their published odds true.
data Options {
  folder: cli.File,  // holds the .loot tables and the .md pages
  command: Command,
}

type Command =
  | show(chest: Text?)  // print the exact odds of one chest, or of all
  // give a prize these odds, as in 2% or 1/50
  | set(chest: Text, prize: Text, odds: AskedOdds, SetOptions)
  | tune(TuneOptions)  // change weights to meet every written target
  // scale a table's or a chest's weights to add up to TOTAL
  | rescale(table: Text, total: Total, RescaleOptions)
  | targets           // print each written target, and fail if any is missed
  | publish(Publish)  // refresh the odds paragraphs from the tables

type AskedOdds = percent.Typed
  where percent.is_uncertain(it.odds), "must be above 0% and below 100%"

type MaxTotal = Nat where not it.is_zero(), "must be a positive whole number"

data SetOptions {
  tolerance: percent.Typed?,  // how far off the odds may be, as in 0.05% (default: a 200th of them)
  max_total: MaxTotal?,       // the most that a changed table may total (default: 2147483647)
  dry_run: Bool,              // show the changes, and write nothing
}

data TuneOptions {
  max_total: MaxTotal?,  // the most that a changed table may total (default: 2147483647)
  dry_run: Bool,         // show the changes, and write nothing
}

data RescaleOptions {
  dry_run: Bool,  // show the changes, and write nothing
}

data Publish {
  check: Bool,  // write nothing, and fail if a paragraph is out of date
}

Options is cli.Cli { folder as "FOLDER", command as "COMMAND" }

TuneOptions is cli.Cli { max_total as "--max-total N", dry_run as "-n --dry-run" }

SetOptions is cli.Cli {
  tolerance as "-t --tolerance MARGIN", max_total as "--max-total N", dry_run as "-n --dry-run"
}

RescaleOptions is cli.Cli { dry_run as "-n --dry-run" }

data StalePages { paths: List<Text> }

StalePages is Shown {
  fn text(self) -> Text { "the odds are out of date in {@paths.join(", ")}" }
}

data Reply { text: Text, exit_code: u8 = 0 }

fn main() -> u8 {
  options = cli.read<Options>("retune") catch e { return cli.report(e) }
  reply = run(options.folder.path(), options.command) catch e {
    io.print_error("retune: {e}")
    return match e {
      refusals.Refusal(_) | StalePages(_) => 1
      source.Mistake(_) | loot.UnknownChest(_) | folder.NoTables(_) => 2
      loot.UnknownTable(_) | tuner.UnknownPrize(_) | tuner.NoTargets(_) => 2
      io.Error(_) | folder.UnreadLink(_) => 3
      journal.Stuck(_) | journal.Unsettled(_) | journal.UnfinishedBelow(_) => 3
    }
  }

  Console.print(reply.text.trim_end())
  reply.exit_code
}

fn run(path: Path, command: Command) -> Reply {
  // A retune aims at what the command line asked for.
  claim before tuner.retune(loot, request) {
    match command {
      :set(chest, prize, asked, options) => request is :set(goal, _)
        and request.max_total() == (options.max_total else cap.default_max_total)
        and goal.chest < loot.tables.size
        and loot.tables[goal.chest].name == chest
        and goal.subject == Subject { name: prize }
        and goal.odds == asked.odds
        and if options.tolerance is some(margin) { goal.tolerance == margin.odds }
      :tune(options) => request is :tune(_)
        and request.max_total() == (options.max_total else cap.default_max_total)
      :rescale(name, total, _) => request is :rescale(rescale)
        and rescale.table < loot.tables.size
        and loot.tables[rescale.table].name == name
        and rescale.total == total
      else => false
    }
  }

  claim if command is :show(_)
      | :targets
      | :set(_, _, _, SetOptions { dry_run: true, .. })
      | :tune(TuneOptions { dry_run: true, .. })
      | :rescale(_, _, RescaleOptions { dry_run: true })
      | :publish(Publish { check: true }) {
    journal.commit never called
  }

  // No odds come from tables until they've been checked for a run below. One claim on `Loot.parse`
  // would say so too, but its proof would have to follow every search.
  claim never uses Loot.parse except [parse_whole, change_weights]
  claim before change_weights(_, _, _, _, _) { journal.check_whole returned _ }

  root = io.Folder.open_to_edit(path)
  _lock = root.lock()
  listing = folder.list(root)
  journal.check_below(root, listing)
  if journal.recover(root) { io.print_error("retune: undid an interrupted run") }

  files = folder.read(root, path, listing)
  loot = parse_whole(root, listing, files)
  text = match command {
    :show(some(name)) => report.odds_of_chests(loot, [loot.chest_named(name)])
    :show(none) => report.odds_of_chests(loot, loot.chests())
    :set(chest, prize, asked, options) => {
      tolerance = options.tolerance?.odds else percent.default_tolerance(asked.odds)
      goal = Goal {
        chest: loot.chest_named(chest),
        subject: Subject { name: prize },
        odds: asked.odds,
        tolerance,
        origin: :command_line,
      }

      max_total = options.max_total else cap.default_max_total
      change_weights(root, files, loot, :set(goal, max_total), options.dry_run)
    }
    :tune(options) => {
      max_total = options.max_total else cap.default_max_total
      change_weights(root, files, loot, :tune(max_total), options.dry_run)
    }
    :rescale(name, total, options) => {
      rescale = Rescale { table: loot.table_named(name), total }
      change_weights(root, files, loot, :rescale(rescale), options.dry_run)
    }
    :targets => return list_targets(loot)
    :publish(options) => publish(root, files, loot, options.check)
  }

  Reply { text }
}

fn parse_whole(root: io.Folder, listing: [io.Entry], files: Files) -> Loot {
  claim before Loot.parse(_) { journal.check_whole returned _ }

  journal.check_whole(root, listing, files.tables)
  Loot.parse(files.tables)
}

fn list_targets(loot: Loot) -> Reply {
  goals = written_goals(loot)
  if goals.is_empty() { return Reply { text: "No targets." } }

  var reply = Reply { text: "" }
  for goal in goals {
    odds = goal.odds_in(loot)
    reply.text += report.standing(loot, goal, odds)
    if not goal.accepts(odds) { reply.exit_code = 1 }
  }

  reply
}

fn change_weights(
  root: io.Folder,
  files: Files,
  loot: Loot,
  request: Request,
  is_dry_run: Bool,
) -> Text {
  proved require loot.files == files.tables
  claim if is_dry_run { journal.commit never called }

  // Both the tables and the pages come from the retune that was approved.
  claim before Plan.save(plan, _) {
    plan.files == files
      and last tuner.retune(loot, request) returned approved
      and identical(plan.loot, approved.after)
  }

  claim if succeeds and not is_dry_run { Plan.save returned _ }

  retune = tuner.retune(loot, request)
  plan = Plan.of(files, retune.after)
  summary = report.retune(retune, pages.published_chests(files.pages, loot))
  if is_dry_run { return "{summary}\n{report.would_save(plan.edits)}" }

  plan.save(root)
  "{summary}\n{report.saved(plan.edits)}"
}

fn publish(root: io.Folder, files: Files, loot: Loot, is_check: Bool) -> Text {
  proved require loot.files == files.tables
  claim if is_check { journal.commit never called }

  // The pages come from the tables that were read, which stay as they are.
  claim before Plan.save(plan, _) { plan.files == files and plan.loot.files == files.tables }

  // It succeeds without saving only if every page already has the true odds.
  claim if succeeds { Plan.save returned _ or saving.publishes([], files, loot) }

  plan = Plan.of(files, loot)
  if plan.edits.is_empty() { return "The published odds are up to date." }
  if is_check { fail StalePages { paths: plan.edits.map(file => file.path) } }

  plan.save(root)
  report.saved(plan.edits)
}
