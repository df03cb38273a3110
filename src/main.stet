import cli
import io
import ./folder
import ./loot
import ./report
import ./source

// Retunes the weights in nested reward tables, and keeps their published odds true.
data Options {
  folder: cli.File,  // holds the .loot tables and the .md pages
  command: Command,
}

Options is cli.Cli { folder as "FOLDER", command as "COMMAND" }

type Command =
  | show(chest: Text?)  // print the exact odds of one chest, or of all

fn main() -> u8 {
  options = cli.read<Options>("retune") catch e { return cli.report(e) }
  output = run(options.folder.path(), options.command) catch e {
    io.print_error("retune: {e}")
    return match e {
      source.Mistake(_) | loot.UnknownChest(_) | folder.NoTables(_) => 2
      io.Error(_) => 3
    }
  }

  Console.print(output.trim_end())
  0
}

// Returns what to print.
fn run(path: Path, command: Command) -> Text {
  root = io.Folder.open_to_read(path)
  tables = loot.parse(folder.read(root).tables)
  match command {
    :show(some(name)) => report.odds_of_chests(tables, [tables.chest_named(name)])
    :show(none) => report.odds_of_chests(tables, tables.chests())
  }
}
