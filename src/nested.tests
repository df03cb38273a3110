// Runs the real main on a folder, while a run in a folder below it is unfinished.

import sim
import server/scenarios { CommandResult, read_file, run_command, write_file }
import ./commands { failure, with_files }

const gold = "[chest Gold]\nCoins = 95\n-> Rare = 5\n"
const rare = "[table Rare]\nSword = 9\nEgg = 1\n"
const site = """
  <!-- odds: Gold -->
  Each Gold holds one of these: Coins (95%), Sword (4.5%), Egg (0.5%).
  <!-- /odds -->
  """

// The page is always in game.
fn with_tables_in(folder: Str, scene: fn()) {
  with_files([("{folder}/a.loot", gold), ("{folder}/b.loot", rare), ("game/site.md", site)], scene)
}

// Kills a retune just before one of its file operations, and returns whether it got that far.
fn kill_retune(folder: Str, operation: Int) -> Bool {
  (_, killed) = sim.pause_at_file_operation(
    operation,
    1m,
    () => run_command("{folder} set Gold Egg 2%"),
    caller => sim.kill(caller),
  )
  killed is not none
}

fn kill_between_the_tables(folder: Str) {
  var operation = 1
  while read_file("{folder}/a.loot") == gold {
    expect run_command("{folder} show").exit_code == 0 and kill_retune(folder, operation)
    operation += 1
  }

  expect read_file("{folder}/b.loot") == rare
}

fn stopped_by(folder: Str) -> CommandResult {
  failure(
    3,
    "there's an unfinished run in {folder}. Run a command there first, such as show, to undo it. "
      + "Nothing was written.",
  )
}

test "half a retune in a folder below isn't published" with scenarios {
  with_tables_in("game/tables", () => {
    kill_between_the_tables("game/tables")
    expect run_command("game publish") == stopped_by("game/tables")
    expect run_command("game publish --check") == stopped_by("game/tables")
    expect read_file("game/site.md") == site

    expect run_command("game/tables show").stderr == "retune: undid an interrupted run\n"
    expect run_command("game publish --check").exit_code == 0
  })
}

const every_command: List<Text> = [
  "show", "targets", "publish", "publish --check", "tune", "set Gold Egg 3%", "set Gold Egg 3% -n",
  "rescale Rare 100",
]

fn contents(folder: Str) -> List<Text?> {
  ["{folder}/a.loot", "{folder}/b.loot", "game/site.md"].map(path => read_file(path))
}

// Whether it shows the odds from before the retune, or from after it.
fn is_whole(shown: CommandResult) -> Bool {
  shown.exit_code == 0 and (shown.stdout.contains("1/200\n") or shown.stdout.contains("1/50\n"))
}

test "wherever a run below is killed, every command stops just if it's unfinished" with scenarios {
  set_time_limit(120s)
  folder = each("game/tables", "game/packs/spring/tables")
  with_tables_in(folder, () => {
    var operation = 1, stops = 0
    while kill_retune(folder, operation) {
      left = contents(folder)
      shown = run_command("game show")
      is_stopped = shown == stopped_by(folder)
      expect is_stopped or is_whole(shown)
      if is_stopped {
        stops += 1
        for command in every_command { expect run_command("game {command}") == shown }
      }

      expect contents(folder) == left
      expect run_command("{folder} show").stderr.contains("undid") == is_stopped
      write_file("{folder}/a.loot", gold)
      write_file("{folder}/b.loot", rare)
      operation += 1
    }

    expect stops > 2
  })
}

test "a run below that goes on during a command doesn't give it half a retune" with scenarios {
  with_tables_in("game/tables", () => {
    is_killed = each(false, true)
    for operation in 1..100 {
      (shown, below) = sim.pause_at_file_operation(
        operation,
        1m,
        () => run_command("game show"),
        _ => {
          if is_killed {
            write_file("game/tables/.retune-pending/journal", "")
            write_file("game/tables/b.loot", rare.replace("9", "3"))
          } else {
            expect run_command("game/tables set Gold Egg 2%").exit_code == 0
          }
        },
      )

      expect is_whole(shown) or shown.exit_code == 3
      if below is none { return }

      if is_killed { scenarios.remove_file("game/tables/.retune-pending/journal") }
      write_file("game/tables/a.loot", gold)
      write_file("game/tables/b.loot", rare)
    }

    expect false
  })
}

test "with runs below unfinished, a command names each, and doesn't undo its own" with scenarios {
  with_tables_in("game", () => {
    kill_between_the_tables("game")
    left = contents("game")
    for folder in ["a", "b/c"] { write_file("game/{folder}/.retune-pending/journal", "") }
    expect run_command("game show") == stopped_by("game/a, game/b/c")
    expect contents("game") == left
  })
}

test "any journal below stops a command, whatever it holds" with scenarios {
  with_tables_in("game/tables", () => {
    write_file("game/tables/.retune-pending/journal", "unfinished\n")
    expect run_command("game show") == stopped_by("game/tables")
  })
}

test "a run in a hidden folder stops nothing, since its tables aren't read" with scenarios {
  with_tables_in("game/tables", () => {
    write_file("game/{each(".backup", ".backup/tables")}/.retune-pending/journal", "")
    expect run_command("game publish --check").exit_code == 0
  })
}
