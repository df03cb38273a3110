// Runs the real main on a folder, while a run in a folder below it is unfinished.

import sim
import server/scenarios { CommandResult, read_file, run_command, write_file }
import ./main

const gold = "[chest Gold]\nCoins = 95\n-> Rare = 5\n"
const rare = "[table Rare]\nSword = 9\nEgg = 1\n"
const site = """
  <!-- odds: Gold -->
  Each Gold holds one of these: Coins (95%), Sword (4.5%), Egg (0.5%).
  <!-- /odds -->
  """

// The tables are in `folder`, and the page is in game.
fn with_game(folder: Str, scene: fn()) {
  scenarios.run(main.main, autostart: false, () => {
    write_file("{folder}/a.loot", gold)
    write_file("{folder}/b.loot", rare)
    write_file("game/site.md", site)
    scene()
  })
}

// Kills a retune just before one of its file operations, and returns whether it got that far.
fn kill_retune(folder: Str, operation: Int) -> Bool {
  (_, killed) = sim.pause_at_file_operation(
    operation,
    1m,
    () => run_command("{folder} set Gold Egg 2%"),
    caller => sim.kill(caller),
  )
  killed is not none
}

fn kill_between_the_tables(folder: Str) {
  var operation = 1
  while read_file("{folder}/a.loot") == gold {
    expect run_command("{folder} show").exit_code == 0 and kill_retune(folder, operation)
    operation += 1
  }

  expect read_file("{folder}/b.loot") == rare
}

fn stopped_by(folder: Str) -> CommandResult {
  CommandResult {
    exit_code: 3,
    stderr: "retune: there's an unfinished run in {folder}. Run a command there first, such as "
      + "show, to undo it. Nothing was written.\n",
  }
}

test "half a retune in a folder below isn't published" with scenarios {
  with_game("game/tables", () => {
    kill_between_the_tables("game/tables")
    expect run_command("game publish") == stopped_by("game/tables")
    expect run_command("game publish --check") == stopped_by("game/tables")
    expect read_file("game/site.md") == site

    expect run_command("game/tables show").stderr == "retune: undid an interrupted run\n"
    expect run_command("game publish --check").exit_code == 0
  })
}
