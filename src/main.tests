// These tests run the real main on a simulated machine, with a copy of example/ in game/.

import server/scenarios { CommandResult, read_file, run_command, write_file }

const chests: Str = embed "../example/tables/chests.loot"
const shared_tables: Str = embed "../example/tables/shared.loot"
const page: Str = embed "../example/odds.md"

fn with_example(scene: fn()) {
  files: [(Str, [u8])] = [
    ("game/tables/chests.loot", chests),
    ("game/tables/shared.loot", shared_tables),
    ("game/odds.md", page),
  ]
  scenarios.run(main, autostart: false, files: files, scene)
}

fn failure(exit_code: Int, message: Str) -> CommandResult {
  CommandResult { exit_code, stderr: "retune: {message}\n" }
}

test "show prints percentages and exact fractions" with scenarios {
  with_example(() => {
    expect run_command("game show 'Starter Chest'").stdout == """
      Starter Chest (protected)
        Coins          75%  3/4
        Health Potion  15%  3/20
        Mana Potion    10%  1/10

      """
    expect run_command("game show").stdout.count("Coins") == 3
    expect run_command("game show Potions") == failure(2, `no chest is named "Potions"`)
  })
}

test "hidden files are left out, and mistakes in the others are reported" with scenarios {
  with_example(() => {
    write_file("game/.backup/chests.loot", chests)
    write_file("game/tables/.chests.loot", chests)
    expect run_command("game show").exit_code == 0

    write_file("game/more.loot", "[chest Box]\n-> Gear = 1")
    expect run_command("game show") == failure(2, `more.loot:2: no table is named "Gear"`)
    write_file("game/more.loot", [0xff])
    expect run_command("game show").exit_code == 3
  })
}

test "the wrong folder is an error" with scenarios {
  with_example(() => {
    write_file("art/egg.png", "")
    expect run_command("art show") == failure(2, "there are no .loot files in art")
    expect run_command("nowhere show") == failure(3, `"nowhere": no such file or folder`)
  })
}

test "publish brings the pages up to date after an edit by hand" with scenarios {
  with_example(() => {
    up_to_date = CommandResult { stdout: "The published odds are up to date.\n" }
    expect run_command("game publish --check") == up_to_date

    write_file("game/tables/chests.loot", chests.replace("Coins      = 3", "Coins      = 1"))
    expect run_command("game publish --check") == failure(1, "the odds are out of date in odds.md")
    expect read_file("game/odds.md") == page

    expect run_command("game publish") == CommandResult { stdout: "Saved odds.md.\n" }
    expect read_file("game/odds.md") == page.replace(
      "Coins (75%), Health Potion (15%), Mana Potion (10%)",
      "Coins (50%), Health Potion (30%), Mana Potion (20%)",
    )
    expect run_command("game publish") == up_to_date
  })
}
