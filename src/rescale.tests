// Runs the real main's `rescale`.

import server/scenarios { CommandResult, read_file, run_command, write_file }
import ./commands { failure, gold_page, refusal, with_game }

const rare_game = """
  [chest Gold]
  target Egg: 2%
  Coins = 90
  -> Rare = 10
  [table Rare]
  Sword = 56
  Shield = 28  # was 30
  Egg = 21

  """

test "rescale saves the table and the page, and has nothing to do a second time" with scenarios {
  with_game(rare_game, () => {
    write_file(
      "game/odds.md",
      gold_page("Coins (90%), Sword (about 5.33%), Shield (about 2.67%), Egg (2%)"),
    )
    expect run_command("game rescale Rare 1000").stdout == """
      Rare: total 105 -> 1000

      Weights
        a.loot:6  Rare  Sword   56  -> 533
        a.loot:7  Rare  Shield  28  -> 267
        a.loot:8  Rare  Egg     21  -> 200

      Gold changes too
        Coins   90%          unchanged
        Sword   about 5.33%  -> 5.33%
        Shield  about 2.67%  -> 2.67%
        Egg     2%           unchanged

      Saved a.loot, odds.md.

      """
    expect run_command("game rescale Rare 1000")
      == CommandResult { stdout: "Rare already totals 1000.\n\nSaved nothing.\n" }
    expect read_file("game/a.loot")
      == rare_game.replace("56", "533").replace("28", "267").replace("21", "200")
    expect read_file("game/odds.md")
      == gold_page("Coins (90%), Sword (5.33%), Shield (2.67%), Egg (2%)")
  })
}

test "a table that has the total already still gets its pages refreshed" with scenarios {
  with_game(rare_game, () => {
    write_file("game/odds.md", gold_page("Stale"))
    expect run_command("game rescale Rare 105 -n")
      == CommandResult { stdout: "Rare already totals 105.\n\nA real run would save odds.md.\n" }
    expect run_command("game rescale Rare 105")
      == CommandResult { stdout: "Rare already totals 105.\n\nSaved odds.md.\n" }
    expect read_file("game/a.loot") == rare_game
    expect run_command("game publish --check").exit_code == 0
  })
}

test "a rescaled chest is listed first, and a dry run writes nothing" with scenarios {
  game = "[chest Bundle]\nCoins = 1\n-> Daily = 1\n[chest Daily]\nHat = 7\nBow = 7\nGem = 7\n"
  with_game(game, () => {
    run = run_command("game rescale Daily 100 --dry-run")
    expect run.exit_code == 0 and run.stdout == """
      Daily: total 21 -> 100

      Weights
        a.loot:5  Daily  Hat  7  -> 34
        a.loot:6  Daily  Bow  7  -> 33
        a.loot:7  Daily  Gem  7  -> 33

      Daily
        Bow  about 33.33%  -> 33%
        Gem  about 33.33%  -> 33%
        Hat  about 33.33%  -> 34%

      Bundle changes too
        Coins  50%           unchanged
        Bow    about 16.67%  -> 16.5%
        Gem    about 16.67%  -> 16.5%
        Hat    about 16.67%  -> 17%

      No page has an odds paragraph for Bundle, Daily.

      A real run would save a.loot.

      """
    expect read_file("game/a.loot") == game
  })
}

test "a rescaled chest isn't listed if its odds stay the same" with scenarios {
  with_game("[chest Gold]\nCoins = 700\n-> Rare = 250\nEgg = 50\n[table Rare]\nSword = 1\n", () => {
    write_file("game/odds.md", gold_page("Coins (70%), Sword (25%), Egg (5%)"))
    run = run_command("game rescale Gold 100")
    expect run.exit_code == 0 and run.stdout == """
      Gold: total 1000 -> 100

      Weights
        a.loot:2  Gold  Coins  700  -> 70
        a.loot:3  Gold  Rare   250  -> 25
        a.loot:4  Gold  Egg    50   -> 5

      No other chest changes.

      Saved a.loot.

      """
  })
}

test "a target that was already missed doesn't stop a rescale" with scenarios {
  with_game("[chest Gold]\ntarget Egg: 20%\nCoins = 700\nGem = 250\nEgg = 106\n", () => {
    write_file(
      "game/odds.md",
      gold_page("Coins (about 66.29%), Gem (about 23.67%), Egg (about 10.04%)"),
    )
    run = run_command("game rescale Gold 1000")
    expect run.exit_code == 0 and run.stdout == """
      Gold: total 1056 -> 1000

      Weights
        a.loot:3  Gold  Coins  700  -> 663
        a.loot:4  Gold  Gem    250  -> 237
        a.loot:5  Gold  Egg    106  -> 100

      Gold
        Coins  about 66.29%  -> 66.3%
        Gem    about 23.67%  -> 23.7%
        Egg    about 10.04%  -> 10%

      No other chest changes.

      Saved a.loot, odds.md.

      """
  })
}

test "a refused rescale says why, and writes nothing" with scenarios {
  (game, reason) = each(
    (
      "[chest Gold]\ntarget Egg: 2.5%\nCoins = 39\nEgg = 1\n",
      "that total would miss a target that's met now: "
        + "Egg in Gold within 0.0125% of 2.5% (a.loot:2)",
    ),
    (
      "[chest Gold]\n-> Rare = 1\nEgg = 2\n[table Rare]\nGem = 1\n"
        + "[chest Box]\n-> Gold = 1\ntarget -> Rare: 1/3",
      "that total would miss a target that's met now: "
        + "-> Rare in Box within about 0.167% of about 33.33% (a.loot:8)",
    ),
    (
      "[chest Gold]\nCoins = 9 locked\nEgg = 1",
      "that total would change a locked weight: Coins from 9 to 90 (a.loot:2)",
    ),
    ("[chest Gold]\nCoins = 999\nEgg = 1", "that total would leave a weight at 0: Egg (a.loot:3)"),
    (
      "[chest Gold]\nCoins = 2\nEgg = 1\n[chest Box] protected\n-> Gold = 1",
      "the only weights found would alter a protected chest: Box",
    ),
  )
  with_game(game, () => {
    write_file("game/odds.md", gold_page("Stale"))
    expect run_command("game rescale Gold 100") == refusal(reason)
    expect run_command("game rescale Gold 100 --dry-run") == refusal(reason)
    expect read_file("game/a.loot") == game and read_file("game/odds.md") == gold_page("Stale")
  })
}

test "an unknown name or a total out of range is a mistake" with scenarios {
  game = "[chest Gold]\nCoins = 39\nEgg = 1\n"
  with_game(game, () => {
    for name in ["Silver", "Egg"] {
      expect run_command("game rescale {name} 100")
        == failure(2, "no table or chest is named \"{name}\"")
    }

    for total in ["2147483648", "99999999999999999999", "0", "-1", "1.5", "1e3", "1,000", ""] {
      run = run_command("game rescale Gold {total}")
      expect run.exit_code == 2 and run.stdout == ""
    }

    expect read_file("game/a.loot") == game
    expect run_command("--help").stdout.contains("rescale TABLE TOTAL")
  })
}

test "a table can be rescaled from any total, and to either end of the range" with scenarios {
  most = Int.max_value()
  with_game("[table Huge]\nA = {most}\nB = {most}\nC = {most}\n[table One]\nA = 7", () => {
    expect run_command("game rescale Huge 2147483647").stdout
      .starts_with("Huge: total 27670116110564327421 -> 2147483647\n")
    expect run_command("game rescale One 1").exit_code == 0
    expect read_file("game/a.loot")
      == "[table Huge]\nA = 715827883\nB = 715827882\nC = 715827882\n[table One]\nA = 1"
  })
}
