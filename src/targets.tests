// Runs the real main on games with written targets.

import server/scenarios { CommandResult, check_all_or_nothing, read_file, run_command, write_file }
import ./commands { failure, refusal, with_game }

test "targets says which are met, and fails if any is missed" with scenarios {
  game = """
    [chest Gold]
    target Egg: Red: 2%  # odds = headline
    Coins = 83
    target Dummy = 5
    -> Rare = 10
    -> Epic = 2
    target -> Epic: 1/25 within 0
    target Sword: 8.05% within 0.05%
    [table Rare]
    Sword = 4
    -> Epic = 1
    [table Epic]
    Crown = 3
    Egg: Red = 1
    """
  with_game(game, () => {
    expect run_command("game targets") == CommandResult {
      exit_code: 1,
      stdout: """
        Egg: Red in Gold: 1%, target 2%, missed
        -> Epic in Gold: 4%, target 4%, met
        Sword in Gold: 8%, target 8.05%, met

        """,
    }

    expect run_command("game show").exit_code == 0 and run_command("game publish").exit_code == 0
    expect read_file("game/a.loot") == game
  })
}

test "targets goes by file, and passes if none is missed" with scenarios {
  with_game("[table Rare]\nEgg = 1\nCoins = 2", () => {
    expect run_command("game targets") == CommandResult { stdout: "No targets.\n" }

    for (path, chest) in [("c", "A"), ("b/a", "B"), ("b", "C")] {
      write_file("game/{path}.loot", "[chest {chest}]\n-> Rare = 1\ntarget Egg: 1/3")
    }

    lines = ["C", "B", "A"].map(chest => "Egg in {chest}: about 33.33%, target about 33.33%, met\n")
    expect run_command("game targets") == CommandResult { stdout: lines.join("") }
  })
}

test "a mistaken target stops every command" with scenarios {
  with_game(
    "[chest Gold]\nCoins = 9\nEgg = 1\ntarget -> Rare: 5%\n[table Rare]\nSword = 1\n",
    () => {
      for command in ["show", "targets", "publish", "set Gold Egg 2%"] {
        expect run_command("game {command}") == failure(2, `a.loot:4: Gold never draws "-> Rare"`)
      }
    },
  )
}

test "set's report has a line for each target, and puts their chests first" with scenarios {
  game = """
    [chest Bag]
    -> Box = 1
    [chest Crate]
    target -> Box: 50%
    -> Box = 1
    Hat = 1
    [chest Box]
    Egg = 1
    Coins = 9
    """
  with_game(game, () => {
    lines = run_command("game set Box Egg 25%").stdout.lines()
    expect lines.filter(line => not line.is_empty() and not line.starts_with(" ")) == [
      "Egg in Box: 10% -> 25% (exactly 1/4)",
      "-> Box in Crate is already within the tolerance, at 50% (exactly 1/2).",
      "Weights",
      "Box",
      "Crate",
      "Bag changes too",
      "No page has an odds paragraph for Bag, Crate, Box.",
      "Saved a.loot.",
    ]
  })
}

test "set refuses to go over the cap, which --max-total changes" with scenarios {
  game = "[chest Gold]\nCoins = 99\nEgg = 1 locked\n"
  with_game(game, () => {
    command = "game set Gold Egg 1/2147483648 --tolerance 0"
    expect run_command(command)
      == refusal("the only weights found would total more than 2147483647 in Gold")

    for cap in ["0", "-1", "1.5", "1e9", "many"] {
      expect run_command("{command} --max-total {cap}").exit_code == 2
    }

    expect read_file("game/a.loot") == game

    expect run_command("{command} --dry-run --max-total 18446744073709551616").exit_code == 0
    expect run_command("{command} --max-total 2147483648").exit_code == 0
    expect read_file("game/a.loot") == game.replace("99", "2147483647")
    expect run_command("game show").exit_code == 0 and run_command("game publish").exit_code == 0
  })
}

const season = """
  [chest Bronze]
  Coins = 999 locked
  -> Rare = 1 locked
  [chest Gold]
  target Egg: 2% within 0
  target -> Rare: 10% within 0
  Coins = 90 locked
  -> Rare = 6
  [chest Silver]
  target Egg: 0.1% within 0
  Coins = 99
  -> Rare = 1 locked
  [table Rare]
  Sword = 36 locked
  Egg = 4
  """

const season_page = """
  <!-- odds: Bronze -->
  Each Bronze holds one of these: Coins (99.9%), Sword (0.09%), Egg (0.01%).
  <!-- /odds -->
  <!-- odds: Gold -->
  Each Gold holds one of these: Coins (93.75%), Sword (about 5.63%), Egg (0.625%).
  <!-- /odds -->
  <!-- odds: Silver -->
  Each Silver holds one of these: Coins (99%), Sword (0.9%), Egg (0.1%).
  <!-- /odds -->
  """

test "tune meets every target, and then only refreshes pages" with scenarios {
  with_game(season, () => {
    write_file("game/odds.md", season_page)
    dry_run = run_command("game tune --dry-run")
    expect read_file("game/a.loot") == season and read_file("game/odds.md") == season_page

    report = """
      Egg in Gold: 0.625% -> 2% (exactly 1/50)
      -> Rare in Gold: 6.25% -> 10% (exactly 1/10)
      Egg in Silver is already within the tolerance, at 0.1% (exactly 1/1000).

      Weights
        a.loot:8   Gold    Rare   6   -> 10
        a.loot:11  Silver  Coins  99  -> 199
        a.loot:15  Rare    Egg    4   -> 9

      Gold
        Coins  93.75%       -> 90%
        Sword  about 5.63%  -> 8%
        Egg    0.625%       -> 2%

      Silver
        Coins  99%   -> 99.5%
        Sword  0.9%  -> 0.4%
        Egg    0.1%  unchanged

      Bronze changes too
        Coins  99.9%  unchanged
        Sword  0.09%  -> 0.08%
        Egg    0.01%  -> 0.02%

      Saved a.loot, odds.md.

      """
    expect run_command("game tune") == CommandResult { stdout: report }
    expect dry_run.stdout == report.replace("Saved", "A real run would save")
    expect read_file("game/a.loot")
      == season.replace("= 6", "= 10").replace("= 99\n", "= 199\n").replace("= 4", "= 9")

    again = """
      Egg in Gold is already within the tolerance, at 2% (exactly 1/50).
      -> Rare in Gold is already within the tolerance, at 10% (exactly 1/10).
      Egg in Silver is already within the tolerance, at 0.1% (exactly 1/1000).

      Saved nothing.

      """
    expect run_command("game tune") == CommandResult { stdout: again }
    write_file("game/odds.md", season_page)
    expect run_command("game tune").stdout == again.replace("nothing", "odds.md")
  })
}

test "whatever fails, a tune is saved completely or not at all" with scenarios {
  set_time_limit(120s)
  with_game(season, () => {
    write_file("game/odds.md", season_page)
    check_all_or_nothing("game tune", reads: ["game targets", "game publish --check"])
  })
}

test "tune needs a target" with scenarios {
  with_game("[chest Box]\nEgg = 1", () => { expect run_command("game tune").exit_code == 2 })
}

test "set adjusts another chest, to keep its target met" with scenarios {
  game = """
    [chest Silver]
    target Egg: 0.1% within 0
    Coins = 99
    -> Rare = 1 locked
    [chest Gold]
    Coins = 90 locked
    -> Rare = 10 locked
    [table Rare]
    Sword = 36 locked
    Egg = 4
    """
  with_game(game, () => {
    expect run_command("game set Gold Egg 2% --tolerance 0 --dry-run").stdout == """
      Egg in Gold: 1% -> 2% (exactly 1/50)
      Egg in Silver is already within the tolerance, at 0.1% (exactly 1/1000).

      Weights
        a.loot:3   Silver  Coins  99  -> 199
        a.loot:10  Rare    Egg    4   -> 9

      Gold
        Coins  90%  unchanged
        Sword  9%   -> 8%
        Egg    1%   -> 2%

      Silver
        Coins  99%   -> 99.5%
        Sword  0.9%  -> 0.4%
        Egg    0.1%  unchanged

      No other chest changes.

      No page has an odds paragraph for Silver, Gold.

      A real run would save a.loot.

      """
  })
}

test "both commands look for weights within the cap" with scenarios {
  (command, target) = each(("set Box Egg 2%", ""), ("tune", "target Egg: 2%"))
  with_game("[chest Box]\nEgg = 1\nCoins = 71\nGems = 32\n{target}", () => {
    expect run_command("game {command} --max-total 49").exit_code == 1
    expect run_command("game {command} --max-total 50").exit_code == 0
    expect read_file("game/a.loot") == "[chest Box]\nEgg = 1\nCoins = 34\nGems = 15\n{target}"
  })
}

// The command also has to leave the game as it was.
fn check_refused(command: Str, reason: Str) {
  before = read_file("game/a.loot")
  expect run_command("game {command}") == refusal(reason)
  expect read_file("game/a.loot") == before
}

const missed = "found no weights that meet every target. The best try missed"
const altered = "the only weights found would alter a protected chest:"

test "set names the target that it contradicts" with scenarios {
  with_game(season, () => {
    expect run_command("game tune").exit_code == 0
    check_refused(
      "set Gold Egg 3%",
      "that contradicts a target: Egg in Gold within 0% of 2% (a.loot:5)",
    )
    check_refused(
      "set Gold Coins 75%",
      "{missed} Egg in Gold within 0% of 2% (a.loot:5), "
        + "-> Rare in Gold within 0% of 10% (a.loot:6)",
    )
    expect run_command("game set Gold Egg 3% --tolerance 1%").stdout.ends_with("Saved nothing.\n")
  })
}

test "set lands where its tolerance and a target's overlap" with scenarios {
  with_game("[chest Box]\nEgg = 2\nCoins = 98\ntarget Egg: 2% within 1%", () => {
    expect run_command("game set Box Egg 4% --tolerance 1%").stdout
      .starts_with("Egg in Box: 2% -> 3% (exactly 3/100)\n".repeat(2))
  })
}

test "a refusal names each target that's out of reach, and no other" with scenarios {
  game = """
    [chest Box]
    target Egg: 60%
    target Gems: 50%
    Egg = 1 locked
    Coins = 1 locked
    Gems = 1
    [chest Bag]
    target Egg: 1%
    Egg = 1
    [chest Starter] protected
    Hat = 1
    """
  with_game(game, () => {
    check_refused(
      "tune",
      "{missed} Egg in Box within 0.2% of 60% (a.loot:2), "
        + "Egg in Bag within 0.005% of 1% (a.loot:8)",
    )
  })
}

const shared_with_starter = """
  [chest Gold]
  target Egg: 2%
  Coins = 90 locked
  -> Rare = 10 locked
  [chest Starter] protected
  Coins = 99
  -> Rare = 1
  [table Rare]
  Sword = 36
  Egg = 4
  [chest Retail] protected
  Coins = 1
  """

test "a refusal names the protected chest in the way" with scenarios {
  with_game(shared_with_starter, () => check_refused("tune", "{altered} Starter"))
}

test "a protected chest isn't reweighted, even to keep its own target" with scenarios {
  game =
    shared_with_starter.replace("Sword", "Coins").replace("= 99", "= 99\ntarget Egg: 0.1% within 0")
  with_game(game, () => check_refused("tune", "{altered} Starter"))
}

test "a protected chest's target is only in the way if it's missed" with scenarios {
  game = shared_with_starter.replace(" locked", "").replace("= 99", "= 99\ntarget -> Rare: 1%")
  with_game(game, () => {
    expect run_command("game tune").stdout.contains("No other chest changes.")
    write_file("game/a.loot", game.replace("1%", "2%"))
    check_refused("tune", "{altered} Starter")
  })
}

test "new weights are reported even if they change no prize's odds" with scenarios {
  with_game("[chest Box]\nEgg = 1\n-> Nest = 1\ntarget -> Nest: 75%\n[table Nest]\nEgg = 1", () => {
    expect run_command("game tune").stdout == """
      -> Nest in Box: 50% -> 75% (exactly 3/4)

      Weights
        a.loot:3  Box  Nest  1  -> 3

      No other chest changes.

      Saved a.loot.

      """
  })
}

const gold_and_daily = """
  [chest Gold]
  Coins = 95
  -> Rare = 5
  [table Rare]
  Sword = 9
  Egg = 1
  [chest Daily]
  -> Gold = 1
  Gems = 3
  target Gems: 75%
  """

test "a met target that a retune can't move doesn't bend it" with scenarios {
  with_game(gold_and_daily, () => {
    expect run_command("game set Gold Egg 2%").stdout == """
      Egg in Gold: 0.5% -> 2% (exactly 1/50)
      Gems in Daily is already within the tolerance, at 75% (exactly 3/4).

      Weights
        a.loot:2  Gold  Coins  95  -> 931
        a.loot:3  Gold  Rare   5   -> 64
        a.loot:5  Rare  Sword  9   -> 441
        a.loot:6  Rare  Egg    1   -> 199

      Gold
        Coins  95%   -> about 93.57%
        Sword  4.5%  -> about 4.43%
        Egg    0.5%  -> 2%

      Daily
        Gems   75%          unchanged
        Coins  23.75%       -> about 23.39%
        Sword  about 1.13%  -> about 1.11%
        Egg    0.125%       -> 0.5%

      No other chest changes.

      No page has an odds paragraph for Gold, Daily.

      Saved a.loot.

      """
  })
}

test "a missed target that's met in other tables doesn't bend a retune" with scenarios {
  game = gold_and_daily
    .replace("Gold]", "Gold]\ntarget Egg: 2%")
    .replace("Gold = 1", "Gold = 1 locked")
    .replace("75%", "80% within 0")
  with_game(game, () => {
    expect run_command("game tune").stdout == """
      Egg in Gold: 0.5% -> 2% (exactly 1/50)
      Gems in Daily: 75% -> 80% (exactly 4/5)

      Weights
        a.loot:3   Gold   Coins  95  -> 931
        a.loot:4   Gold   Rare   5   -> 64
        a.loot:6   Rare   Sword  9   -> 441
        a.loot:7   Rare   Egg    1   -> 199
        a.loot:10  Daily  Gems   3   -> 4

      Gold
        Coins  95%   -> about 93.57%
        Sword  4.5%  -> about 4.43%
        Egg    0.5%  -> 2%

      Daily
        Gems   75%          -> 80%
        Coins  23.75%       -> about 18.71%
        Sword  about 1.13%  -> about 0.886%
        Egg    0.125%       -> 0.4%

      No other chest changes.

      No page has an odds paragraph for Gold, Daily.

      Saved a.loot.

      """
  })
}

test "a tier with a lock is left alone, if the chest can meet exact odds without it"
    with scenarios {
  game = """
    [chest Gold]
    target Potion: 10% within 0
    Coins = 83 locked
    Potion = 10
    Gem = 1
    -> Rare = 6
    [table Rare]
    Gem = 900 locked
    Sword = 99
    Egg = 1
    """
  with_game(game, () => {
    expect run_command("game set Gold Gem 46% --tolerance 0").stdout == """
      Gem in Gold: 6.4% -> 46% (exactly 23/50)
      Potion in Gold is already within the tolerance, at 10% (exactly 1/10).

      Weights
        a.loot:4  Gold  Potion  10  -> 19
        a.loot:5  Gold  Gem     1   -> 82

      Gold
        Coins   83%     -> about 43.68%
        Potion  10%     unchanged
        Gem     6.4%    -> 46%
        Sword   0.594%  -> about 0.313%
        Egg     0.006%  -> about 0.00316%

      No other chest changes.

      No page has an odds paragraph for Gold.

      Saved a.loot.

      """
  })
}
