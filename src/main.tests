// These tests run the real main on a simulated machine, with a copy of example/ in game/.

import server/scenarios {
  CommandResult, check_all_or_nothing, check_concurrent, read_file, run_command, write_file,
}
import ./commands { failure, gold_page, refusal, with_files, with_game }
import ./samples { three_tiers }

const chests: Str = embed "../example/tables/chests.loot"
const shared_tables: Str = embed "../example/tables/shared.loot"
const page: Str = embed "../example/odds.md"

fn with_example(scene: fn()) {
  files = [
    ("game/tables/chests.loot", chests),
    ("game/tables/shared.loot", shared_tables),
    ("game/odds.md", page),
  ]
  with_files(files, scene)
}

fn is_untouched() -> Bool {
  read_file("game/tables/chests.loot") == chests
    and read_file("game/tables/shared.loot") == shared_tables
    and read_file("game/odds.md") == page
}

test "show prints percentages and exact fractions" with scenarios {
  with_example(() => {
    expect run_command("game show 'Starter Chest'").stdout == """
      Starter Chest (protected)
        Coins          75%  3/4
        Health Potion  15%  3/20
        Mana Potion    10%  1/10

      """
    expect run_command("game show").stdout.count("Coins") == 3
    expect run_command("game show Potions") == failure(2, `no chest is named "Potions"`)
  })
}

test "hidden files are left out, and mistakes in the others are reported" with scenarios {
  with_example(() => {
    write_file("game/.backup/chests.loot", chests)
    write_file("game/tables/.chests.loot", chests)
    expect run_command("game show").exit_code == 0

    write_file("game/more.loot", "[chest Box]\n-> Gear = 1")
    expect run_command("game show") == failure(2, `more.loot:2: no table is named "Gear"`)
    write_file("game/more.loot", [0xff])
    expect run_command("game show").exit_code == 3
  })
}

test "the wrong folder is an error" with scenarios {
  with_example(() => {
    write_file("art/egg.png", "")
    expect run_command("art show") == failure(2, "there are no .loot files in art")
    expect run_command("nowhere show") == failure(3, `"nowhere": no such file or folder`)
  })
}

test "publish brings the pages up to date after an edit by hand" with scenarios {
  with_example(() => {
    up_to_date = CommandResult { stdout: "The published odds are up to date.\n" }
    expect run_command("game publish --check") == up_to_date

    write_file("game/tables/chests.loot", chests.replace("Coins      = 3", "Coins      = 1"))
    expect run_command("game publish --check") == failure(1, "the odds are out of date in odds.md")
    expect read_file("game/odds.md") == page

    expect run_command("game publish") == CommandResult { stdout: "Saved odds.md.\n" }
    expect read_file("game/odds.md") == page.replace(
      "Coins (75%), Health Potion (15%), Mana Potion (10%)",
      "Coins (50%), Health Potion (30%), Mana Potion (20%)",
    )
    expect run_command("game publish") == up_to_date
  })
}

const set_silver_egg = "game set 'Silver Chest' 'Dragon Egg' 2%"

test "set saves the tables and the page, and lists the other chests that change" with scenarios {
  with_example(() => {
    expect run_command(set_silver_egg).stdout == """
      Dragon Egg in Silver Chest: 0.1% -> 2% (exactly 1/50)

      Weights
        tables/chests.loot:9   Silver Chest  Coins         90  -> 490
        tables/chests.loot:10  Silver Chest  Potions       9   -> 49
        tables/chests.loot:11  Silver Chest  Rare Gear     1   -> 16
        tables/shared.loot:8   Rare Gear     Flame Sword   60  -> 98
        tables/shared.loot:9   Rare Gear     Frost Shield  30  -> 49
        tables/shared.loot:10  Rare Gear     Dragon Egg    10  -> 333

      Silver Chest
        Coins          90%   -> about 88.29%
        Health Potion  5.4%  -> about 5.3%
        Mana Potion    3.6%  -> about 3.53%
        Flame Sword    0.6%  -> about 0.589%
        Frost Shield   0.3%  -> about 0.294%
        Dragon Egg     0.1%  -> 2%

      Gold Chest changes too
        Coins          70%   unchanged
        Health Potion  15%   unchanged
        Mana Potion    10%   unchanged
        Flame Sword    3%    -> about 1.02%
        Frost Shield   1.5%  -> about 0.51%
        Dragon Egg     0.5%  -> about 3.47%

      Saved tables/chests.loot, tables/shared.loot, odds.md.

      """
    expect read_file("game/tables/shared.loot")
      == shared_tables.replace("= 60", "= 98").replace("= 30", "= 49").replace("= 10", "= 333")
    published = read_file("game/odds.md") else ""
    expect published.contains("Dragon Egg (2%)") and published.contains("Dragon Egg (about 3.47%)")
    expect run_command("game publish --check").exit_code == 0

    expect run_command(set_silver_egg).stdout == """
      Dragon Egg in Silver Chest is already within the tolerance, at 2% (exactly 1/50).

      Saved nothing.

      """
  })
}

test "set says when players aren't shown the odds that changed" with scenarios {
  with_example(() => {
    write_file("game/bag.loot", "[chest Bag]\nEgg = 1\nCoins = 9")
    expect run_command("game set Bag Egg 1/4").stdout.ends_with("""
      No other chest changes.

      No page has an odds paragraph for Bag.

      Saved bag.loot.

      """)
  })
}

const readme: Str = embed "../README.md"

test "README.md's example runs as shown" with scenarios {
  arguments = `set "Silver Chest" "Dragon Egg" 2% --dry-run`
  with_example(() => {
    run = run_command("game {arguments}")
    expect run.exit_code == 0 and readme.contains("tmp/retune example {arguments}\n")
    expect readme.replace("\n    ", "\n").contains(run.stdout)
  })
}

test "a dry run writes nothing" with scenarios {
  with_example(() => {
    expect run_command("{set_silver_egg} --dry-run").stdout
      .ends_with("A real run would save tables/chests.loot, tables/shared.loot, odds.md.\n")
    expect is_untouched()
  })
}

test "a wrong request or a broken page writes nothing" with scenarios {
  with_example(() => {
    for odds in ["2", "0%", "100%", "3/2", "2% --tolerance 1"] {
      expect run_command("game set 'Gold Chest' Coins {odds}").exit_code == 2
    }

    expect run_command("game set 'Gold Chest' Potions 2%")
      == failure(2, `Gold Chest has no prize named "Potions"`)
    write_file("game/shop.md", "<!-- odds: Gold Chest -->")
    expect run_command(set_silver_egg)
      == failure(2, "shop.md:1: this odds paragraph has no <!-- /odds -->")
    expect is_untouched()
  })
}

test "a miss or a protected chest writes nothing" with scenarios {
  with_example(() => {
    expect run_command("game set 'Starter Chest' Coins 50%")
      == refusal("the only weights found would alter a protected chest: Starter Chest")

    bag = "[chest Bag]\nEgg = 1\nCoins = 9 locked"
    write_file("game/bag.loot", bag)
    expect run_command("game set Bag Egg 12% --tolerance 1%")
      == refusal("found no weights that put Egg within 1% of 12%. The closest gave 10%")
    expect is_untouched() and read_file("game/bag.loot") == bag
  })
}

const reads: List<Text> = ["game show", "game publish --check"]

test "whatever fails, a retune is saved completely or not at all" with scenarios {
  with_example(() => check_all_or_nothing(set_silver_egg, reads: reads))
}

const rescale_gear = "game rescale 'Rare Gear' 128"

test "whatever fails, a rescale is saved completely or not at all" with scenarios {
  with_example(() => check_all_or_nothing(rescale_gear, reads: reads))
}

table Concurrent | arguments: Str {
  set_egg        | set_silver_egg
  set_sword      | "game set 'Silver Chest' 'Flame Sword' 1%"
  rescale        | rescale_gear
  check_pages    | "game publish --check"
}

test "two commands at once act as if one ran after the other" (other: Concurrent) with scenarios {
  set_time_limit(120s)
  with_example(() => check_concurrent(set_silver_egg, other.arguments, reads: reads))
}

test "Gold's egg and Silver's can both be kept, though they share a tier" with scenarios {
  with_example(() => {
    write_file(
      "game/tables/chests.loot",
      chests.replace("Gold Chest]", "Gold Chest]\ntarget Dragon Egg: 2%"),
    )
    expect run_command("game tune").stdout.contains("Silver Chest changes too")
    expect run_command("game set 'Silver Chest' 'Dragon Egg' 0.1%").exit_code == 0
    expect run_command("game targets").exit_code == 0
    expect run_command("game publish --check").exit_code == 0
  })
}

const gold = "[chest Gold]\nCoins = 95\n-> Rare = 5\n[table Rare]\nSword = 9\nEgg = 1\n"

test "a page that explains the markers in two code blocks keeps its prose" with scenarios {
  (howto, line) = each(
    (
      "Open with:\n\n```\n<!-- odds: Gold -->\n```\n\nAsk before changing a headline prize. "
        + "Close with:\n\n```\n<!-- /odds -->\n```\n",
      5,
    ),
    (
      "1. Open with:\n   ~~~\n   <!-- odds: Gold -->\n   ~~~\n"
        + "2. Close with:\n   ~~~\n   <!-- /odds -->\n   ~~~\n",
      4,
    ),
  )
  with_game(gold, () => {
    write_file("game/howto.md", howto)
    for command in ["publish", "publish --check", "set Gold Egg 2%", "rescale Rare 100"] {
      run = run_command("game {command}")
      expect read_file("game/howto.md") == howto and read_file("game/a.loot") == gold
      expect run == failure(
        2,
        "howto.md:{line}: a code block can't begin or end between <!-- odds: Gold --> and "
          + "<!-- /odds -->",
      )
    }
  })
}

test "a pair of markers inside one code block is refreshed" with scenarios {
  howto = "For example:\n\n```\n<!-- odds: Gold -->\nold\n<!-- /odds -->\n```\n"
  with_game(gold, () => {
    write_file("game/howto.md", howto)
    expect run_command("game publish") == CommandResult { stdout: "Saved howto.md.\n" }
    expect read_file("game/howto.md") == howto.replace(
      "\nold",
      "\nEach Gold holds one of these: Coins (95%), Sword (4.5%), Egg (0.5%).",
    )
  })
}

test "odds that no weights give in proportion are refused" with scenarios {
  game = "[chest Gold]\nCoins = 99\nHat = 1\nEgg = 1\n"
  with_game(game, () => {
    expect run_command("game set Gold Egg 2147483644/2147483647 --tolerance 0") == refusal(
      "found no weights for Egg in Gold that keep its other prizes in proportion to within 1%"
    )
    expect read_file("game/a.loot") == game
  })
}

test "show lists every chest, and leaves a stale page stale" with scenarios {
  game = """
    [chest Gold]
    Coins = 90
    Egg = 1
    -> Rare = 9
    [table Rare]
    Sword = 2
    Egg = 1
    [chest Starter] protected
    Coins = 29999
    Egg = 1
    """
  report = """
    Gold
      Coins  90%  9/10
      Sword  6%   3/50
      Egg    4%   1/25

    Starter (protected)
      Coins  about 99.99667%  29999/30000
      Egg    about 0.00333%   1/30000

    """
  with_game(game, () => {
    write_file("game/odds.md", gold_page("Coins (90%), Sword (6%), Egg (1%)"))
    expect run_command("game show") == CommandResult { stdout: report }
    expect run_command("game publish --check") == failure(1, "the odds are out of date in odds.md")
  })
}

test "set moves the one weight that a lock and a protected chest leave free" with scenarios {
  game = """
    [chest Gold]
    Coins = 80 locked
    -> Rare = 5
    [table Rare]
    Sword = 9
    Egg = 1
    [chest Starter] protected
    Coins = 99
    -> Rare = 1
    """
  report = """
    Egg in Gold: about 0.588% -> 2% (exactly 1/50)

    Weights
      a.loot:3  Gold  Rare  5  -> 20

    Gold
      Coins  about 94.12%  -> 80%
      Sword  about 5.29%   -> 18%
      Egg    about 0.588%  -> 2%

    No other chest changes.

    Saved a.loot, odds.md.

    """
  with_game(game, () => {
    write_file(
      "game/odds.md",
      gold_page("Coins (about 94.12%), Sword (about 5.29%), Egg (about 0.588%)"),
    )
    expect run_command("game set Gold Egg 1/50") == CommandResult { stdout: report }
    expect run_command("game rescale Gold 1000")
      == refusal("that total would change a locked weight: Coins from 80 to 800 (a.loot:2)")
    expect read_file("game/a.loot") == game.replace("Rare = 5", "Rare = 20")
    expect read_file("game/odds.md") == gold_page("Coins (80%), Sword (18%), Egg (2%)")
  })
}

test "under a low cap, set scales a table down as evenly as it can" with scenarios {
  report = """
    Egg in Gold: about 0.962% -> 2% (exactly 1/50)

    Weights
      a.loot:3  Gold  Coins  71  -> 34
      a.loot:4  Gold  Gems   32  -> 15

    Gold
      Coins  about 68.27%  -> 68%
      Gems   about 30.77%  -> 30%
      Egg    about 0.962%  -> 2%

    No other chest changes.

    No page has an odds paragraph for Gold.

    A real run would save a.loot.

    """
  with_game("[chest Gold]\nEgg = 1\nCoins = 71\nGems = 32\n", () => {
    expect run_command("game set Gold Egg 2% --max-total 50 --dry-run")
      == CommandResult { stdout: report }
  })
}

test "set gives exact odds through three tables in short weights" with scenarios {
  set_time_limit(120s)
  report = """
    Egg in Gold: about 0.000121% -> 0.5% (exactly 1/200)

    Weights
      a.loot:2   Gold  Coins   120  -> 400
      a.loot:3   Gold  Potion  650  -> 2167
      a.loot:4   Gold  Rare    6    -> 33
      a.loot:6   Rare  Sword   623  -> 2694
      a.loot:7   Rare  Shield  802  -> 3467
      a.loot:8   Rare  Epic    37   -> 4267
      a.loot:10  Epic  Staff   935  -> 464
      a.loot:11  Epic  Ring    667  -> 331
      a.loot:12  Epic  Egg     10   -> 20540

    Gold
      Potion  about 83.76%     -> about 83.35%
      Coins   about 15.46%     -> about 15.38%
      Shield  about 0.424%     -> about 0.422%
      Sword   about 0.329%     -> about 0.328%
      Staff   about 0.0113%    -> about 0.0113%
      Ring    about 0.0081%    -> about 0.00806%
      Egg     about 0.000121%  -> 0.5%

    No other chest changes.

    No page has an odds paragraph for Gold.

    A real run would save a.loot.

    """
  with_game(three_tiers, () => {
    expect run_command("game set Gold Egg 0.5% --tolerance 0 --dry-run")
      == CommandResult { stdout: report }
  })
}
