import ./fraction { ratio, whole }
import ./samples { Sketch, loot_of }

fn mistake_in(text: Str) -> Text {
  _ = loot_of(text) catch mistake { return "{mistake}" }
  "no mistake"
}

test "adds up every route to a prize, across files" {
  loot = Loot.parse([
    Source { path: "a.loot", text: "[chest Box]\nEgg = 1\n-> Rare = 2\nCoins = 7" },
    Source { path: "b.loot", text: "[table Rare]\nSword = 3\nEgg = 1" },
  ])

  expect loot.odds(0).map((prize, odds) => "{prize} {odds}")
    == ["Coins 7/10", "Egg 3/20", "Sword 3/20"]
  expect loot.chest_named("Box") == 0
  expect loot.chest_named("Rare") fails UnknownChest { .. }
}

test "the odds are those of following each route in turn" (sketch: Sketch) {
  loot = loot_of(sketch.text())
  for chest in loot.chests() {
    odds = loot.odds(chest)
    for prize in samples.prizes {
      expect (odds.get(prize) else whole(0)) == sketch.odds(chest, prize)
    }
  }
}

test "a tier's chance counts every route to it, as a prize's does" (sketch: Sketch) {
  loot = loot_of(sketch.text())
  for chest in loot.chests() {
    expect loot.chance(chest, samples.egg) == sketch.odds(chest, "Egg")
    for tier in chest + 1..4 {
      expect loot.chance(chest, Subject { name: "T{tier}", is_table: true })
        == sketch.tier_odds(chest, tier)
    }
  }
}

test "a prize can share a table's name" {
  odds = loot_of("[chest Box]\nGems = 1\n-> Gems = 1\n[table Gems]\nRuby = 1").odds(0)
  expect odds.get("Gems") == ratio(1, 2) and odds.get("Ruby") == ratio(1, 2)
}

test "the largest weights don't overflow" {
  odds = loot_of("[chest Box]\nEgg = {Int.max_value()}\nCoins = {Int.max_value()}").odds(0)
  expect odds.get("Egg") == ratio(1, 2)
}

test "copes with more routes than could be listed" {
  var text = ""
  for at in 0..100 {
    text += "[chest T{at}]\n-> T{at + 1} = 1\n-> T{at + 1} = 2\n"
  }

  expect loot_of(text + "[table T100]\nEgg = 1\nCoins = 2").odds(0).get("Egg") == ratio(1, 3)
}

test "refuses tables that don't fit together" {
  expect mistake_in("[chest A]\n-> B = 1") == `a.loot:2: no table is named "B"`
  expect mistake_in("[chest A]\nEgg = 1\n[table A]\nEgg = 1")
    == `a.loot:3: "A" is already defined at a.loot:1`
  expect mistake_in("[chest A]\n-> B = 1\n[table B]\n-> A = 1")
    == "a.loot:1: a table draws from itself: A -> B -> A"
}

test "changing weights rewrites only their digits" {
  loot = Loot.parse([
    Source { path: "a.loot", text: "\u{feff}[chest Box]\r\n 7 Épées=7\t# 7\r\n\r\n-> Rare = 007" },
    Source { path: "b.loot", text: "[table Rare]\nSword = 7\nEgg   = 700  # = 700\n" },
  ])

  changes: Changes = Map.of_pairs([
    (Place { path: "b.loot", line: 3 }, 1),
    (Place { path: "a.loot", line: 2 }, 1234),
  ])
  expect loot.with_changes(changes).files.map(file => file.text) == [
    "\u{feff}[chest Box]\r\n 7 Épées=1234\t# 7\r\n\r\n-> Rare = 007",
    "[table Rare]\nSword = 7\nEgg   = 1  # = 700\n",
  ]
}

test "a no-break space doesn't split a prize in two" {
  expect mistake_in("[chest A]\nDragon Egg = 1\n-> B = 1\n[table B]\nDragon\u{a0}Egg = 1")
    .starts_with("a.loot:5: ")
}

test "a no-break space doesn't turn an arrow into a prize" {
  expect mistake_in("[chest A] protected\n\u{a0}-> B = 1\n[table B]\nEgg = 1")
    .starts_with("a.loot:2: ")
}

// Every one of these reads as "Old Épée".
fn each_spelling() -> Text {
  gap = each(" ", "  ", "\u{a0}", " \u{200b}")
  "Old{gap}{each("É", "E\u{301}")}pée{each("", "\u{3000}", "\u{feff}")}"
}

test "names that look the same are one name, or are refused" {
  (first, second) = (each_spelling(), each_spelling())
  prizes = "[chest {first}]\n{first} = 1\n-> B = 1\n[table B]\n{second} = 1"
  expect (mistake_in(prizes) == "no mistake") == (first == second)
  expect mistake_in("[chest {first}]\nEgg = 1\n[chest {second}]\nEgg = 1") != "no mistake"
}

test "an arrow behind an unseen character is never a prize" {
  unseen = each("\u{a0}", "\u{3000}", "\u{200b}", "\u{2060}", "\u{feff}", "\u{ad}")
  arrow = each("{unseen}->", " {unseen} ->")
  expect mistake_in("[chest A]\n{arrow} B = 1\n[table B]\nEgg = 1").starts_with("a.loot:2: ")
}

test "names that a person can tell apart are different prizes" {
  names = ["Épée", "Epee", "épée", "Épée 2", "Épée2", "Épée²", "Épée -> Sabre"]
  loot = loot_of("[chest A]\n" + names.map(name => "{name} = 1\n").join(""))
  expect loot.odds(0).size == names.size
}

test "a target names something that its chest draws, and only once" {
  game = "[chest C]\nHat = 1\n[table B]\nEgg = 1\nB = 1\n[chest A]\n-> B = 1\n"
  expect mistake_in(game + "target Egg: 1%\ntarget B: 1%\ntarget -> B: 1%") == "no mistake"
  expect mistake_in(game + "target -> B: 1%\ntarget ->B: 1%")
    == `a.loot:9: "-> B" already has a target at a.loot:8`

  subject = each("Hat", "egg", "Egg\u{a0}", "-> Egg", "-> C", "-> A")
  expect mistake_in(game + "target {subject}: 1%") == "a.loot:8: A never draws \"{subject}\""
}
