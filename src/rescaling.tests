import ./requests { Rescale }
import ./rules { Retune }
import ./samples { loot_of }
import ./tuner

fn rescale_first(text: Str, total: Total) -> Retune {
  tuner.retune(loot_of(text), :rescale(Rescale { table: 0, total }))
}

test "a rescale rewrites only the weights that change, in its own table" {
  text = "[table Rare]\nSword = 56 # 56\n-> Gems = 001\nEgg = 48\n[table Gems]\nRuby = 3"
  expect rescale_first(text, 100).after.files[0].text
    == text.replace("= 56", "= 53").replace("= 48", "= 46")
  expect rescale_first(text, 105).after.files[0].text == text
}

test "a rescale is refused if a locked weight's share is any other weight" {
  text = "[chest Box]\nCoins = 103\nEgg = 2 locked"
  expect samples.weights(rescale_first(text, 100).after) == [98, 2]
  expect rescale_first(text, 1000) fails Refusal.changes_locked(["Egg from 2 to 19 (a.loot:3)"])
  expect rescale_first(text, 10) fails Refusal.changes_locked(["Egg from 2 to 0 (a.loot:3)"])
}

test "a rescale is refused if an entry is left with nothing, even after the spare units" {
  text = "[chest Box]\nCoins = 990\nEgg = 7\n-> Gems = 3\n[table Gems]\nRuby = 1"
  expect samples.weights(rescale_first(text, 200).after) == [198, 1, 1, 1]
  expect rescale_first(text, 100) fails Refusal.rounds_to_zero(["-> Gems (a.loot:4)"])
  expect rescale_first(text, 1) fails Refusal.rounds_to_zero([
    "Egg (a.loot:3)", "-> Gems (a.loot:4)",
  ])
}

test "a rescale is refused if it moves a protected chest's odds, and not otherwise" {
  text = each(
    "[chest Box] protected\nEgg = 1\nCoins = 2",
    "[table Rare]\nEgg = 1\nCoins = 2\n[chest Box] protected\n-> Rare = 1",
  )
  expect samples.weights(rescale_first(text, 300).after)[..2] == [100, 200]
  expect rescale_first(text, 2_147_483_647) fails Refusal.alters_protected(["Box"])
}
