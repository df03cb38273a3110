import big { Nat }
import ./samples { group_of, loot_of }

fn tuned(text: Str) -> List<Int>? {
  loot = loot_of(text)
  samples.weights(loot.with_changes(try search(loot, group_of(loot))))
}

test "simple odds get simple weights" {
  expect tuned("[chest Box]\nCoins = 90\nGems = 8\nEgg = 2\ntarget Egg: 5%\ntarget Gems: 10%")
    == [85, 10, 5]
}

test "finds the only weights that the locks allow" {
  expect tuned("""
    [chest Gold]
    target Egg: 2% within 0
    target -> Rare: 10% within 0
    Coins = 90 locked
    -> Rare = 6
    [chest Silver]
    target Egg: 0.1% within 0
    Coins = 99
    -> Rare = 1 locked
    [table Rare]
    Sword = 36 locked
    Egg = 4
    """)
    == [90, 10, 199, 1, 36, 9]
}

test "goes far from the ideal if no nearer weights are fine enough" {
  expect tuned("[chest Box]\nEgg = 1\nCoins = 50 locked\nGems = 49\ntarget Egg: 2.37% within 0")
    == [237, 50, 9713]
}

test "finds nothing if only fractional weights would do" {
  expect tuned(
    "[chest Box]\nEgg = 1\nGems = 1\nCoins = 8 locked\ntarget Egg: 15%\ntarget Gems: 15%"
  ) is none
}

test "of two tables over the cap, one is brought within it and the other is left alone" {
  loot = loot_of("""
    [chest Box]
    target Egg: 0.01%
    Coins = 9 locked
    Gems = 990
    -> Rare = 1
    [table Rare]
    Sword = 999
    Egg = 1
    """)
  changes = search(loot, Group { ..group_of(loot), max_total: Nat.from_u64(20) })
    else panic("weights exist")
  expect samples.weights(loot.with_changes(changes)) == [9, 990, 1, 9, 1]
}

test "gets off the plateau where a prize has all but vanished" {
  expect tuned("""
    [chest Box]
    target -> Common: 2/413
    target Shield: 76/291165
    target Egg: 716/160657
    Coins = 7
    Gems = 3
    Hat = 1
    -> Rare = 620
    -> Common = 70
    [chest Bag]
    target -> Rare: 1/94
    target Sword: 667/66270
    Coins = 919
    Hat = 757
    -> Rare = 37
    [table Common]
    Red = 9
    Blue = 22
    Egg = 358
    [table Rare]
    Sword = 1
    Shield = 8
    """)
    is not none
}

test "forced drift doesn't push the odds to the edge of the tolerance" {
  game = "[chest Box]\ntarget Egg: 16.065%\nCoins = 3\nGems = 260\n-> Rare = 257\n"
    + "[table Rare]\nEgg = 8 locked\nSword = 25 locked"
  expect tuned(game) == [3, 260, 517, 8, 25]
}

test "a prize isn't wiped out just to center the others' odds" {
  game = "[chest Box]\nCoins = 250\nGems = 750\nEgg = 1 locked\n"
    + "target Coins: 33.33%\ntarget Gems: 66.67%"
  expect tuned(game) is some(weights) and weights.sum() < 2000
}
