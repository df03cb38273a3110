// Retunes Gem in games where it's locked in a tier, beside a light prize, and Potion has a target.

import random
import ./fraction { Fraction, ratio }
import ./samples { goal_for, loot_of, set_request, worst_gain }
import ./tuner

// Whether one of Gold's other prizes then gains 1% or more on another.
fn is_bent_by_setting_gem(text: Str, odds: Fraction) -> Bool {
  retune = tuner.retune(loot_of(text), set_request(goal_for(0, "Gem", odds)))
  gain = worst_gain(retune.before, retune.after, apart_from: ["Gem", "Potion"])
  not gain.is_below(ratio(1, 100))
}

test "a lock and a met target don't multiply a rare prize" {
  game = """
    [chest Gold]
    target Potion: 10%
    Coins = 780
    Potion = 100
    Gem = 20
    -> Rare = 100
    [table Rare]
    Gem = 900 locked
    Sword = 99
    Egg = 1
    """
  expect not is_bent_by_setting_gem(game, ratio(3, 10))
}

// Gem has a free entry that can be raised with no drift at all, in Gold or beside the first lock.
fn random_game(edit rng: random.Rng) -> Text {
  coins = "Coins = {rng.between(3000, 9000)}{if rng.chance(0.3) { " locked" } else { "" }}\n"
  var gold = "[chest Gold]\n{coins}Potion = {rng.between(200, 2000)}\n", tiers = ""
  is_in_gold = rng.chance(0.7)
  for tier in 0..if is_in_gold { rng.between(1, 3) } else { 1 } {
    gold += "-> Rare {tier} = {rng.between(200, 1000)}\n"
    tiers += "[table Rare {tier}]\nGem = {rng.between(50, 900)} locked\n"
    for prize in 0..rng.between(1, 2) { tiers += "Sword {tier}.{prize} = {rng.between(20, 200)}\n" }

    light = if rng.chance(0.25) { "-> Epic" } else { "Egg {tier}" }
    tiers += "{light} = {rng.between(1, 3)}\n"
  }

  edit home = if is_in_gold { gold } else { tiers }
  home += "Gem = {rng.between(50, 500)}\n"
  "{gold}{tiers}[table Epic]\nGem = 5\nStaff = 40\nRing = 1\n"
}

// The search isn't exhaustive, so this is a fixed sample that shows if it gets worse.
test "where the locks force no drift, no prize gains 1% on another, however light it is" {
  set_time_limit(120s)
  var rng = random.new(7), bent = 0
  for _ in 0..200 {
    game = random_game(edit rng)
    was = loot_of(game).odds(0)
    potion = was["Potion"].times(if rng.chance(0.7) { ratio(1, 1) } else { ratio(3, 4) })
    room = was["Gem"].plus(potion).complement()
    odds = was["Gem"].plus(room.times(ratio(rng.between(5, 60), 100)))
    with_target = game.replace("Gold]", "Gold]\ntarget Potion: {potion}")
    if is_bent_by_setting_gem(with_target, odds) { bent += 1 }
  }

  expect bent == 0
}
