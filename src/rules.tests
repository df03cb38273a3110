import ./fraction { ratio, whole }
import ./samples { egg_goal, egg_request, loot_of, set_request, tune_request }
import ./shares { Total }

fn game(egg: Int, coins: Int, mark: Str = "") -> Loot {
  loot_of("""
    [chest Box]
    Egg = {egg}
    Coins = {coins}
    [chest Crate] {mark}
    -> Box = 1
    [chest Bag] protected
    Egg = 1
    """)
}

test "the tolerance includes its ends, and nothing beyond them" {
  goal = egg_goal(ratio(3, 100), ratio(1, 100))
  expect goal.accepts(ratio(each(2, 3, 4), 100))
  expect not goal.accepts(ratio(each(1_999_999_999, 4_000_000_001), 100_000_000_000))
  expect approve(set_request(goal), game(1, 99), game(5, 95)) fails Refusal.misses(_, _)
}

test "every written target has to be met, as well as the request" {
  text = "[chest Box]\nEgg = 1\n-> Rare = 9\ntarget -> Rare: 90%\n"
    + "target Gems: 80% within 10%\n[table Rare]\nGems = 1"
  (before, after) = (loot_of(text), loot_of(text.replace("= 9", "= 4")))
  request = egg_request(ratio(1, 5), whole(0))
  expect approve(tune_request(), before, before).goals.size == 2
  expect approve(request, before, before) fails Refusal.misses_targets([
    "Egg in Box within 0% of 20% (requested)",
  ])
  expect approve(request, before, after) fails Refusal.misses_targets([
    "-> Rare in Box within 0.05% of 90% (a.loot:4)",
  ])
}

test "a table may total more than the cap only if it's unchanged" {
  request = egg_request(ratio(1, 2), whole(1))
  huge = game(Int.max_value(), Int.max_value())
  _ = approve(request, huge, huge)
  _ = approve(request, huge, game(1, 2_147_483_646))
  expect approve(request, huge, game(1, 2_147_483_647)) fails Refusal.exceeds_cap(_, ["Box"])
  expect approve(request, game(1, 1), huge) fails Refusal.exceeds_cap(_, ["Box"])
}

fn rescale_box(total: Total) -> Request { :rescale(Rescale { table: 0, total }) }

test "a rescale has to keep the targets that were met, and no others" {
  text = "[chest Box]\ntarget Egg: 2.5%\ntarget Coins: 50%\nEgg = 1\nCoins = 39"
  before = loot_of(text)
  doubled = loot_of(text.replace("= 1", "= 2").replace("= 39", "= 78"))
  expect approve(rescale_box(80), before, doubled).goals.map(goal => goal.subject) == [samples.egg]

  rounded = loot_of(text.replace("= 39", "= 97").replace("= 1", "= 3"))
  expect approve(rescale_box(100), before, rounded) fails Refusal.undoes_targets([
    "Egg in Box within 0.0125% of 2.5% (a.loot:2)",
  ])
}

test "notices a rescale that's off its total, or that changes another table" {
  (before, after) = (game(1, 9).tables, game(10, 90).tables)
  expect rescales_only_its_table(Rescale { table: 0, total: 100 }, before, after)
  expect not rescales_only_its_table(Rescale { table: 0, total: each(99, 101) }, before, after)
  expect not rescales_only_its_table(Rescale { table: 1, total: 1 }, before, after)
}

test "lists every chest whose odds change" {
  expect approve(egg_request(ratio(1, 50), whole(0)), game(1, 99), game(2, 98)).changed_chests
    == [0, 1]
}

test "a protected chest's odds can't move by a hair" {
  before = game(1, Int.max_value(), "protected")
  after = game(1, Int.max_value() - 1, "protected")
  expect approve(egg_request(ratio(1, 2), whole(1)), before, after) fails Refusal.alters_protected([
    "Crate",
  ])
}

test "protection is about odds, and not weights" {
  goal = egg_goal(ratio(1, 2), whole(0))
  expect approve(set_request(goal), game(1, 1, "protected"), game(2, 2, "protected")).changed_chests
    .is_empty()
}

test "notices a locked weight that has moved" {
  before = loot_of("[chest Box]\nEgg = 1\nCoins = 9 locked").tables
  expect changes_only_free_weights(before, loot_of("[chest Box]\nEgg = 2\nCoins = 9 locked").tables)
  expect not changes_only_free_weights(
    before,
    loot_of("[chest Box]\nEgg = 1\nCoins = 8 locked").tables,
  )
  expect not changes_only_free_weights(before, loot_of("[chest Box]\nEgg = 1").tables)
}

test "notices a name, an arrow, a lock, a protection or a target that has changed" {
  text =
    "[chest Box] protected\ntarget Egg: 2%\nEgg = 1 locked\n-> Rare = 9\n[table Rare]\nGems = 1"
  (was, now) = each(
    ("Box", "Bag"),
    ("Egg", "Eggs"),
    ("-> ", ""),
    (" locked", ""),
    ("= 9", "= 9 locked"),
    (" protected", ""),
    ("2%", "3%"),
    ("[table", "[chest"),
    ("Gems = 1", "Gems = 1\n[table More]\nGems = 1"),
  )
  expect changes_only_free_weights(loot_of(text).tables, loot_of(text.replace("9", "1000")).tables)
  expect not changes_only_free_weights(loot_of(text).tables, loot_of(text.replace(was, now)).tables)
}

fn with_hat(hat: Int, egg: Int, more: Str = "") -> Loot {
  loot_of("[chest Box]\nCoins = 100000\nHat = {hat}\nEgg = {egg}\n{more}")
}

// Any odds but the old ones will do.
const more_eggs = egg_goal(ratio(1, 2), ratio(2, 5))

test "another prize may gain or lose 1% on the rest, and no more" {
  (request, before) = (set_request(more_eggs), with_hat(10_100, 1))
  _ = approve(request, before, with_hat(each(10_000, 10_201), 50_000))
  expect approve(request, before, with_hat(each(9999, 10_202), 50_000)) fails Refusal.bends_others(
    "Egg in Box"
  )
}

test "the 1% rule compares prizes, and not the entries that give them" {
  before = with_hat(10, 1, "Hat = 30")
  _ = approve(set_request(more_eggs), before, with_hat(30, 50_000, "Hat = 10"))
}

test "a lock, a protected chest, a connected target or a lowered cap allows more drift" {
  (more, max_total) = each(
    ("Gems = 1 locked", 2_147_483_647),
    ("-> Rare = 1\n[chest Rare] protected\nEgg = 1\nGems = 1", 2_147_483_647),
    ("target Coins: 50% within 50%", 2_147_483_647),
    ("", 2_147_483_646),
  )
  request = set_request(more_eggs, Nat.from_u64(u64(max_total)))
  _ = approve(request, with_hat(1, 1, more), with_hat(2, 50_000, more))
}

test "nothing off the routes lifts the 1% rule, nor does the prize's own target or a raised cap" {
  (more, max_total) = each(
    ("-> Rare = 1\n[table Rare]\nGems = 1 locked", 2_147_483_647),
    ("-> Rare = 1\n[chest Rare] protected\nGems = 1", 2_147_483_647),
    ("[chest Daily]\n-> Box = 1\nGems = 3\ntarget Gems: 75%", 2_147_483_647),
    ("target Egg: 30% within 300%", 2_147_483_647),
    ("", 2_147_483_648),
  )
  request = set_request(more_eggs, Nat.from_u64(u64(max_total)))
  after = with_hat(2, 50_000, more)
  expect approve(request, with_hat(1, 1, more), after) fails Refusal.bends_others(_)
}
