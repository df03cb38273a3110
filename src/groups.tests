import ./goals { written_goals }
import ./samples { loot_of }

const game = """
  [chest Gold]
  target Egg: 2%
  Coins = 1
  -> Rare = 1
  [chest Silver]
  target Egg: 25%
  -> Potions = 1
  -> Rare = 1
  [chest Bronze]
  target -> Rare: 50%
  Coins = 1
  -> Rare = 1
  [table Rare]
  Egg = 10
  Sword = 10 locked
  [table Potions]
  Red = 1
  Blue = 1
  """

// Each group's tables, and the chests that have a say in them.
fn groups_in(text: Str, max_total: u64 = 100, held: [Size] = []) -> List<Text> {
  loot = loot_of(text)
  freedom = Freedom { max_total: Nat.from_u64(max_total), held: Set.of(held) }
  to_search(loot, written_goals(loot), freedom).map(group => {
    tables = group.tables.map(at => loot.tables[at].name).sorted()
    "{tables.join(" ")} for {group.goals.map(goal => loot.tables[goal.chest].name).join(" ")}"
  })
}

test "a met target joins a missed one only through a table on both their routes" {
  expect groups_in(game) == ["Gold Rare Silver for Gold Silver"]
  expect groups_in(game.replace("50%", "40%"))
    == ["Gold Rare Silver for Gold Silver", "Bronze for Bronze"]
  expect groups_in(game.replace(" 2%", " 25%")).is_empty()
}

test "a table that's held, or can't fit under the cap, connects nothing" {
  expect groups_in(game, held: [3]) == ["Gold for Gold"]
  expect groups_in(game, max_total: 10) == ["Gold for Gold"]
  expect groups_in(game, max_total: 11) == groups_in(game)
}
