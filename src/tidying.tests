import ./samples { egg_routes }

fn tidied(entries: Str, weights: [Weight], room: Room) -> List<Weight>? {
  nodes = egg_routes("[chest Box]\n{entries}").nodes
  var ratios = Ratios()
  ratios[0] = weights
  nodes[0].weights_after(try changes_for(nodes, ratios, room))
}

test "an entry that's on no route keeps its weight, unless that goes over the cap" {
  entries = "Egg = 1\nCoins = 60"
  expect tidied(entries, [7, 21], each(Room.unlimited, :limited(80.0))) == [20, 60]
  expect tidied(entries, [7, 21], :limited(79.0)) == [1, 3]
}

test "only unlimited room spends another digit on familiar weights" {
  expect tidied("Egg = 1\nCoins = 60", [2, 1], :unlimited) == [120, 60]
  expect tidied("Egg = 1\nCoins = 60", [2, 1], :limited(1000.0)) == [2, 1]
}

test "a lock decides the multiple, whatever the room" {
  room = each(Room.unlimited, :limited(1000.0))
  expect tidied("Egg = 1\nCoins = 60 locked", [2, 1], room) == [120, 60]
  expect tidied("Egg = 1\nCoins = 60 locked", [2, 7], room) is none
}
