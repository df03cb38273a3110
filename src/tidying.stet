// Turns the weights that any search has found into changes.
//
// Every multiple of a table's weights gives the same odds. So they're reduced to lowest terms, and
// multiplied back up to the ones that the designer will find most familiar.

import ./loot { Changes }
import ./routes { Node }
import ./syntax { Weight }

// How far the familiar multiple may go, before a table gets its lowest terms instead.
pub type Room =
  // For `single`, which ignores the cap, and compares its candidates by how little they change.
  | unlimited
  // For `joint` and `compact`, which have worked to make the weights short and to fit the cap. The
  // multiple mustn't undo that, so it has to fit too, in no more digits than the old weights had.
  | limited(max_total: F64)

// New relative weights, by the position of their node. A node that's left out stays as it is.
pub type Ratios = Map<Size, List<Weight>>

// Returns none if a fixed slot can't have its share, or a weight would be too large.
pub fn changes_for(nodes: [Node], ratios: Ratios, room: Room) -> Changes? {
  var changes = Changes()
  for at, weights in ratios {
    node = nodes[at]
    smallest = in_lowest_terms(weights)
    familiar = most_familiar_multiple(node, smallest)
    multiple = if room.allows(node, smallest, familiar) { familiar } else { 1 }
    for row, slot in node.slots {
      weight = try smallest[row].checked_mul(multiple)
      if weight == slot.weight { continue }
      if slot.is_fixed { return none }
      changes[slot.place] = weight
    }
  }

  changes
}

// The one that leaves a fixed weight as it was, or else an unrelated one, or else comes nearest to
// the old total.
fn most_familiar_multiple(node: Node, smallest: [Weight]) -> Int {
  slots = node.slots
  kept = slots.find_where(slot => slot.is_fixed)
    else slots.find_where(slot => not slot.lead.is_on_route())
    else 0
  if slots[kept].weight % smallest[kept] == 0 { return slots[kept].weight / smallest[kept] }

  nearest = slots.sum(slot => F64(slot.weight)) / smallest.sum(weight => F64(weight))
  nearest.round().to_int_clamped(1, Int.max_value())
}

fn Room.allows(self, node: Node, smallest: [Weight], multiple: Int) -> Bool {
  :limited(max_total) = self else return true

  // A fixed weight leaves no choice. A sole entry keeps its weight, so the cap doesn't apply.
  if not node.can_scale() or node.slots.size == 1 { return true }

  F64(multiple) * smallest.sum(weight => F64(weight)) <= max_total
    and most_digits([smallest.map(weight => weight * multiple)])
      <= most_digits([node.slots.map(slot => slot.weight)])
}

// The smallest weights that the node could have, with the odds that these changes give it.
pub fn shortest_weights(node: Node, changes: Changes) -> List<Weight> {
  weights = node.weights_after(changes)
  if node.can_scale() { in_lowest_terms(weights) } else { weights }
}

pub fn most_digits(tables: [List<Weight>]) -> Int {
  tables.flat_map(weights => weights.map(weight => "{weight}".size)).max() else 0
}

fn in_lowest_terms(weights: [Weight]) -> List<Weight> {
  factor = common_factor(weights)
  weights.map(weight => weight / factor)
}

pub fn common_factor(weights: [Weight]) -> Int {
  var factor = 0
  for weight in weights { factor = factor.gcd(weight) }
  factor
}
