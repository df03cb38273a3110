// The numbers that a search can change. Each free slot on a route is a lever. A node's other free
// slots make one lever together, since only their total matters to the prize.

import ./estimate { Weights }
import ./routes { Lead, Node }
import ./syntax { Weight }
import ./tidying { common_factor }

// No lever is tried above this, whatever the cap. It's a little below the largest weight.
const heaviest_lever = 9e18

pub type Lever {
  pub readonly node: Size,
  pub readonly lead: Lead,
  pub readonly step: F64,  // The total is always a multiple of this.
  pub readonly original_total: F64,
  pub readonly members: List<Member>,  // The lightest is first.
}

pub data Member { row: Size, original: F64 }

pub fn all(nodes: [Node]) -> List<Lever> {
  var found = List<Lever>()
  for at, node in nodes {
    var others = List<Size>()
    for row, slot in node.slots {
      if slot.is_fixed { continue }
      if slot.lead.is_on_route() { found.push(Lever(nodes, at, [row])) } else { others.push(row) }
    }

    if not others.is_empty() { found.push(Lever(nodes, at, others)) }
  }

  found
}

fn Lever.new(nodes: [Node], node: Size, rows: [Size]) -> Lever {
  slots = nodes[node].slots
  members = rows.map(row => Member { row, original: F64(slots[row].weight) })
  original_total = members.sum(member => member.original)

  // A node that can scale gets its precision that way, so its members stay exactly in proportion.
  smallest_total = original_total / F64(common_factor(rows.map(row => slots[row].weight)))
  Lever {
    node,
    lead: slots[rows[0]].lead,
    step: if nodes[node].can_scale() { smallest_total.round() } else { 1.0 },
    original_total,
    members: members.sorted_by(member => member.original),
  }
}

pub fn Lever.total(self, weights: Weights) -> F64 {
  @members.sum(member => weights[@node][member.row])
}

// The total nearest to `wanted` that the lever can have.
pub fn Lever.nearest(self, wanted: F64) -> F64 {
  least = max(@step, F64(@members.size))
  max((min(wanted, heaviest_lever) / @step).round() * @step, least)
}

// The total has to be one from `nearest`.
pub fn Lever.set(self, edit weights: Weights, total: F64) {
  share_out(@members, total, (member, share) => { weights[@node][member.row] = share })
}

// Shares out a total in proportion to the original weights. The lightest have to come first, so the
// heaviest takes up what's left over, and feels it least.
pub fn share_out(members: [Member], total: F64, give: fn(Member, F64)) {
  var left = total, original_left = members.sum(member => member.original)
  for member in members {
    share = max((left * (member.original / original_left)).round(), 1.0)
    give(member, share)
    left -= share
    original_left -= member.original
  }
}

// Gives each member's row its share of a whole total that's within the cap.
pub fn share_into(edit weights: [Weight], members: [Member], total: F64) {
  share_out(members, total, (member, share) => { weights[member.row] = as_whole(share) })
}

pub fn as_whole(share: F64) -> Int { share.to_int() else panic("it's within the cap") }

// How far the members drift apart when they share this total.
pub fn Lever.unevenness(self, total: F64) -> F64 {
  if @members.size == 1 { return 0.0 }

  var gains = List<F64>()
  share_out(@members, total, (member, share) => gains.push((share / member.original).ln()))
  estimate.scatter(gains)
}

// Totals that the members can share in proportion, or nearly: the one that they had, and those on
// either side of `wanted` at which the lightest is whole.
pub fn Lever.even_totals(self, wanted: F64) -> List<F64> {
  unit = @original_total / @members[0].original
  below = (wanted / unit).floor()
  var totals: List<F64> = [@original_total]
  for count in [below, below + 1.0].sorted_by(count => (count * unit - wanted).abs()) {
    if count >= 1.0 { totals.push_unique((count * unit).round()) }
  }

  totals
}

// A node's total weight, and the chance that a draw from it gives the prize.
pub data Mix { total: F64, chance: F64 }

// How much weight, with its own `chance` of the prize, would bring the mix's chance to `wanted`.
// It's negative to take some away, and infinite if more always helps but is never enough.
pub fn Mix.weight_to_add(self, chance: F64, wanted: F64) -> F64 {
  is_idle = (chance - @chance).abs() <= @chance * 1e-12
  if is_idle { return 0.0 }

  // This is the added weight's share of the new total.
  share = (wanted - @chance) / (chance - @chance)
  if share >= 1.0 { F64.infinity() } else { @total / (1.0 / share - 1.0) }
}

pub fn Mix.with_added(self, weight: F64, chance: F64) -> Mix {
  total = @total + weight
  Mix { total, chance: @chance + (chance - @chance) * weight / total }
}
