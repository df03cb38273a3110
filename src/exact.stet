// Weights that hit the odds exactly, however long that makes them.

import big { Nat }
import ./fraction { Fraction, whole }
import ./loot { Changes }
import ./routes { Lead, Routes, Slot }
import ./syntax { Weight }
import ./tidying { Ratios }

// The perfect retune, which keeps all the other prizes exactly in proportion. It exists whenever no
// lock is in the way, but its weights may be too large.
pub fn propose(routes: Routes, odds: Fraction) -> Changes? {
  require not odds.is_zero() and odds.is_below(whole(1))

  chances = node_chances(routes)
  if chances[0] == whole(1) { return none }

  // Every way to win grows by one factor, and every way to lose by another. A slot's weight follows
  // the mix of wins and losses that lies below it.
  win_factor = odds.over(chances[0])
  loss_factor = odds.complement().over(chances[0].complement())
  var ratios = Ratios()
  for at, node in routes.nodes {
    ideal = node.slots.map(slot => {
      chance = slot_chance(slot, chances)
      growth = chance.times(win_factor).plus(chance.complement().times(loss_factor))
      growth.times(whole(slot.weight))
    })

    ratios[at] = try as_whole_numbers(ideal)
  }

  tidying.changes_for(routes.nodes, ratios, :unlimited)
}

// Takes changes that nearly hit the odds the rest of the way, by reweighting the node `at`.
pub fn finish(routes: Routes, near: Changes, at: Size, odds: Fraction) -> Changes? {
  changed = routes.with_changes(near)
  least = odds_if_all_lead(changed, at, :elsewhere)
  most = odds_if_all_lead(changed, at, :prize)
  if not (least.is_below(odds) and odds.is_below(most)) { return none }

  wanted = odds.distance_to(least).over(most.distance_to(least))
  var ratios = Ratios()
  for each, node in routes.nodes { ratios[each] = node.weights_after(near) }
  ratios[at] = try balanced(changed.nodes[at].slots, node_chances(changed), wanted)
  tidying.changes_for(routes.nodes, ratios, :unlimited)
}

// The chest's odds, if every slot of the node `at` had this lead.
fn odds_if_all_lead(routes: Routes, at: Size, lead: Lead) -> Fraction {
  var nodes = copy routes.nodes
  for edit slot in nodes[at].slots { slot.lead = lead }
  node_chances(Routes { nodes })[0]
}

// Weights that give a node the wanted chance. The slots that are likelier than that to give the
// prize are scaled together, until they make up for those that are less likely.
fn balanced(slots: [Slot], chances: [Fraction], wanted: Fraction) -> List<Weight>? {
  var surplus = whole(0), shortfall = whole(0)
  for slot in slots {
    chance = slot_chance(slot, chances)
    edit side = if wanted.is_below(chance) { surplus } else { shortfall }
    side = side.plus(chance.distance_to(wanted).times(whole(slot.weight)))
  }

  if surplus.is_zero() or shortfall.is_zero() { return none }

  as_whole_numbers(slots.map(slot => {
    factor = if wanted.is_below(slot_chance(slot, chances)) { shortfall } else { surplus }
    factor.times(whole(slot.weight))
  }))
}

// The chance that a draw from each node gives the prize.
fn node_chances(routes: Routes) -> List<Fraction> {
  var chances = List.filled(routes.nodes.size, whole(0))
  for at, node in reverse routes.nodes {
    var wins = whole(0), total = whole(0)
    for slot in node.slots {
      wins = wins.plus(slot_chance(slot, chances).times(whole(slot.weight)))
      total = total.plus(whole(slot.weight))
    }

    chances[at] = wins.over(total)
  }

  chances
}

fn slot_chance(slot: Slot, chances: [Fraction]) -> Fraction {
  match slot.lead {
    :prize => whole(1)
    :node(child) => chances[child]
    :elsewhere => whole(0)
  }
}

// The smallest weights that are in the same proportions, or none if they're too large to be
// weights.
fn as_whole_numbers(ideal: [Fraction]) -> List<Weight>? {
  var scale = whole(1).over(ideal[0])
  for share in ideal {
    scale = scale.times(whole(try as_weight(share.times(scale).bottom)))
  }

  var weights = List<Weight>()
  for share in ideal { weights.push(try as_weight(share.times(scale).top)) }
  weights
}

fn as_weight(number: Nat) -> Weight? { Weight.of(try number.to_u64()) }
