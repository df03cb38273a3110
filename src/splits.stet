// Chances in small whole numbers, and how many of each make up another exactly.

import ./fraction { Fraction }

// So many wins for so many losses, in lowest terms.
pub type Split { pub readonly wins: Int, pub readonly losses: Int }

pub fn Split.new(wins: Int, losses: Int) -> Split {
  require wins >= 0, losses >= 0, wins > 0 or losses > 0

  common = wins.gcd(losses)
  Split { wins: wins / common, losses: losses / common }
}

pub fn Split.of(odds: Fraction) -> Split? {
  total = try Int.of(try odds.bottom.to_u64())
  wins = try Int.of(try odds.top.to_u64())
  Split(wins, total - wins)
}

pub fn Split.total(self) -> F64 { F64(@wins) + F64(@losses) }

// The shortest split that has from `low` to `high` wins for each loss, unless it's over
// `max_total`. Its continued fraction follows theirs until a whole number comes between them.
pub fn simplest(low: F64, high: F64, max_total: F64) -> Split? {
  if not 0.0 < low <= high { return none }

  var from = low, to = high, before = (0.0, 1.0), latest = (1.0, 0.0)
  loop {
    is_last = from.ceil() <= to
    term = if is_last { from.ceil() } else { from.floor() }
    (before, latest) = (latest, (term * latest.0 + before.0, term * latest.1 + before.1))
    if not latest.0 + latest.1 <= max_total { return none }
    if is_last { return Split(try latest.0.to_int(), try latest.1.to_int()) }

    (from, to) = (1.0 / (to - term), 1.0 / (from - term))
  }
}

// Something to draw with this chance, and about how much of it there should be.
pub data Part { split: Split, weight: F64 }

// Whole numbers of some splits whose wins and losses add up to a multiple of another. Each count is
// rounded, and then the largest that raises the chance and the largest that lowers it are solved
// for.
pub type Blend {
  amounts: List<F64>,  // How many of each there'd be in a total weight of 1.
  pulls: List<i128>,   // How far one of each raises the chance. They have to add up to 0.
  up: Size,
  down: Size,
  common: i128,   // The greatest factor of those two pulls.
  inverse: i128,  // This many of `up` pull by `common`, give or take some of `down`.
}

// Returns none unless the wanted chance lies between the parts' chances.
pub fn Blend.of(parts: [Part], wanted: Split) -> Blend? {
  pulls = parts.map(part => {
    i128(part.split.wins) * wanted.losses - i128(part.split.losses) * wanted.wins
  })

  var amounts = parts.map(part => part.weight / part.split.total())
  all = List.filled_by(parts.size, at => Size(at))
  rising = all.filter(at => pulls[at] > 0)
  falling = all.filter(at => pulls[at] < 0)
  up = try rising.max_by(at => amounts[at])
  down = try falling.max_by(at => amounts[at])

  // The weights only come near the wanted chance, so one side is scaled to make up for that.
  surplus = rising.sum(at => amounts[at] * F64(pulls[at]))
  shortfall = falling.sum(at => amounts[at] * F64(-pulls[at]))
  for at in rising { amounts[at] *= shortfall / surplus }

  total = all.sum(at => amounts[at] * parts[at].split.total())
  (common, inverse) = common_factor_and_inverse(pulls[up], -pulls[down])
  Blend { amounts: amounts.map(amount => amount / total), pulls, up, down, common, inverse }
}

// The extended Euclidean algorithm.
fn common_factor_and_inverse(number: i128, modulus: i128) -> (i128, i128) {
  var larger = (number, i128(1)), smaller = (modulus, i128(0))
  while smaller.0 != 0 {
    times = larger.0 / smaller.0
    (larger, smaller) = (smaller, (larger.0 - times * smaller.0, larger.1 - times * smaller.1))
  }

  larger
}

// Positive counts that give the chance exactly, and weigh about `total`. Not every total has any.
pub fn Blend.counts_near(self, total: F64) -> List<Int>? {
  var counts = List<Int>(), others_pull = i128(0)
  for at, amount in @amounts {
    count = max(try (amount * total).round().to_int(), 1)
    counts.push(count)
    if at != @up and at != @down {
      others_pull = try others_pull.checked_add(try @pulls[at].checked_mul(count))
    }
  }

  if others_pull % @common != 0 { return none }

  // The counts of `up` that leave a whole count for `down` are this far apart.
  stride = -@pulls[@down] / @common
  least = (try (-others_pull / @common).floor_mod(stride).checked_mul(@inverse)).floor_mod(stride)
  up = least + (counts[@up] - least + stride / 2).floor_div(stride) * stride
  down = (try others_pull.checked_add(try @pulls[@up].checked_mul(up))) / -@pulls[@down]
  counts[@up] = try Int.of(up)
  counts[@down] = try Int.of(down)
  if up > 0 and down > 0 { counts } else { none }
}
