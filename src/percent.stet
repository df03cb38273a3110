// Odds as people type and read them.

part proofs/percent

import big { Nat }
import ./fraction { Fraction, whole }

// Odds on a command line.
pub data Typed { odds: Fraction }

pub Typed is Shown {
  fn text(self) -> Text { "{@odds}" }
}

pub Typed is FromText {
  misfit = "must be a percentage or a fraction, such as 2% or 1/50"

  fn read(text: Str) -> Typed? { Typed { odds: try parse(text) } }
}

// Reads "2%", "0.125%", "1/50" or "0". Any other bare number is refused, since 0.5 could mean a
// half or half a percent.
pub fn parse(text: Str) -> Fraction? {
  if text == "0" { return whole(0) }
  if text.strip_suffix("%") is some(number) { return parse_percentage(number) }

  (top, some(bottom_digits)) = text.cut('/') else return none
  bottom = try Nat.parse_decimal(bottom_digits)
  if bottom.is_zero() { return none }
  Fraction(try Nat.parse_decimal(top), bottom)
}

fn parse_percentage(number: Str) -> Fraction? {
  (units, after_point) = number.cut('.')
  decimals = after_point else ""
  Fraction(try Nat.parse_decimal(units + decimals), steps_in_certainty(decimals.size))
}

// Only such odds can be asked for.
pub fn is_uncertain(odds: Fraction) -> Bool { not odds.is_zero() and odds.is_below(whole(1)) }

// What a figure says: the odds are `steps` out of `certainty`, or about that.
pub spec data Reading { is_rounded: Bool, steps: Int, certainty: Int }

// How a player reads a text such as "about 33.33%". It's none for anything else.
pub spec fn reading(text: [u8]) -> Reading? {
  figure = try text.strip_suffix("%")
  is_rounded = figure.starts_with("about ")
  (steps, certainty) = try number_read(if is_rounded { figure[6..] } else { figure })
  Reading { is_rounded, steps, certainty }
}

spec fn number_read(number: [u8]) -> (Int, Int)? {
  (units, after_point) = number.cut('.')
  decimals = after_point else []
  if units.size == 0 or not (every digit in units + decimals { '0' <= digit <= '9' }) {
    return none
  }

  (value_of_digits(units + decimals, 10), big.power(10, decimals.size + 2))
}

pub spec fn Reading.is_fair_to(self, odds: Fraction) -> Bool {
  top = odds.top.value()
  bottom = odds.bottom.value()

  // These three are all out of `certain`.
  certain = bottom * @certainty
  truth = top * @certainty
  error = (@steps * bottom - truth).abs()

  // It says "about" just when it's rounded. It's off by at most 0.005 percentage points, and by at
  // most a 200th of the chance to win or to lose, so nothing is rounded to 0% or 100%.
  @is_rounded == (error != 0)
    and 20_000 * error <= certain
    and 200 * error <= truth
    and 200 * error <= (certain - truth).abs()
}

// Writes odds as "2%", or as "about 33.33%" if they had to be rounded.
pub fn show(odds: Fraction) -> Text {
  claim reading(result) is some(shown) and shown.is_fair_to(odds)

  places = decimal_places(odds)
  certainty = steps_in_certainty(places)
  steps = nearest_step(odds, certainty)
  number = with_decimal_point(steps, places)
  is_exact = steps.mul(odds.bottom).compare(odds.top.mul(certainty)) == 0
  text = if is_exact { "{number}%" } else { "about {number}%" }
  proof rounding_is_fair(odds, places, steps.value())
  proof text_is_fair(text, number, odds, Reading {
    is_rounded: not is_exact,
    steps: steps.value(),
    certainty: certainty.value(),
  })

  text
}

// Two places, or as many as it takes to show three digits of the distance to 0% or 100%. So a rare
// prize never reads as impossible, and a likely one never reads as certain.
fn decimal_places(odds: Fraction) -> Size {
  claim is_fine_enough(odds, result)

  one = whole(1)
  to_certainty = odds.distance_to(one)
  proof distance_to_one(odds, one, to_certainty)
  gap = if odds.is_below(to_certainty) { odds } else { to_certainty }
  var places = 2
  while not gap.is_zero() and gap.top.mul(power_of_ten(places)).compare(gap.bottom) < 0 {
    places += 1
  }

  proof gap_is_covered(odds, to_certainty, places)
  places
}

// Rounds to a whole number of steps, of which `certainty` make 100%. A half rounds up.
fn nearest_step(odds: Fraction, certainty: Nat) -> Nat {
  // The result is never more than half a step from the truth.
  claim 2 * (result.value() * odds.bottom.value() - odds.top.value() * certainty.value()).abs()
    <= odds.bottom.value()

  division = odds.top.mul(certainty).div_rem(odds.bottom) else panic("a bottom is never zero")
  is_below_half = division.remainder.add(division.remainder).compare(odds.bottom) < 0
  if is_below_half { division.quotient } else { division.quotient.add(Nat.from_u64(1)) }
}

// It leaves out the zeros at the end of the decimals.
fn with_decimal_point(steps: Nat, places: Size) -> Text {
  claim number_read(result) is some((shown, certainty))
    and shown * big.power(10, places + 2) == steps.value() * certainty

  digits = steps.decimal().pad_start(places + 1, '0')
  proof padded_digits(steps.value(), places + 1)
  point = digits.size - places
  var end = digits.size
  while end > point and digits[end - 1] == '0' {
    invariant value_of_digits(digits.bytes[..end], 10) * big.power(10, places + 2)
      == steps.value() * big.power(10, end - point + 2)

    end -= 1
  }

  number = if end == point { "{digits[..point]}" } else { "{digits[..point]}.{digits[point..end]}" }
  proof point_reads_back(number, digits.bytes[..end], point)
  number
}

fn steps_in_certainty(places: Size) -> Nat { power_of_ten(places + 2) }

fn power_of_ten(exponent: Size) -> Nat { Nat.from_u64(10).pow(exponent) }

// A 200th of the chance to win, or of the chance to lose if that's smaller. A fixed margin would
// swamp a very rare prize.
pub fn default_tolerance(odds: Fraction) -> Fraction {
  rarer = if odds.is_below(fraction.ratio(1, 2)) { odds } else { odds.complement() }
  rarer.times(fraction.ratio(1, 200))
}
