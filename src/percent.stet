// Odds as people type and read them.

import big { Nat }
import ./fraction { Fraction, whole }

// Odds on a command line.
pub data Typed { odds: Fraction }

pub Typed is Shown {
  fn text(self) -> Text { "{@odds}" }
}

pub Typed is FromText {
  misfit = "must be a percentage or a fraction, such as 2% or 1/50"

  fn read(text: Str) -> Typed? { Typed { odds: try parse(text) } }
}

// Reads "2%", "0.125%", "1/50" or "0". Any other bare number is refused, since 0.5 could mean a
// half or half a percent.
pub fn parse(text: Str) -> Fraction? {
  if text == "0" { return whole(0) }
  if text.strip_suffix("%") is some(number) { return parse_percentage(number) }

  (top, some(bottom_digits)) = text.cut('/') else return none
  bottom = try Nat.parse_decimal(bottom_digits)
  if bottom.is_zero() { return none }
  Fraction(try Nat.parse_decimal(top), bottom)
}

fn parse_percentage(number: Str) -> Fraction? {
  (units, after_point) = number.cut('.')
  decimals = after_point else ""
  Fraction(try Nat.parse_decimal(units + decimals), steps_in_certainty(decimals.size))
}

// Writes odds as "2%", or as "about 33.33%" if they had to be rounded.
pub fn show(odds: Fraction) -> Text {
  places = decimal_places(odds)
  certainty = steps_in_certainty(places)
  steps = nearest_step(odds, certainty)
  number = with_decimal_point(steps, places)
  if Fraction(steps, certainty) == odds { "{number}%" } else { "about {number}%" }
}

// Two places, or as many as it takes to show three digits of the distance to 0% or 100%. So a rare
// prize never reads as impossible, and a likely one never reads as certain.
fn decimal_places(odds: Fraction) -> Size {
  to_certainty = odds.distance_to(whole(1))
  gap = if odds.is_below(to_certainty) { odds } else { to_certainty }
  var places = 2
  if gap.is_zero() { return places }
  while gap.top.mul(power_of_ten(places)).compare(gap.bottom) < 0 { places += 1 }
  places
}

// Rounds to a whole number of steps, of which `certainty` make 100%. A half rounds up.
fn nearest_step(odds: Fraction, certainty: Nat) -> Nat {
  // The result is never more than half a step from the truth.
  claim 2 * (result.value() * odds.bottom.value() - odds.top.value() * certainty.value()).abs()
    <= odds.bottom.value()

  division = odds.top.mul(certainty).div_rem(odds.bottom) else panic("a bottom is never zero")
  is_below_half = division.remainder.add(division.remainder).compare(odds.bottom) < 0
  if is_below_half { division.quotient } else { division.quotient.add(Nat.from_u64(1)) }
}

fn with_decimal_point(steps: Nat, places: Size) -> Text {
  digits = steps.decimal().pad_start(places + 1, '0')
  point = digits.size - places
  "{digits[..point]}.{digits[point..]}".without_trailing_zeros()
}

fn steps_in_certainty(places: Size) -> Nat { power_of_ten(places + 2) }

fn power_of_ten(exponent: Size) -> Nat { Nat.from_u64(10).pow(exponent) }
