part of percent

// Whether this many places show three digits of the distances to 0% and to 100%.
spec fn is_fine_enough(odds: Fraction, places: Int) -> Bool {
  top = odds.top.value()
  bottom = odds.bottom.value()
  scale = big.power(10, places)
  places >= 2
    and (top == 0
      or top == bottom
      or (top * scale >= bottom and (bottom - top).abs() * scale >= bottom))
}

proof fn distance_to_one(odds: Fraction, one: Fraction, distance: Fraction) {
  require one.equals(1, 1)

  spec top = (odds.top.value() * one.bottom.value() - one.top.value() * odds.bottom.value()).abs()

  require distance.equals(top, odds.bottom.value() * one.bottom.value())

  claim distance.equals((odds.bottom.value() - odds.top.value()).abs(), odds.bottom.value())

  fraction.same_value(
    distance,
    top,
    odds.bottom.value() * one.bottom.value(),
    (odds.bottom.value() - odds.top.value()).abs(),
    odds.bottom.value(),
  )
}

proof fn gap_is_covered(odds: Fraction, distance: Fraction, places: Int) {
  spec rest = (odds.bottom.value() - odds.top.value()).abs()
  spec is_nearer_zero =
    odds.top.value() * distance.bottom.value() < distance.top.value() * odds.bottom.value()
  spec gap = if is_nearer_zero { odds } else { distance }

  require distance.equals(rest, odds.bottom.value()), places >= 2
  require gap.top.value() == 0 or gap.top.value() * big.power(10, places) >= gap.bottom.value()

  claim is_fine_enough(odds, places)

  prove is_nearer_zero == (odds.top.value() < rest)
  scale = big.power(10, places)
  if is_nearer_zero {} else if distance.top.value() > 0 {
    mul_monotonic(distance.bottom.value(), distance.top.value() * scale, odds.bottom.value())
  }
}

proof fn rounding_is_fair(odds: Fraction, places: Int, steps: Int) {
  spec certainty = big.power(10, places + 2)
  spec error = (steps * odds.bottom.value() - odds.top.value() * certainty).abs()

  require is_fine_enough(odds, places), 2 * error <= odds.bottom.value()

  claim Reading { is_rounded: error != 0, steps, certainty }.is_fair_to(odds)
}

proof fn text_is_fair(text: [u8], number: [u8], odds: Fraction, rounded: Reading) {
  require rounded.is_fair_to(odds), rounded.certainty > 0
  require text == (if rounded.is_rounded { "about ".bytes } else { [] }) + number + "%".bytes
  require number_read(number) is some((steps, certainty))
    and steps * rounded.certainty == rounded.steps * certainty
  claim reading(text) is some(shown) and shown.is_fair_to(odds)

  if number_read(number) is some((steps, certainty)) {
    shown = Reading { is_rounded: rounded.is_rounded, steps, certainty }
    prove reading(text) == some(shown)
    same_reading(rounded, shown, odds)
  }
}

proof fn same_reading(a: Reading, b: Reading, odds: Fraction) {
  require a.is_fair_to(odds), a.is_rounded == b.is_rounded, a.certainty > 0, b.certainty > 0
  require b.steps * a.certainty == a.steps * b.certainty
  claim b.is_fair_to(odds)

  top = odds.top.value()
  bottom = odds.bottom.value()
  a_error = a.steps * bottom - top * a.certainty
  b_error = b.steps * bottom - top * b.certainty
  fraction.same_bound(a_error, a.certainty, b_error, b.certainty, bottom, 20_000)
  fraction.same_bound(a_error, a.certainty, b_error, b.certainty, top, 200)
  fraction.same_bound(a_error, a.certainty, b_error, b.certainty, (bottom - top).abs(), 200)
}

proof fn padded_digits(number: Int, width: Int) {
  require number >= 0

  spec digits = decimal(number).pad_start(width, '0')
  claim value_of_digits(digits, 10) == number, every digit in digits { '0' <= digit <= '9' }
}

proof fn point_reads_back(number: [u8], digits: [u8], point: Int) {
  require 0 < point <= digits.size, every digit in digits { '0' <= digit <= '9' }
  require number
    == if point == digits.size { digits } else { digits[..point] + ['.'] + digits[point..] }
  claim number_read(number)
    == some((value_of_digits(digits, 10), big.power(10, digits.size - point + 2)))
}
