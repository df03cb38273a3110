test "fractions are kept in lowest terms" {
  expect ratio(2, 100) == ratio(1, 50)
  expect "{ratio(2, 100)}" == "1/50"
  expect ratio(0, 7) == whole(0)
}

test "arithmetic is exact" {
  expect ratio(1, 10).plus(ratio(2, 10)) == ratio(3, 10)
  expect ratio(2, 3).times(ratio(3, 4)) == ratio(1, 2)
  expect ratio(1, 3).over(ratio(2, 3)) == ratio(1, 2)
  expect ratio(1, 3).distance_to(ratio(1, 2)) == ratio(1, 6)
  expect ratio(1, 50).complement() == ratio(49, 50)
}

test "a limit only changes a fraction that's beyond it" {
  (third, half) = (ratio(1, 3), ratio(1, 2))
  expect third.at_most(half) == third and half.at_most(third) == third
  expect third.at_least(half) == half and half.at_least(third) == half
}

test "a difference too small for a float still counts" {
  hair = ratio(1, Int.max_value()).times(ratio(1, Int.max_value()))
  expect ratio(1, 2).is_below(ratio(1, 2).plus(hair))
  expect ratio(1, 2).plus(hair).distance_to(ratio(1, 2)) == hair
}

test "equal values are equal however they were made" (top: u16, bottom: u16, factor: u16) {
  times = Int(factor) + 1
  expect ratio(top * times, (Int(bottom) + 1) * times) == ratio(top, Int(bottom) + 1)
}
