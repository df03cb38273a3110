import ./fraction { ratio }

test "reads percentages and fractions exactly" {
  expect parse("2%") == ratio(1, 50)
  expect parse("0.1%") == ratio(1, 1000)
  expect parse(".5%") == ratio(1, 200)
  expect parse("2/6") == ratio(1, 3)
  expect parse("0") == whole(0)
}

test "refuses anything that could be misread" {
  expect parse(each("", "%", ".%", "2", "0.5", "-2%", "1e2%", "1.2.3%", "1/0", "1/", "2,5%"))
    is none
}

test "says when it has rounded" {
  expect show(whole(0)) == "0%"
  expect show(whole(1)) == "100%"
  expect show(ratio(1, 10)) == "10%"
  expect show(ratio(1, 800)) == "0.125%"
  expect show(ratio(1, 3)) == "about 33.33%"
  expect show(ratio(2, 3)) == "about 66.67%"
  expect show(ratio(1, 32)) == "about 3.13%"
  expect show(ratio(200_001, 10_000_000)) == "about 2%"
}

test "keeps three digits near either end" {
  expect show(ratio(1, 3_000_000)) == "about 0.0000333%"
  expect show(ratio(2_999_999, 3_000_000)) == "about 99.9999667%"
}

test "what's shown is within a 200th of the chance to win, and of the chance to lose" (
  wins: u32,
  losses: u32,
) {
  odds = ratio(Int(wins) + 1, Int(wins) + losses + 2)
  shown = parse(show(odds).trim_prefix("about ")) else panic("it reads back")
  magnified_error = shown.distance_to(odds).times(whole(200))
  expect not odds.is_below(magnified_error)
  expect not odds.complement().is_below(magnified_error)
}

test "the default tolerance suits both rare and common prizes" {
  expect default_tolerance(ratio(2, 100)) == ratio(1, 10_000)
  expect default_tolerance(ratio(98, 100)) == ratio(1, 10_000)
}
