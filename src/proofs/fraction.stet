// What the arithmetic's claims come to, for fractions that are shares of one count.

part of fraction

pub proof fn sum_of(a: Fraction, b: Fraction, sum: Fraction, x: Int, y: Int, count: Int) {
  require a.equals(x, count), b.equals(y, count)
  require sum.equals(
    a.top.value() * b.bottom.value() + b.top.value() * a.bottom.value(),
    a.bottom.value() * b.bottom.value(),
  )
  claim sum.equals(x + y, count)

  same_value(
    sum,
    a.top.value() * b.bottom.value() + b.top.value() * a.bottom.value(),
    a.bottom.value() * b.bottom.value(),
    x + y,
    count,
  )
}

pub proof fn product_of(
  a: Fraction,
  b: Fraction,
  product: Fraction,
  x: Int,
  count: Int,
  factor: Int,
) {
  require a.equals(x, count), b.equals(factor, 1)
  require product.equals(a.top.value() * b.top.value(), a.bottom.value() * b.bottom.value())
  claim product.equals(x * factor, count)

  same_value(
    product,
    a.top.value() * b.top.value(),
    a.bottom.value() * b.bottom.value(),
    x * factor,
    count,
  )
}

pub proof fn quotient_of(
  a: Fraction,
  b: Fraction,
  quotient: Fraction,
  x: Int,
  count: Int,
  divisor: Int,
) {
  require a.equals(x, count), b.equals(divisor, 1), divisor > 0
  require quotient.equals(a.top.value() * b.bottom.value(), a.bottom.value() * b.top.value())
  claim quotient.equals(x, count * divisor)

  same_value(
    quotient,
    a.top.value() * b.bottom.value(),
    a.bottom.value() * b.top.value(),
    x,
    count * divisor,
  )
}

pub proof fn same_value(a: Fraction, top: Int, bottom: Int, new_top: Int, new_bottom: Int) {
  require a.equals(top, bottom), bottom > 0, top * new_bottom == new_top * bottom
  claim a.equals(new_top, new_bottom)
}

// If a/b is c/d, the two are within the same distance of 0.
pub proof fn same_bound(a: Int, b: Int, c: Int, d: Int, top: Int, bottom: Int) {
  require b > 0, d > 0, a * d == c * b
  claim (a.abs() * bottom <= top * b) == (c.abs() * bottom <= top * d)
}
