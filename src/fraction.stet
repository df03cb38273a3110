// Exact fractions of any size, none of them negative.

part proofs/fraction

import big { Nat }

// Always in lowest terms, so `==` compares values.
pub type Fraction { pub readonly top: Nat, pub readonly bottom: Nat }
  claim @bottom.value() > 0

pub Fraction is Shown {
  fn text(self) -> Text { "{@top}/{@bottom}" }
}

pub fn Fraction.new(top: Nat, bottom: Nat) -> Fraction {
  require not bottom.is_zero()
  claim result.equals(top.value(), bottom.value())

  common = top.gcd(bottom)
  Fraction { top: divide_exactly(top, common), bottom: divide_exactly(bottom, common) }
}

pub spec fn Fraction.equals(self, top: Int, bottom: Int) -> Bool {
  @top.value() * bottom == top * @bottom.value()
}

pub fn divide_exactly(number: Nat, factor: Nat) -> Nat {
  claim result.value() * factor.value() == number.value()

  division = number.div_rem(factor) else panic("a factor is never zero")
  if not division.remainder.is_zero() { panic("a factor leaves no remainder") }
  division.quotient
}

pub fn ratio(top: Int, bottom: Int) -> Fraction {
  require top >= 0 and bottom > 0
  claim result.equals(top, bottom)

  Fraction(Nat.from_u64(u64(top)), Nat.from_u64(u64(bottom)))
}

pub fn whole(number: Int) -> Fraction {
  require number >= 0

  ratio(number, 1)
}

pub fn Fraction.is_zero(self) -> Bool { @top.is_zero() }

pub fn Fraction.is_below(self, other: Fraction) -> Bool {
  claim result == (@top.value() * other.bottom.value() < other.top.value() * @bottom.value())

  @top.mul(other.bottom).compare(other.top.mul(@bottom)) < 0
}

pub fn Fraction.at_most(self, limit: Fraction) -> Fraction {
  if @is_below(limit) { self } else { limit }
}

pub fn Fraction.at_least(self, limit: Fraction) -> Fraction {
  if @is_below(limit) { limit } else { self }
}

pub fn Fraction.plus(self, other: Fraction) -> Fraction {
  claim result.equals(
    @top.value() * other.bottom.value() + other.top.value() * @bottom.value(),
    @bottom.value() * other.bottom.value(),
  )

  Fraction(@top.mul(other.bottom).add(other.top.mul(@bottom)), @bottom.mul(other.bottom))
}

pub fn Fraction.times(self, other: Fraction) -> Fraction {
  claim result.equals(@top.value() * other.top.value(), @bottom.value() * other.bottom.value())

  Fraction(@top.mul(other.top), @bottom.mul(other.bottom))
}

pub fn Fraction.over(self, other: Fraction) -> Fraction {
  require not other.is_zero()
  claim result.equals(@top.value() * other.bottom.value(), @bottom.value() * other.top.value())

  Fraction(@top.mul(other.bottom), @bottom.mul(other.top))
}

pub fn Fraction.distance_to(self, other: Fraction) -> Fraction {
  claim result.equals(
    (@top.value() * other.bottom.value() - other.top.value() * @bottom.value()).abs(),
    @bottom.value() * other.bottom.value(),
  )

  ours = @top.mul(other.bottom).to_integer()
  theirs = other.top.mul(@bottom).to_integer()
  Fraction(ours.sub(theirs).magnitude, @bottom.mul(other.bottom))
}

// The chance that something with these odds doesn't happen.
pub fn Fraction.complement(self) -> Fraction {
  require @top.compare(@bottom) <= 0

  @distance_to(whole(1))
}

pub fn Fraction.to_float(self) -> F64 {
  @top.to_integer().divide_to_float(@bottom.to_integer()) else F64.infinity()
}
