// An exact probability. A list's chance is a product of fractions, which soon outgrows an i128.
import big

// It's always in lowest terms, so equal chances are `==`.
pub type Chance { pub readonly numerator: big.Integer, pub readonly denominator: big.Integer }
  claim 0 <= @numerator.value() <= @denominator.value() and @denominator.value() >= 1

pub Chance is Equal

pub Chance is Shown {
  fn text(self) -> Text { "{@numerator}/{@denominator}" }
}

pub spec fn Chance.is_exactly(self, part: Int, whole: Int) -> Bool {
  whole >= 1 and @numerator.value() * whole == part * @denominator.value()
}

pub fn Chance.new(part: i128, whole: i128) -> Chance {
  require 0 <= part <= whole and whole >= 1
  claim result.is_exactly(part, whole)

  (numerator, denominator) = cancel(big.Integer.from_i128(part), big.Integer.from_i128(whole))
  Chance { numerator, denominator }
}

pub fn Chance.times(self, other: Chance) -> Chance {
  claim result.is_product(self, other)

  // Both are in lowest terms, so only factors across the two can cancel. When one chance is long
  // and the other is short, finding those is far quicker than reducing the product.
  (top, other_bottom) = cancel(@numerator, other.denominator)
  (other_top, bottom) = cancel(other.numerator, @denominator)
  proof canceling_keeps_product(
    self,
    other,
    top.value(),
    bottom.value(),
    other_top.value(),
    other_bottom.value(),
  )
  Chance { numerator: top.mul(other_top), denominator: bottom.mul(other_bottom) }
}

pub fn Chance.is_zero(self) -> Bool {
  claim result == (@numerator.value() == 0)

  @numerator.is_zero()
}

// Returns the nearest float.
pub fn Chance.to_float(self) -> F64 {
  @numerator.divide_to_float(@denominator) else panic("a chance is from 0 to 1")
}

// Returns this chance divided by the other, rounded once, which is infinite if it's too large.
internal fn Chance.ratio_to(self, other: Chance) -> F64 {
  require not other.is_zero()
  claim is_rounded(
    result,
    @numerator.value() * other.denominator.value(),
    @denominator.value() * other.numerator.value(),
  )

  top = @numerator.mul(other.denominator)
  bottom = @denominator.mul(other.numerator)
  top.divide_to_float(bottom) else F64.infinity()
}

// Whether this is the float that `big` gives for the fraction part / whole.
pub spec fn is_rounded(number: F64, part: Int, whole: Int) -> Bool {
  whole >= 1 and any top: big.Integer {
    any bottom: big.Integer {
      bottom.value() >= 1
        and top.value() * whole == part * bottom.value()
        and top.divide_to_float(bottom) returns _
        and identical(number, top.divide_to_float(bottom) else F64.infinity())
    }
  }
}

// Returns the fraction part / whole in lowest terms.
fn cancel(part: big.Integer, whole: big.Integer) -> (big.Integer, big.Integer) {
  proved require part.value() >= 0 and whole.value() >= 1
  claim result.0.value() >= 0 and result.1.value() >= 1
  claim result.0.value() * whole.value() == part.value() * result.1.value()

  common = part.magnitude.gcd(whole.magnitude).to_integer()
  (divide_evenly(part, common), divide_evenly(whole, common))
}

fn divide_evenly(number: big.Integer, factor: big.Integer) -> big.Integer {
  claim factor.value() != 0 and result.value() * factor.value() == number.value()

  division = number.div_rem_floor(factor) else panic("a common factor isn't 0")
  if not division.remainder.is_zero() { panic("a common factor divides both numbers") }
  division.quotient
}

pub spec fn Chance.is_product(self, a: Chance, b: Chance) -> Bool {
  @is_exactly(
    a.numerator.value() * b.numerator.value(),
    a.denominator.value() * b.denominator.value(),
  )
}

proof fn canceling_keeps_product(
  a: Chance,
  b: Chance,
  a_top: Int,
  a_bottom: Int,
  b_top: Int,
  b_bottom: Int,
) {
  spec part = a.numerator.value() * b.numerator.value()
  spec whole = a.denominator.value() * b.denominator.value()

  require a_bottom >= 1 and b_bottom >= 1
  require a_top * b.denominator.value() == a.numerator.value() * b_bottom
  require b_top * a.denominator.value() == b.numerator.value() * a_bottom

  claim (a_top * b_top) * whole == part * (a_bottom * b_bottom)
  claim a_top * b_top <= a_bottom * b_bottom
}

// A product stands for the product of any fractions that its factors stand for.
pub proof fn product_is_exact(
  product: Chance,
  a: Chance,
  a_part: Int,
  a_whole: Int,
  b: Chance,
  b_part: Int,
  b_whole: Int,
) {
  require product.is_product(a, b)
    and a.is_exactly(a_part, a_whole)
    and b.is_exactly(b_part, b_whole)
  claim product.is_exactly(a_part * b_part, a_whole * b_whole)

  top = a.numerator.value() * b.numerator.value()
  bottom = a.denominator.value() * b.denominator.value()
  same_fraction(
    product.numerator.value(),
    product.denominator.value(),
    top,
    bottom,
    a_part * b_part,
    a_whole * b_whole,
  )
}

pub proof fn product_is_positive(product: Chance, a: Chance, b: Chance, b_part: Int, b_whole: Int) {
  require product.is_product(a, b) and b.is_exactly(b_part, b_whole)
  require a.numerator.value() > 0 and b_part > 0
  claim product.numerator.value() > 0
}

// A ratio stands for the ratio of any fractions that its chances stand for.
pub proof fn ratio_is_exact(
  ratio: F64,
  a: Chance,
  a_part: Int,
  a_whole: Int,
  b: Chance,
  b_part: Int,
  b_whole: Int,
) {
  spec part = a.numerator.value() * b.denominator.value()
  spec whole = a.denominator.value() * b.numerator.value()

  require is_rounded(ratio, part, whole)
    and a.is_exactly(a_part, a_whole)
    and b.is_exactly(b_part, b_whole)

  claim is_rounded(ratio, a_part * b_whole, a_whole * b_part)

  prove b.numerator.value() >= 1
  prove a_whole * b_part >= 1
  prove part * (a_whole * b_part) == (a_part * b_whole) * whole
  prove every top: big.Integer {
    every bottom: big.Integer {
      if top.value() * whole == part * bottom.value() {
        top.value() * (a_whole * b_part) == (a_part * b_whole) * bottom.value()
      }
    }
  }
}

proof fn same_fraction(a: Int, b: Int, c: Int, d: Int, e: Int, f: Int) {
  require d >= 1 and a * d == c * b and c * f == e * d
  claim a * f == e * b
}
