// Exact fractions. A reading between two points of a curve is seldom a whole number of liters or
// micrometers, and rounding each pump's before adding them up would move the crossing.
import big

part proofs/fractions

// A fraction as claims see it, with no limit on its size. It needn't be in lowest terms.
pub spec data Ratio { top: Int, bottom: Int } where bottom > 0

pub spec fn ratio(whole: Int) -> Ratio { Ratio { top: whole, bottom: 1 } }

pub spec fn at_most(a: Ratio, b: Ratio) -> Bool { a.top * b.bottom <= b.top * a.bottom }

pub spec fn rounds_down_to(exact: Ratio, whole: Int) -> Bool {
  at_most(ratio(whole), exact) and not at_most(ratio(whole + 1), exact)
}

pub spec fn rounds_up_to(exact: Ratio, whole: Int) -> Bool {
  at_most(exact, ratio(whole)) and not at_most(exact, ratio(whole - 1))
}

pub spec fn plus(a: Ratio, b: Ratio) -> Ratio {
  Ratio { top: a.top * b.bottom + b.top * a.bottom, bottom: a.bottom * b.bottom }
}

pub spec fn total(terms: [Ratio]) -> Ratio {
  last = terms.last() else return ratio(0)
  plus(total(terms[..terms.size - 1]), last)
}

pub spec fn times(a: Ratio, b: Ratio) -> Ratio {
  Ratio { top: a.top * b.top, bottom: a.bottom * b.bottom }
}

pub spec fn product(factors: [Ratio]) -> Ratio {
  last = factors.last() else return ratio(1)
  times(product(factors[..factors.size - 1]), last)
}

// A flow and a head each have up to 10^10 units, and a reading multiplies three of them.
const max_product: i128 = 2_000_000_000_000_000_000_000_000_000_000

// The number `whole + rest / bottom`. So `whole` is that number, rounded down.
pub data Fraction { whole: i128, rest: i128, bottom: i128 }
  where -2 * max_product <= whole <= 2 * max_product, 0 <= rest < bottom <= max_product

pub spec fn Fraction.value(self) -> Ratio {
  Ratio { top: @whole * @bottom + @rest, bottom: @bottom }
}

pub spec fn values(terms: [Fraction]) -> [Ratio] { terms.map(term => term.value()) }

// It's no larger than a flow or a head can be, so any number of them add up without overflow.
pub spec fn is_reading(term: Fraction) -> Bool { 0 <= term.whole <= 10_000_000_000 }

// Returns `start + top / bottom`.
pub fn Fraction.new(start: Int, top: i128 = 0, bottom: i128 = 1) -> Fraction {
  require -max_product <= top <= max_product, 0 < bottom <= max_product
  claim result.value() == Ratio { top: start * bottom + top, bottom }
  claim if top < bottom { result.whole <= start }

  quotient = top.floor_div(bottom)
  Fraction { whole: start + quotient, rest: top - quotient * bottom, bottom }
}

pub fn Fraction.ceiling(self) -> i128 {
  @whole + if @rest > 0 { 1 } else { 0 }
}

pub fn Fraction.exceeds(self, whole: Int) -> Bool {
  claim result == not at_most(@value(), ratio(whole))

  @ceiling() > whole
}

// Counts the fraction in millionths, rounded down.
fn Fraction.millionths(self) -> i128 {
  claim result * @bottom <= @value().top * 1_000_000 < (result + 1) * @bottom

  @whole * 1_000_000 + @rest * 1_000_000 / @bottom
}

// Says exactly whether the terms add up to the target or more.
pub fn reaches(terms: [Fraction], target: Fraction) -> Bool {
  proved require every term in terms { is_reading(term) }
  claim never panics except ["deep recursion"]
  claim result == at_most(target.value(), total(values(terms)))

  // Rounding takes less than a millionth off each number, so this settles all but a near tie.
  var estimate: i128 = 0
  for at, term in terms {
    invariant estimate == terms[..at].sum(done => done.millionths())
    invariant 0 <= estimate <= at * 20_000_000_000_000_000

    estimate += term.millionths()
  }

  wanted = target.millionths()
  proof estimate_is_close(terms)
  proof mark_between(target.value(), total(values(terms)), 1_000_000, wanted + 1)
  proof mark_between(total(values(terms)), target.value(), 1_000_000, estimate + terms.size + 1)
  if estimate > wanted { return true }
  if estimate + terms.size < wanted { return false }

  BigFraction.of(target).is_at_most(exact_sum(terms))
}

// A sum or a product of Fractions, whose bottom grows with each one. It's far slower than they are.
pub type BigFraction { pub readonly top: big.Integer, pub readonly bottom: big.Integer }
  claim @bottom.value() > 0

pub spec fn BigFraction.value(self) -> Ratio {
  Ratio { top: @top.value(), bottom: @bottom.value() }
}

pub fn BigFraction.of(small: Fraction) -> BigFraction {
  claim result.value() == small.value()

  bottom = big.Integer.from_i128(small.bottom)
  top = big.Integer.from_i128(small.whole).mul(bottom).add(big.Integer.from_i128(small.rest))
  BigFraction { top, bottom }
}

pub fn BigFraction.is_at_most(self, other: BigFraction) -> Bool {
  claim result == at_most(@value(), other.value())

  @top.mul(other.bottom).compare(other.top.mul(@bottom)) <= 0
}

// It adds by halves, since adding one term at a time would take quadratic time.
pub fn exact_sum(terms: [Fraction]) -> BigFraction {
  claim result.value() == total(values(terms))
  decreases terms.size

  if terms.size <= 1 { return BigFraction.of(terms.first() else Fraction(0)) }

  half = terms.size / 2
  a = exact_sum(terms[..half])
  b = exact_sum(terms[half..])
  proof total_of_both(values(terms[..half]), values(terms[half..]))
  prove values(terms[..half]) + values(terms[half..]) == values(terms)
  BigFraction { top: a.top.mul(b.bottom).add(b.top.mul(a.bottom)), bottom: a.bottom.mul(b.bottom) }
}

// It multiplies by halves, as `exact_sum` adds.
fn exact_product(factors: [Fraction]) -> BigFraction {
  claim result.value() == product(values(factors))
  decreases factors.size

  if factors.size <= 1 { return BigFraction.of(factors.first() else Fraction(1)) }

  half = factors.size / 2
  a = exact_product(factors[..half])
  b = exact_product(factors[half..])
  proof product_of_both(values(factors[..half]), values(factors[half..]))
  prove values(factors[..half]) + values(factors[half..]) == values(factors)
  BigFraction { top: a.top.mul(b.top), bottom: a.bottom.mul(b.bottom) }
}

// Multiplies an amount by all the factors, and rounds once. It's none if that's beyond an Int.
pub fn scaled(amount: Int, factors: [Fraction], rounding: Round) -> Int? {
  proved require amount >= 0 and every factor in values(factors) { factor.top >= 0 }
  spec exact = times(ratio(amount), product(values(factors)))
  claim if result is some(rounded) {
    (if rounding is :down { rounds_down_to(exact, rounded) })
      and (if rounding is :up { rounds_up_to(exact, rounded) })
  } else {
    not at_most(exact, ratio(Int.max_value()))
  }

  if factors.is_empty() { return amount }

  proof product_is_bounded(values(factors))
  factor = exact_product(factors)
  rounded = factor.top.mul_int(amount).div_rounded(factor.bottom, rounding)
    else panic("a fraction's bottom isn't zero")
  rounded.to_int()
}
