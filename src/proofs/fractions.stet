part of fractions

proof fn total_of_both(a: [Ratio], b: [Ratio]) {
  claim total(a + b) == plus(total(a), total(b))

  if b.last() is some(last) {
    rest = b[..b.size - 1]
    total_of_both(a, rest)
  }
}

proof fn plus_within(
  a: Ratio,
  b: Ratio,
  scale: Int,
  low_a: Int,
  high_a: Int,
  low_b: Int,
  high_b: Int,
) {
  require low_a * a.bottom <= a.top * scale <= high_a * a.bottom
  require low_b * b.bottom <= b.top * scale <= high_b * b.bottom
  claim (low_a + low_b) * plus(a, b).bottom
    <= plus(a, b).top * scale
    <= (high_a + high_b) * plus(a, b).bottom
}

proof fn estimate_is_close(terms: [Fraction]) {
  spec sum = total(values(terms))
  spec estimate = terms.sum(term => term.millionths())
  claim estimate * sum.bottom <= sum.top * 1_000_000 <= (estimate + terms.size) * sum.bottom

  if terms.last() is some(last) {
    rest = terms[..terms.size - 1]
    estimate_is_close(rest)
    prove values(terms)[..terms.size - 1] == values(rest)
    low = rest.sum(term => term.millionths())
    plus_within(
      total(values(rest)),
      last.value(),
      1_000_000,
      low,
      low + rest.size,
      last.millionths(),
      last.millionths() + 1,
    )
  }
}

// If `mark / scale` is above one number, and not above another, then the first is the smaller.
pub proof fn mark_between(low: Ratio, high: Ratio, scale: Int, mark: Int) {
  require scale > 0
  claim if low.top * scale < mark * low.bottom and mark * high.bottom <= high.top * scale {
    at_most(low, high) and not at_most(high, low)
  }
}

pub proof fn in_order(a: Ratio, b: Ratio, c: Ratio) {
  claim if at_most(a, b) and at_most(b, c) { at_most(a, c) }
}

proof fn plus_keeps_order(a: Ratio, b: Ratio, more_a: Ratio, more_b: Ratio) {
  require at_most(a, more_a), at_most(b, more_b)
  claim at_most(plus(a, b), plus(more_a, more_b))
}

pub spec fn each_at_most(less: [Ratio], more: [Ratio]) -> Bool {
  less.size == more.size and every i in 0..less.size { at_most(less[i], more[i]) }
}

pub proof fn total_keeps_order(less: [Ratio], more: [Ratio]) {
  require each_at_most(less, more)
  claim at_most(total(less), total(more))

  if less.size > 0 {
    end = less.size - 1
    total_keeps_order(less[..end], more[..end])
    plus_keeps_order(total(less[..end]), less[end], total(more[..end]), more[end])
  }
}

pub proof fn total_keeps_sign(terms: [Ratio]) {
  claim if every term in terms { term.top >= 0 } { total(terms).top >= 0 }
  claim if every term in terms { term.top == 0 } { total(terms).top == 0 }

  if terms.size > 0 { total_keeps_sign(terms[..terms.size - 1]) }
}

pub proof fn total_of_wholes(wholes: [Int]) {
  claim total(wholes.map(whole => ratio(whole))) == ratio(wholes.sum())

  if wholes.size > 0 {
    end = wholes.size - 1
    total_of_wholes(wholes[..end])
  }
}

// Rounding each term down takes less than one off it.
pub proof fn total_when_rounded(terms: [Ratio], wholes: [Int]) {
  require terms.size == wholes.size, terms.size > 0
  require every i in 0..terms.size { rounds_down_to(terms[i], wholes[i]) }
  claim at_most(ratio(wholes.sum()), total(terms))
  claim not at_most(ratio(wholes.sum() + terms.size), total(terms))

  end = terms.size - 1
  if end > 0 {
    total_when_rounded(terms[..end], wholes[..end])
    plus_keeps_order(
      ratio(wholes[..end].sum()),
      ratio(wholes[end]),
      total(terms[..end]),
      terms[end],
    )
    plus_stays_below(total(terms[..end]), terms[end], wholes[..end].sum() + end, wholes[end] + 1)
  }
}

proof fn plus_stays_below(a: Ratio, b: Ratio, above_a: Int, above_b: Int) {
  require not at_most(ratio(above_a), a), not at_most(ratio(above_b), b)
  claim not at_most(ratio(above_a + above_b), plus(a, b))
}

proof fn product_of_both(a: [Ratio], b: [Ratio]) {
  claim product(a + b) == times(product(a), product(b))

  if b.size > 0 { product_of_both(a, b[..b.size - 1]) }
}

pub proof fn product_is_bounded(factors: [Ratio]) {
  require every factor in factors { factor.top >= 0 }
  claim product(factors).top >= 0
  claim if every factor in factors { factor.top <= factor.bottom } {
    product(factors).top <= product(factors).bottom
  }

  if factors.size > 0 { product_is_bounded(factors[..factors.size - 1]) }
}
