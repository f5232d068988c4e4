part of fractions

proof fn total_of_both(a: [Ratio], b: [Ratio]) {
  claim total(a + b) == plus(total(a), total(b))

  if b.last() is some(last) {
    rest = b[..b.size - 1]
    total_of_both(a, rest)
    prove (a + b)[..a.size + b.size - 1] == a + rest
    plus_regroups(total(a), total(rest), last)
  }
}

proof fn plus_regroups(a: Ratio, b: Ratio, c: Ratio) {
  claim plus(plus(a, b), c) == plus(a, plus(b, c))
}

proof fn plus_within(
  a: Ratio,
  b: Ratio,
  scale: Int,
  low_a: Int,
  high_a: Int,
  low_b: Int,
  high_b: Int,
) {
  require low_a * a.bottom <= a.top * scale <= high_a * a.bottom
  require low_b * b.bottom <= b.top * scale <= high_b * b.bottom
  claim (low_a + low_b) * plus(a, b).bottom
    <= plus(a, b).top * scale
    <= (high_a + high_b) * plus(a, b).bottom
}

proof fn estimate_is_close(terms: [Fraction]) {
  spec sum = total(values(terms))
  spec estimate = terms.sum(term => term.millionths())
  claim estimate * sum.bottom <= sum.top * 1_000_000 <= (estimate + terms.size) * sum.bottom

  if terms.last() is some(last) {
    rest = terms[..terms.size - 1]
    estimate_is_close(rest)
    prove values(terms)[..terms.size - 1] == values(rest)
    low = rest.sum(term => term.millionths())
    plus_within(
      total(values(rest)),
      last.value(),
      1_000_000,
      low,
      low + rest.size,
      last.millionths(),
      last.millionths() + 1,
    )
  }
}

// If `mark / scale` is above one number, and not above another, then the first is the smaller.
pub proof fn mark_between(low: Ratio, high: Ratio, scale: Int, mark: Int) {
  require scale > 0
  claim if low.top * scale < mark * low.bottom and mark * high.bottom <= high.top * scale {
    at_most(low, high) and not at_most(high, low)
  }
}
