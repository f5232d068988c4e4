const third = Fraction(0, 1, 3)

test "a fraction's whole part is rounded down" {
  expect Fraction(10, 7, 2) == Fraction { whole: 13, rest: 1, bottom: 2 }
  expect Fraction(0, -1, 3) == Fraction { whole: -1, rest: 2, bottom: 3 }
}

test "three thirds reach one, and no more" {
  expect reaches([third, third, third], Fraction(1))
  expect not reaches([third, third, third], Fraction(1, 1, max_product))
  expect not reaches([third, third, Fraction(0, max_product / 3, max_product)], Fraction(1))
}

expect reaches([], Fraction(0)) and not reaches([], third)

test "a thousand different bottoms add up exactly" {
  // 1/(1 * 2) + 1/(2 * 3) + ... + 1/(1000 * 1001) is 1000/1001.
  terms = List.filled_by(1000, i => Fraction(0, 1, (i + 1) * (i + 2)))
  expect reaches(terms, Fraction(0, 1000, 1001))
  expect not reaches(terms, Fraction(0, 1000 * 1_000_000_000_000 + 1, 1001 * 1_000_000_000_000))
}
