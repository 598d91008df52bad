type Few = List<Element> where it.size <= 8

fn with_roots(roots: [Element]) -> Polynomial {
  var product = Polynomial([1])
  for root in roots { product = product.times(with_root(root)) }
  product
}

test "a quotient and a remainder give back the dividend" (a: Few, b: Few) {
  dividend = Polynomial(a)
  divisor = Polynomial(b)
  if divisor.degree() < 0 { return }
  (quotient, remainder) = dividend.divided_by(divisor)
  expect dividend.minus(quotient.times(divisor)) == remainder
  expect remainder.degree() < divisor.degree()
}

test "roots are found unless one is repeated" (roots: Few) {
  found = with_roots(roots).roots()
  if Set.of(roots).size == roots.size {
    expect found?.sorted() == roots.sorted()
  } else {
    expect found is none
  }
}

test "a polynomial with too few roots has no answer" {
  // -1 isn't a square modulo this prime, so x^2 + 1 has no roots.
  expect Polynomial([1, 0, 1]).times(with_root(5)).roots() is none
  expect Polynomial([]).roots() is none
}

test "a fraction is recovered from enough samples, in lowest terms" {
  above = with_roots([3, 4, 5, 9])
  below = with_roots([7, 9])
  samples = List.filled_by(each(5..12), i => {
    x = 100 + i
    Sample { x, y: field.divide(above.at(x), below.at(x)) }
  })

  fraction = fit_fraction(samples, 3)
  expect fraction.numerator.roots()?.sorted() == [3, 4, 5]
  expect fraction.denominator.roots() == [7]
}
