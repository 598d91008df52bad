// Polynomials modulo the prime: enough to fit a fraction to some points, and to find roots.
import ./field { Element }

// The constant term comes first. There are no leading zeros, so zero has no coefficients at all.
pub type Polynomial { coefficients: List<Element> }

pub data Sample { x: Element, y: Element }
pub data Fraction { numerator: Polynomial, denominator: Polynomial }

fn Polynomial.new(take coefficients: List<Element>) -> Polynomial {
  while coefficients.last() == 0 { _ = coefficients.pop() }
  Polynomial { coefficients }
}

// The degree of zero is -1.
pub fn Polynomial.degree(self) -> Int { @coefficients.size - 1 }

pub fn Polynomial.leading(self) -> Element {
  require @degree() >= 0

  @coefficients[@degree()]
}

pub fn Polynomial.at(self, x: Element) -> Element {
  var value: Element = 0
  for coefficient in reverse @coefficients {
    value = field.add(field.multiply(value, x), coefficient)
  }

  value
}

// Nearly all of the time spent on polynomials is spent here.
fn add_multiple(edit target: [Element], source: [Element], factor: Element) {
  require target.size >= source.size

  for i, coefficient in source {
    target[i] = field.add(target[i], field.multiply(coefficient, factor))
  }
}

fn Polynomial.plus_multiple(self, other: Polynomial, factor: Element) -> Polynomial {
  var sum = copy @coefficients
  sum.grow_to(other.coefficients.size, 0)
  add_multiple(edit sum, other.coefficients, factor)
  Polynomial(sum)
}

fn Polynomial.minus(self, other: Polynomial) -> Polynomial {
  @plus_multiple(other, field.prime - 1)
}

fn Polynomial.times(self, other: Polynomial) -> Polynomial {
  var product = List<Element>.filled(@coefficients.size + other.coefficients.size, 0)
  for i, coefficient in @coefficients {
    add_multiple(edit product[i..], other.coefficients, coefficient)
  }

  Polynomial(product)
}

// Returns the quotient and the remainder.
fn Polynomial.divided_by(self, divisor: Polynomial) -> (Polynomial, Polynomial) {
  scale = field.inverse(divisor.leading())
  var remainder = copy @coefficients
  var quotient = List<Element>.filled(max(@degree() - divisor.degree() + 1, 0), 0)
  for i in reverse 0..quotient.size {
    quotient[i] = field.multiply(remainder[i + divisor.degree()], scale)
    add_multiple(edit remainder[i..], divisor.coefficients, field.subtract(0, quotient[i]))
  }

  (Polynomial(quotient), Polynomial(remainder))
}

fn with_root(root: Element) -> Polynomial { Polynomial([field.subtract(0, root), 1]) }

// Returns a fraction through the samples, whose numerator has at most `max_degree` and whose two
// degrees add up to less than the number of samples. If there is no such fraction, the result is
// meaningless, so callers have to check it. No two samples may have the same x.
pub fn fit_fraction(samples: [Sample], max_degree: Size) -> Fraction {
  // Newton's interpolation: each sample adds a term that is zero at all the earlier ones.
  var through_samples = Polynomial([]), zero_at_samples = Polynomial([1])
  for sample in samples {
    error = field.subtract(sample.y, through_samples.at(sample.x))
    factor = field.divide(error, zero_at_samples.at(sample.x))
    through_samples = through_samples.plus_multiple(zero_at_samples, factor)
    zero_at_samples = with_root(sample.x).times(zero_at_samples)
  }

  // Each step of Euclid's algorithm moves some degree from the numerator to the denominator.
  var previous = Fraction { numerator: zero_at_samples, denominator: Polynomial([]) }
  var current = Fraction { numerator: through_samples, denominator: Polynomial([1]) }
  while current.numerator.degree() > max_degree {
    (quotient, numerator) = previous.numerator.divided_by(current.numerator)
    denominator = previous.denominator.minus(quotient.times(current.denominator))
    previous = replace(edit current, Fraction { numerator, denominator })
  }

  current
}

fn Polynomial.power(self, exponent: Element, modulus: Polynomial) -> Polynomial {
  var power = Polynomial([1])
  for bit in reverse 0..61 {
    power = power.times(power).divided_by(modulus).1
    if ((exponent >> bit) & 1) == 1 { power = @times(power).divided_by(modulus).1 }
  }

  power
}

fn common_factor(take a: Polynomial, take b: Polynomial) -> Polynomial {
  while b.degree() >= 0 {
    remainder = a.divided_by(b).1
    a = replace(edit b, remainder)
  }

  a
}

// Returns the roots, or none unless there are as many different ones as the degree.
pub fn Polynomial.roots(self) -> List<Element>? {
  if @degree() < 0 { return none }

  // x^prime - x has every element as a root, once, so just such polynomials divide it.
  x = with_root(0)
  if x.power(field.prime - 1, self).times(x).minus(x).divided_by(self).1.degree() >= 0 {
    return none
  }

  // Cantor and Zassenhaus: about half of the roots are a square away from any given element, and
  // those are the roots shared with (x - shift)^((prime - 1) / 2) - 1.
  var roots = List<Element>(), unsplit: List<Polynomial> = [self], shift: Element = 0
  while unsplit.pop() is some(factor) {
    if factor.degree() == 1 {
      roots.push(field.divide(field.subtract(0, factor.at(0)), factor.leading()))
    } else if factor.degree() > 1 {
      shift = field.add(shift, 1)
      squares = with_root(shift).power((field.prime - 1) / 2, factor).minus(Polynomial([1]))
      half = common_factor(factor, squares)
      unsplit.push(factor.divided_by(half).0)
      unsplit.push(half)
    }
  }

  roots
}
