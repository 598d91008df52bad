// Arithmetic modulo the prime 2^61 - 1.

pub const prime = (1 << 61) - 1

pub type Element = Int where 0 <= it < prime

// This uses a mask, since the processor would guess a branch wrong half of the time.
fn lift(value: Int) -> Element {
  require -prime <= value < prime

  claim result == if value < 0 { value + prime } else { value }

  value + ((value >> 63) & prime)
}

pub fn add(a: Element, b: Element) -> Element {
  claim result == (a + b) % prime

  lift(a + b - prime)
}

pub fn subtract(a: Element, b: Element) -> Element {
  claim result == (a - b + prime) % prime

  lift(a - b)
}

pub fn multiply(a: Element, b: Element) -> Element {
  claim result == a * b % prime

  // 2^61 leaves a remainder of 1, so adding the high bits to the low ones saves a division.
  product = i128(a) * i128(b)
  folded = Int(product >> 61) + Int(product & prime)
  lift(folded - prime)
}

// By Fermat's little theorem, this is a to the power of prime - 2.
pub fn inverse(a: Element) -> Element {
  require a != 0

  var power: Element = 1
  for bit in reverse 0..61 {
    power = multiply(power, power)
    if (((prime - 2) >> bit) & 1) == 1 { power = multiply(power, a) }
  }

  power
}

pub fn divide(a: Element, b: Element) -> Element {
  require b != 0

  multiply(a, inverse(b))
}

test multiply {
  0, prime - 1         => 0
  1 << 60, 2           => 1
  prime - 1, prime - 1 => 1
}

test "dividing undoes multiplying" (a: Element, b: Element) {
  if b != 0 { expect divide(multiply(a, b), b) == a }
}
