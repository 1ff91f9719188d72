// Arithmetic on whole numbers and fractions of any size.
import big { Integer }

// For a divisor that's known to go in evenly.
pub fn divide(dividend: Integer, divisor: Integer) -> Integer {
  claim result.value() * divisor.value() == dividend.value()

  division = dividend.div_rem_truncated(divisor) else panic("the divisor isn't zero")
  if not division.remainder.is_zero() { panic("the division leaves no remainder") }
  division.quotient
}

pub fn gcd(a: Integer, b: Integer) -> Integer { a.magnitude.gcd(b.magnitude).to_integer() }

pub fn lcm(a: Integer, b: Integer) -> Integer { a.mul(divide(b, gcd(a, b))) }

pub fn sum(numbers: [Integer]) -> Integer {
  claim result.value() == numbers.sum(number => number.value())

  var total = Integer.from_int(0)
  for number in numbers { total = total.add(number) }
  total
}

pub fn is_positive(number: Integer) -> Bool {
  claim result == (number.value() > 0)

  number.compare(Integer.from_int(0)) > 0
}

// Finding lowest terms is slow, so a Fraction needn't be in them. Use `compare`, and not `==`.
pub data Fraction { numerator: Integer, denominator: Integer } where is_positive(denominator)

pub fn Fraction.zero() -> Fraction {
  Fraction { numerator: Integer.from_int(0), denominator: Integer.from_int(1) }
}

pub fn Fraction.add(self, other: Fraction) -> Fraction {
  Fraction {
    numerator: @numerator.mul(other.denominator).add(other.numerator.mul(@denominator)),
    denominator: @denominator.mul(other.denominator),
  }
}

pub fn Fraction.sub(self, other: Fraction) -> Fraction {
  @add(Fraction { ..other, numerator: other.numerator.neg() })
}

// Returns none unless the divisor is positive.
pub fn Fraction.over(self, divisor: Fraction) -> Fraction? {
  if not is_positive(divisor.numerator) { return none }
  Fraction {
    numerator: @numerator.mul(divisor.denominator),
    denominator: @denominator.mul(divisor.numerator),
  }
}

// Returns -1, 0 or 1, as this fraction is less than, equal to or greater than the other.
pub fn Fraction.compare(self, other: Fraction) -> Int {
  @numerator.mul(other.denominator).compare(other.numerator.mul(@denominator))
}

pub fn Fraction.reduced(self) -> Fraction {
  // It's still the same number.
  claim result.numerator.value() * @denominator.value()
    == @numerator.value() * result.denominator.value()

  common = gcd(@numerator, @denominator)
  Fraction { numerator: divide(@numerator, common), denominator: divide(@denominator, common) }
}

// Returns the number in lowest terms, as in +7/3, -2 or 0.
pub fn Fraction.exact_text(self) -> Text {
  lowest = @reduced()
  whole = "{sign_of(lowest.numerator)}{lowest.numerator.abs()}"
  if lowest.denominator.to_int() == 1 { whole } else { "{whole}/{lowest.denominator}" }
}

// Returns the nearest whole number of hundredths. A half is rounded away from zero.
fn Fraction.hundredths(self) -> Integer {
  claim -@denominator.value()
    <= 2 * (result.value() * @denominator.value() - 100 * @numerator.value())
    <= @denominator.value()

  @numerator.mul_int(100).div_rounded(@denominator, :half_up)
    else panic("a denominator is positive")
}

// Returns the number to two places, as in +2.33 or 0.00.
pub fn Fraction.rounded_text(self) -> Text {
  hundredths = @hundredths()
  digits = hundredths.abs().decimal().pad_start(3, '0')
  "{sign_of(hundredths)}{digits[..digits.size - 2]}.{digits[digits.size - 2..]}"
}

fn sign_of(number: Integer) -> Str {
  if number.is_zero() { "" } else if number.negative { "-" } else { "+" }
}
