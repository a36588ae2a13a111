// Exact fractions, as they're shown to a reader.
part proofs/fraction

import big { Nat }

// A fraction in its lowest terms.
pub type Fraction { numerator: Nat, denominator: Nat }
  claim @denominator.value() > 0

pub spec fn Fraction.equals(self, numerator: Int, denominator: Int) -> Bool {
  @numerator.value() * denominator == numerator * @denominator.value()
}

// Returns none unless the divisor leaves no remainder.
fn exact_quotient(dividend: Nat, divisor: Nat) -> Nat? {
  claim if result is some(quotient) { quotient.value() * divisor.value() == dividend.value() }

  division = try dividend.div_rem(divisor)
  if division.remainder.is_zero() { division.quotient } else { none }
}

// big.Nat's gcd isn't proved, so it isn't trusted with the value. A factor that doesn't divide both
// parts leaves the fraction as it is.
fn canceled(numerator: Nat, denominator: Nat, factor: Nat) -> Fraction {
  proved require denominator.value() > 0
  claim result.equals(numerator.value(), denominator.value())

  if exact_quotient(numerator, factor) is some(top)
      and exact_quotient(denominator, factor) is some(bottom) {
    return Fraction { numerator: top, denominator: bottom }
  }

  Fraction { numerator, denominator }
}

pub fn Fraction.new(numerator: Nat, denominator: Nat) -> Fraction {
  require not denominator.is_zero()
  claim result.equals(numerator.value(), denominator.value())

  canceled(numerator, denominator, numerator.gcd(denominator))
}

// Returns the nearest whole number of 10^-places. A half is rounded up.
fn Fraction.nearest(self, places: Size) -> Nat {
  spec error = result.value() * @denominator.value() - @numerator.value() * big.power(10, places)
  claim -@denominator.value() < 2 * error <= @denominator.value()

  scaled = @numerator.mul(Nat.from_u64(10).pow(places))
  division =
    scaled.add(@denominator.shr(1)).div_rem(@denominator) else panic("a denominator is never 0")
  division.quotient
}

// Returns the nearest decimal with this many places.
pub fn Fraction.rounded(self, places: Size) -> Text {
  require places >= 1

  // The point has exactly that many digits after it, and without it they read as the nearest
  // number.
  spec dot = result.size - places - 1
  claim dot >= 1 and result.bytes[dot] == '.'
  claim value_of_digits(result.bytes[..dot] + result.bytes[dot + 1..], 10)
    == @nearest(places).value()

  unpadded = @nearest(places).decimal()
  digits = unpadded.pad_start(places + 1, '0')
  proof leading_zeros_add_nothing(digits.size - unpadded.size, unpadded.bytes)
  point = digits.size - places
  "{digits[..point]}.{digits[point..]}"
}

// Read as a whole number, or as two with a slash between them, the text has this value.
pub spec fn reads_as(text: [u8], numerator: Int, denominator: Int) -> Bool {
  slash = text.find_where(byte => byte == '/')
    else return is_number(text) and value_of_digits(text, 10) * denominator == numerator
  top = text[..slash]
  bottom = text[slash + 1..]
  is_number(top)
    and is_number(bottom)
    and value_of_digits(bottom, 10) > 0
    and value_of_digits(top, 10) * denominator == numerator * value_of_digits(bottom, 10)
}

spec fn is_number(text: [u8]) -> Bool {
  text.size > 0 and every byte in text { '0' <= byte <= '9' }
}

pub Fraction is Shown {
  fn text(self) -> Text {
    claim reads_as(result, @numerator.value(), @denominator.value())

    proof decimal_back(@numerator.value())
    if @denominator.to_u64() == 1 { return @numerator.decimal() }
    "{@numerator.decimal()}/{@denominator.decimal()}"
  }
}

// However a fraction was reduced, its text has the value that it was made from.
pub proof fn text_has_the_value(fraction: Fraction, numerator: Int, denominator: Int) {
  require fraction.equals(numerator, denominator)
  claim reads_as(fraction.text(), numerator, denominator)
}

test "a fraction is shown in its lowest terms" {
  expect Fraction(Nat.from_u64(14), Nat.from_u64(60)).text() == "7/30"
  expect Fraction(Nat.from_u64(60), Nat.from_u64(20)).text() == "3"
  expect Fraction(Nat.zero(), Nat.from_u64(20)).text() == "0"
}

test "a fraction is rounded to the nearest decimal" {
  expect Fraction(Nat.from_u64(1), Nat.from_u64(300)).rounded(4) == "0.0033"
  expect Fraction(Nat.from_u64(1), Nat.from_u64(8)).rounded(2) == "0.13"
  expect Fraction(Nat.from_u64(2999), Nat.from_u64(300)).rounded(2) == "10.00"
}

test "a wrong factor doesn't change a fraction's value" {
  factor = Nat.from_u64(each(0, 3, 7, 11))
  expect canceled(Nat.from_u64(14), Nat.from_u64(60), factor).text() == "14/60"
}
