// Exact fractions, as they're shown to a reader.
import big { Nat }

// A fraction in its lowest terms.
pub type Fraction { numerator: Nat, denominator: Nat }

fn quotient(dividend: Nat, divisor: Nat) -> Nat {
  division = dividend.div_rem(divisor) else panic("a denominator is never 0")
  division.quotient
}

pub fn Fraction.new(numerator: Nat, denominator: Nat) -> Fraction {
  require not denominator.is_zero()

  common = numerator.gcd(denominator)
  Fraction { numerator: quotient(numerator, common), denominator: quotient(denominator, common) }
}

// Returns the nearest decimal with this many places. A half is rounded up.
pub fn Fraction.rounded(self, places: Size) -> Text {
  require places >= 1

  scaled = @numerator.mul(Nat.from_u64(10).pow(places))
  digits =
    quotient(scaled.add(@denominator.shr(1)), @denominator).decimal().pad_start(places + 1, '0')
  point = digits.size - places
  "{digits[..point]}.{digits[point..]}"
}

pub Fraction is Shown {
  fn text(self) -> Text {
    if @denominator.to_u64() == 1 { "{@numerator}" } else { "{@numerator}/{@denominator}" }
  }
}

test "a fraction is shown in its lowest terms" {
  expect Fraction(Nat.from_u64(14), Nat.from_u64(60)).text() == "7/30"
  expect Fraction(Nat.from_u64(60), Nat.from_u64(20)).text() == "3"
  expect Fraction(Nat.zero(), Nat.from_u64(20)).text() == "0"
}

test "a fraction is rounded to the nearest decimal" {
  expect Fraction(Nat.from_u64(1), Nat.from_u64(300)).rounded(4) == "0.0033"
  expect Fraction(Nat.from_u64(1), Nat.from_u64(8)).rounded(2) == "0.13"
  expect Fraction(Nat.from_u64(2999), Nat.from_u64(300)).rounded(2) == "10.00"
}
