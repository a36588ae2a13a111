// Exact fractions, as they're shown to a reader.
import big { Nat }

// A fraction in its lowest terms.
pub type Fraction { numerator: Nat, denominator: Nat }

fn quotient(dividend: Nat, divisor: Nat) -> Nat {
  division = dividend.div_rem(divisor) else panic("a denominator is never 0")
  division.quotient
}

pub fn Fraction.new(numerator: Nat, denominator: Nat) -> Fraction {
  require not denominator.is_zero()

  common = numerator.gcd(denominator)
  Fraction { numerator: quotient(numerator, common), denominator: quotient(denominator, common) }
}

pub Fraction is Shown {
  fn text(self) -> Text {
    if @denominator.to_u64() == 1 { "{@numerator}" } else { "{@numerator}/{@denominator}" }
  }
}

test "a fraction is shown in its lowest terms" {
  expect Fraction(Nat.from_u64(14), Nat.from_u64(60)).text() == "7/30"
  expect Fraction(Nat.from_u64(60), Nat.from_u64(20)).text() == "3"
  expect Fraction(Nat.zero(), Nat.from_u64(20)).text() == "0"
}
