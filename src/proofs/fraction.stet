part of fraction

// Lemmas about decimal digits.

proof fn leading_zeros_add_nothing(zeros: Int, digits: [u8]) {
  require zeros >= 0
  decreases zeros + digits.size
  claim value_of_digits(repeated_byte('0', zeros) + digits, 10) == value_of_digits(digits, 10)

  if digits.size > 0 {
    leading_zeros_add_nothing(zeros, digits[..digits.size - 1])
  } else if zeros > 0 {
    leading_zeros_add_nothing(zeros - 1, digits)
  }
}
