// How a string of digits gets its value, and what the printed forms of a chance mean.
part of chance

spec fn are_digits(text: [u8]) -> Bool {
  every byte in text { '0' <= byte <= '9' }
}

proof fn digits_join(high: [u8], low: [u8]) {
  claim value_of_digits(high + low, 10)
    == value_of_digits(high, 10) * power(10, low.size) + value_of_digits(low, 10)

  if low.size > 0 {
    prove (high + low)[..high.size + low.size - 1] == high + low[..low.size - 1]
    digits_join(high, low[..low.size - 1])
  }
}

proof fn only_zeros_are_zero(digits: [u8]) {
  require are_digits(digits)
  claim (value_of_digits(digits, 10) == 0) == every digit in digits { digit == '0' }

  if digits.size > 0 { only_zeros_are_zero(digits[..digits.size - 1]) }
}

proof fn point_is_found(whole: [u8], fraction: [u8], shift: Int) {
  require are_digits(whole), are_digits(fraction)

  spec number = pointed(whole, fraction)
  claim shifted(number, shift).units == value_of_digits(whole + fraction, 10)
  claim shifted(number, shift).places == fraction.size + shift
  claim meaning(number) == shifted(number, 0)

  cut_join(whole, '.', fraction)
  prove every byte in number { byte == '.' or '0' <= byte <= '9' }
}

spec fn pointed(whole: [u8], fraction: [u8]) -> [u8] {
  if fraction.is_empty() { whole } else { whole + ['.'] + fraction }
}

proof fn padding_keeps_value(number: Int, width: Int) {
  require number >= 0

  spec padded = decimal(number).pad_start(width, '0')
  claim are_digits(padded) and value_of_digits(padded, 10) == number

  padding = repeated_byte('0', width - decimal(number).char_count())
  decimal_back(number)
  digits_join(padding, decimal(number))
  only_zeros_are_zero(padding)
}

proof fn trailing_zeros_can_go(digits: [u8], point: Int, fraction: [u8]) {
  require are_digits(digits), 0 <= point <= digits.size, fraction.is_prefix_of(digits[point..])
  require every digit in digits[point + fraction.size..] { digit == '0' }

  spec written = meaning(pointed(digits[..point], fraction))
  claim written.places == fraction.size
  claim value_of_digits(digits, 10)
    == written.units * power(10, digits.size - point - fraction.size)

  zeros = digits[point + fraction.size..]
  only_zeros_are_zero(zeros)
  prove digits == digits[..point] + fraction + zeros
  digits_join(digits[..point] + fraction, zeros)
  point_is_found(digits[..point], fraction, 0)
}
