// How a string of digits gets its value, and what the printed forms of a chance mean.
part of chance

spec fn are_digits(text: [u8]) -> Bool {
  every byte in text { '0' <= byte <= '9' }
}

proof fn digits_join(high: [u8], low: [u8]) {
  claim value_of_digits(high + low, 10)
    == value_of_digits(high, 10) * power(10, low.size) + value_of_digits(low, 10)

  if low.size > 0 { digits_join(high, low[..low.size - 1]) }
}

proof fn only_zeros_are_zero(digits: [u8]) {
  require are_digits(digits)
  claim (value_of_digits(digits, 10) == 0) == every digit in digits { digit == '0' }

  if digits.size > 0 { only_zeros_are_zero(digits[..digits.size - 1]) }
}

proof fn point_is_found(whole: [u8], fraction: [u8], shift: Int) {
  require are_digits(whole), are_digits(fraction)

  spec number = pointed(whole, fraction)
  claim shifted(number, shift).units == value_of_digits(whole + fraction, 10)
  claim shifted(number, shift).places == fraction.size + shift
  claim meaning(number) == shifted(number, 0)
}

spec fn pointed(whole: [u8], fraction: [u8]) -> [u8] {
  if fraction.is_empty() { whole } else { whole + ['.'] + fraction }
}

proof fn padding_keeps_value(number: Int, width: Int) {
  require number >= 0

  spec padded = decimal(number).pad_start(width, '0')
  claim are_digits(padded) and value_of_digits(padded, 10) == number

  padding = repeated_byte('0', width - decimal(number).char_count())
  digits_join(padding, decimal(number))
  only_zeros_are_zero(padding)
}

proof fn trailing_zeros_can_go(digits: [u8], point: Int, fraction: [u8]) {
  require are_digits(digits), 0 <= point <= digits.size, fraction.is_prefix_of(digits[point..])
  require every digit in digits[point + fraction.size..] { digit == '0' }

  spec written = meaning(pointed(digits[..point], fraction))
  claim written.places == fraction.size
  claim value_of_digits(digits, 10)
    == written.units * power(10, digits.size - point - fraction.size)

  zeros = digits[point + fraction.size..]
  only_zeros_are_zero(zeros)
  digits_join(digits[..point] + fraction, zeros)
  point_is_found(digits[..point], fraction, 0)
}

// What `figures` mean with a point after the first, and then an exponent unless it's 0.
proof fn exponent_is_found(figures: [u8], exponent: Int) {
  require are_digits(figures), figures.size > 0

  spec mantissa = pointed(figures[..1], figures[1..])
  spec text = if exponent == 0 { mantissa } else { mantissa + ['e'] + signed_decimal(exponent) }
  claim meaning(text).units == value_of_digits(figures, 10)
  claim meaning(text).places == figures.size - 1 - exponent

  point_is_found(figures[..1], figures[1..], -exponent)
}

proof fn digits_are_bounded(digits: [u8]) {
  require are_digits(digits)
  claim value_of_digits(digits, 10) < power(10, digits.size)
  claim if digits.size > 0 and digits[0] != '0' {
    value_of_digits(digits, 10) >= power(10, digits.size - 1)
  }

  if digits.size > 0 { digits_are_bounded(digits[..digits.size - 1]) }
}

proof fn size_of_decimal(number: Int, size: Int) {
  require size >= 1, power(10, size - 1) <= number < power(10, size)
  claim decimal(number).size == size

  if size > 1 { size_of_decimal(number / 10, size - 1) }
}

// `kept` is the first `figures` of `digits`, plus 1 if any of the others isn't 0.
spec fn is_rounded_up(kept: Int, digits: [u8], figures: Int) -> Bool {
  0 <= figures <= digits.size
    and kept
      == value_of_digits(digits[..figures], 10)
        + Int(any digit in digits[figures..] { digit != '0' })
}

proof fn kept_is_ceiling(digits: [u8], figures: Int, kept: Int) {
  require are_digits(digits), figures >= 1, is_rounded_up(kept, digits, figures), digits[0] != '0'

  spec step = power(10, digits.size - figures)
  claim (kept - 1) * step < value_of_digits(digits, 10) <= kept * step
  claim power(10, figures - 1) <= kept <= power(10, figures)

  digits_join(digits[..figures], digits[figures..])
  digits_are_bounded(digits[..figures])
  digits_are_bounded(digits[figures..])
  only_zeros_are_zero(digits[figures..])
}

// If 9.99 goes up to 10.00, the last 0 isn't printed.
proof fn carry_drops_a_zero(kept: Int, figures: Int) {
  require figures >= 1, power(10, figures - 1) <= kept <= power(10, figures)

  spec rounded = decimal(kept)
  claim rounded.size == figures + Int(kept == power(10, figures))
  claim value_of_digits(rounded[..figures], 10) * (if rounded.size > figures { 10 } else { 1 })
    == kept
  claim power(10, figures - 1) <= value_of_digits(rounded[..figures], 10) < power(10, figures)

  decimal_back(kept)
  if kept == power(10, figures) {
    size_of_decimal(kept / 10, figures)
  } else {
    size_of_decimal(kept, figures)
  }
}

proof fn digits_are_chars(digits: [u8]) {
  require are_digits(digits)
  claim digits.char_count() == digits.size

  if digits.size > 0 { digits_are_chars(digits[..digits.size - 1]) }
}

// `units` and `places` are what the printed figures and exponent come to.
proof fn rounding_is_tight(chance: Chance, figures: Int, digits: [u8], kept: Int) {
  require chance.units.value() > 0, figures >= 1
  require digits == decimal(chance.units.value()).pad_end(figures, '0')
  require is_rounded_up(kept, digits, figures)

  spec rounded = decimal(kept)
  spec units = value_of_digits(rounded[..figures], 10)
  spec places = chance.places + 2 * figures - decimal(chance.units.value()).size - rounded.size
  claim rounded.size >= figures and power(10, figures - 1) <= units < power(10, figures)
  claim Written { units, places }.versus(chance) >= 0
  claim Written { units: units - 1, places }.versus(chance) < 0

  plain = decimal(chance.units.value())
  padding = repeated_byte('0', figures - plain.size)
  digits_are_chars(plain)

  // A chance with too few figures is only padded with zeros, so it isn't rounded at all.
  prove digits == plain + padding
  digits_join(plain, padding)
  only_zeros_are_zero(padding)
  kept_is_ceiling(digits, figures, kept)
  carry_drops_a_zero(kept, figures)
}

// `rounded` is the quotient's digits, with zeros in place of all but the first three.
proof fn zeros_round_down(dividend: Int, divisor: Int, rounded: [u8]) {
  require dividend >= 0, divisor > 0

  spec digits = decimal(dividend / divisor)

  require digits.size >= 3, rounded == digits[..3].pad_end(digits.size, '0')

  claim are_digits(rounded) and rounded.size == digits.size and rounded[0] != '0'
  claim is_rounded_down(value_of_digits(rounded, 10), dividend, divisor)

  zeros = repeated_byte('0', digits.size - 3)
  digits_are_chars(digits[..3])
  prove rounded == digits[..3] + zeros
  decimal_back(dividend / divisor)
  digits_join(digits[..3], digits[3..])
  digits_join(digits[..3], zeros)
  only_zeros_are_zero(zeros)
  digits_are_bounded(digits[..3])
  digits_are_bounded(digits[3..])
  one_decimal(rounded)
}

proof fn commas_can_go(whole: [u8], fraction: [u8]) {
  require are_digits(whole), are_digits(fraction), whole.size > 0, whole[0] != '0'

  spec grouped = decimal_with_commas(value_of_digits(whole, 10))
  claim whole == decimal(value_of_digits(whole, 10))
  claim pointed(grouped, fraction).filter(byte => byte != ',') == pointed(whole, fraction)

  decimal_without_commas(value_of_digits(whole, 10))
  filter_all(['.'] + fraction, byte => byte != ',')
}
