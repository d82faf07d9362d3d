// Exact probabilities. The officer writes decimals, and those are only ever added and multiplied,
// so every answer is a decimal too. Nothing is rounded until it's printed.

part proofs/chance

import big { Nat, power }

// The significant figures that a report gives for rounded odds, and for the N in "1 in N".
pub const rounded_figures = 6
pub const one_in_figures = 3

// The probability units / 10^places.
pub data Chance { units: Nat, places: Size }

// Says whether this chance is just units / 10^places.
pub spec fn Chance.equals(self, units: Int, places: Int) -> Bool {
  units * power(10, @places) == @units.value() * power(10, places)
}

// The number units / 10^places.
pub spec data Written { units: Int, places: Int }

// Positive if this number is above the chance, 0 if they're equal, and negative if it's below.
pub spec fn Written.versus(self, chance: Chance) -> Int {
  @units * power(10, chance.places - @places)
    - chance.units.value() * power(10, @places - chance.places)
}

// What a person takes a text such as "0.25", "2.5e-1" or "25%" to mean.
pub spec fn meaning(text: [u8]) -> Written {
  if text.strip_suffix("%") is some(number) { return shifted(number, 2) }

  letter = text.find('e') else text.find('E')
  at = letter else return shifted(text, 0)
  shifted(text[..at], -(parsed_int(text[at + 1..]) else 0))
}

// The same for digits with a point, once it's moved `shift` places to the left.
pub spec fn shifted(number: [u8], shift: Int) -> Written {
  (whole, after_point) = number.cut('.')
  fraction = after_point else []
  Written { units: value_of_digits(whole + fraction, 10), places: fraction.size + shift }
}

pub fn ten_to_the(exponent: Size) -> Nat {
  claim result.value() == power(10, exponent)

  Nat.from_u64(10).pow(exponent)
}

// Splits "2.5e-4" into "2.5" and 4, and "3%" into "3" and 2. An exponent has one or two digits, so
// that a short text can't ask for an enormous number. Unless it's 0 it needs a minus sign, so that
// a slip such as "0.01e1" can't pass for a chance.
fn split_scale(text: Str) -> (Str, Size)? {
  if text.strip_suffix("%") is some(number) { return (number, 2) }

  at = text.find('e') else text.find('E') else return (text, 0)
  if text[at + 1..] is "0" | "00" | "+0" | "+00" { return (text[..at], 0) }

  exponent = try text[at + 1..].strip_prefix("-")
  if exponent.size > 2 { return none }
  (text[..at], try exponent.parse_digits(10))
}

// Reads a chance from 0 to 1, written as in "0.00025", "2.5e-4" or "0.025%".
pub fn Chance.parse(text: Str) -> Chance? {
  claim if result is some(chance) { chance.units.value() <= power(10, chance.places) }
  claim if result is some(chance) {
    chance.units.value() == meaning(text).units and chance.places == meaning(text).places
  }

  (number, shift) = try split_scale(text)
  (whole, after_point) = number.cut('.')
  fraction = after_point else ""
  digits = "{whole}{fraction}"
  units = try Nat.parse_decimal(digits, max_digits: digits.size)
  places = fraction.size + shift
  if units.compare(ten_to_the(places)) > 0 { return none }
  Chance { units, places }
}

// Returns the same chance as a count of 10^-places.
pub fn Chance.units_at(self, places: Size) -> Nat {
  require places >= @places
  claim @equals(result.value(), places) by { big.exponents_add(10, @places, places - @places) }

  @units.mul(ten_to_the(places - @places))
}

// Returns every digit, as in "0.00025".
pub fn Chance.exact_text(self) -> Text {
  claim meaning(result).versus(self) == 0

  digits = @units.decimal().pad_start(@places + 1, '0')
  point = digits.size - @places
  fraction = without_trailing_zeros(digits[point..])
  proof padding_keeps_value(@units.value(), @places + 1)
  proof trailing_zeros_can_go(digits, point, fraction)
  with_point(digits[..point], fraction)
}

// Returns `figures` significant figures, as in "2.50e-4". It rounds up, so that a design never
// looks better than it is.
pub fn Chance.rounded_text(self, figures: Size) -> Text {
  require figures >= 1

  // What's printed is never below the chance, and one less in its last figure would be.
  spec written = meaning(result)
  claim written.versus(self) >= 0
  claim Written { ..written, units: written.units - 1 }.versus(self) < 0
  claim if @units.is_zero() {
    written.units == 0
  } else {
    power(10, figures - 1) <= written.units < power(10, figures)
  }

  if @units.is_zero() { return "0" }

  digits = @units.decimal().pad_end(figures, '0')
  var kept = Nat.parse_decimal(digits[..figures]) else panic("those are digits")
  if digits[figures..].bytes.any(digit => digit != '0') { kept = kept.add(Nat.from_u64(1)) }

  rounded = kept.decimal()
  carry = rounded.size - figures  // This is 1 if 9.99 went up to 10.0.
  exponent = @units.decimal().size - 1 - @places + carry
  mantissa = with_point(rounded[..1], rounded[1..figures])
  proof {
    rounding_is_tight(self, figures, digits, kept.value())
    exponent_is_found(rounded[..figures], exponent)
  }

  if exponent == 0 { mantissa } else { "{mantissa}e{exponent}" }
}

// What a person takes the N in a text such as "1 in 33,300" to mean.
pub spec fn n_in(text: [u8]) -> Written? {
  number = try text.strip_prefix("1 in ")
  meaning(number.filter(byte => byte != ','))
}

// Says whether a text is "0" for no chance at all, and otherwise gives one divided by the chance,
// rounded down in its third figure.
pub spec fn Chance.reads_as_one_in(self, text: [u8]) -> Bool {
  if @units.value() == 0 { return text == "0" }

  n = n_in(text) else return false
  0 <= n.places <= 2
    and is_rounded_down(n.units * power(10, 2 - n.places), power(10, @places + 2), @units.value())
}

// Says whether `number` is dividend / divisor, with just its first three figures kept.
pub spec fn is_rounded_down(number: Int, dividend: Int, divisor: Int) -> Bool {
  if number < 100 { return false }

  step = power(10, decimal(number).size - 3)
  number % step == 0 and number * divisor <= dividend < (number + step) * divisor
}

// Returns a text such as "1 in 33,300" or "1 in 2.5", or else "0". A larger N is a smaller chance,
// so N is rounded down, and a design never looks better than it is.
pub fn Chance.one_in_text(self) -> Text {
  claim @reads_as_one_in(result)

  // The chance that's printed, 1 / N, is never below the true one.
  claim if n_in(result) is some(n) { n.units * @units.value() <= power(10, n.places + @places) }

  // N is at least 1, so two decimal places hold all of its figures.
  decimals = one_in_figures - 1
  division = ten_to_the(@places + decimals).div_rem(@units) else return "0"
  digits = division.quotient.decimal()
  rounded = digits[..one_in_figures].pad_end(digits.size, '0')
  point = rounded.size - decimals
  fraction = without_trailing_zeros(rounded[point..])
  proof {
    zeros_round_down(power(10, @places + 2), @units.value(), rounded)
    trailing_zeros_can_go(rounded, point, fraction)
    commas_can_go(rounded[..point], fraction)
  }

  "1 in {with_point(rounded[..point].with_commas(), fraction)}"
}

fn with_point(whole: Str, fraction: Str) -> Text {
  claim result == pointed(whole, fraction)

  if fraction.is_empty() { whole } else { "{whole}.{fraction}" }
}

fn without_trailing_zeros(digits: Str) -> Str {
  last = digits.bytes.find_last_where(digit => digit != '0') else return ""
  digits[..=last]
}
