import ./fixtures { known }

test "a chance is a decimal, with an exponent or a percent sign if you like" {
  text = each("0.00025", ".00025", "0.000250", "2.5e-4", "25E-05", "0.025%")
  expect known(text).exact_text() == "0.00025"
}

test "0 and 1 are chances" {
  expect known(each("0", "0.000", "0%", "0e-9")).exact_text() == "0"
  expect known(each("1", "1.00", "100%", "10e-1")).exact_text() == "1"
}

test "anything else is refused" {
  for text in ["", ".", "%", "e-3", "1e", "1e-", "1e3", "1e--3", "1e-100", "1e-3%", "1/2", "nan"] {
    expect Chance.parse(text) is none
  }

  for text in ["-0.1", "+0.1", "0.-1", "0,1", "0.1.1", "0.0_1", " 0.1", "½", "2", "100.1%"] {
    expect Chance.parse(text) is none
  }

  expect Chance.parse("1.000000000000000000000000000001") is none
}

test "an exponent is read just if it has one or two digits, and is 0 or has a minus sign" {
  (letter, sign) = (each("e", "E"), each("", "+", "-", "+-", "-+", "++", "--"))
  for exponent in 0..=100 {
    for width in 1..=3 {
      digits = exponent.zero_pad(width)
      is_good = digits.size <= 2 and (sign == "-" or (exponent == 0 and (sign is "" | "+")))

      // This is small enough to be a chance whichever way its point moves.
      text = "0.{"0".repeat(100)}7{letter}{sign}{digits}"
      expected: Text? = if is_good { "0.{"0".repeat(100 + exponent)}7" } else { none }
      expect (text, Chance.parse(text).map(chance => chance.exact_text())) == (text, expected)
      expect Chance.parse("{text}%") is none
      expect Chance.parse("0%{letter}{sign}{digits}") is none
    }
  }

  expect Chance.parse("0{letter}{sign}") is none
}

test "every number in a spreadsheet's scientific format is read, if it's from 0 to 1" {
  for exponent in -99..=2 {
    for hundredths in [0, 100, 101, 250, 999] {
      mantissa = "{hundredths / 100}.{(hundredths % 100).zero_pad(2)}"
      text = "{mantissa}E{if exponent < 0 { "-" } else { "+" }}{exponent.abs().zero_pad(2)}"
      expected: Chance? = if exponent < 0 or (exponent == 0 and hundredths <= 100) {
        Chance { units: Nat.from_u64(u64(hundredths)), places: 2 - exponent }
      } else {
        none
      }

      expect (text, Chance.parse(text)) == (text, expected)
    }
  }
}

test "no digit is lost, however many there are" {
  text = "0.{"123456789".repeat(1_000)}"
  expect known(text).exact_text() == text
}

test "rounding goes up" {
  expect known("0").rounded_text(3) == "0"
  expect known("1").rounded_text(3) == "1.00"
  expect known("0.5").rounded_text(3) == "5.00e-1"
  expect known("0.0012300").rounded_text(3) == "1.23e-3"
  expect known("0.00123000000000000000000001").rounded_text(3) == "1.24e-3"
  expect known("0.0009991").rounded_text(3) == "1.00e-3"
  expect known("0.9991").rounded_text(3) == "1.00"
  expect known("0.011").rounded_text(1) == "2e-2"
}

type Billionths = Int where 0 <= it <= 1_000_000_000
type Figures = Int where 1 <= it <= 9

test "a rounded chance is the least one of its length that isn't too low" (
  units: Billionths,
  figures: Figures,
) {
  text = Chance { units: Nat.from_u64(u64(units)), places: 9 }.rounded_text(figures)
  step = 10.pow(max("{units}".size - figures, 0))
  expect known(text).units_at(20) == known("{units.round_up(step)}e-9").units_at(20)
}

test "1 in N has three figures, with commas and no zeros after its point" {
  expect known("0.003").one_in_text() == "1 in 333"
  expect known("0.03").one_in_text() == "1 in 33.3"
  expect known("0.00003").one_in_text() == "1 in 33,300"
  expect known("0.4").one_in_text() == "1 in 2.5"
  expect known("0.1").one_in_text() == "1 in 10"
  expect known("0.99").one_in_text() == "1 in 1.01"
  expect known(each("1", "100%")).one_in_text() == "1 in 1"
  expect known(each("0", "0.000")).one_in_text() == "0"
}

test "N is rounded down, however near it is to the next figure" {
  expect known("0.006").one_in_text() == "1 in 166"
  expect known("0.32").one_in_text() == "1 in 3.12"
  expect known("0.9901").one_in_text() == "1 in 1"
  expect known("0.001").one_in_text() == "1 in 1,000"
  expect known("0.001{"0".repeat(100)}1").one_in_text() == "1 in 999"
  expect known("0.000{"9".repeat(100)}").one_in_text() == "1 in 1,000"
}

test "N is written out in full, however large" {
  expect known("0.{"000".repeat(2_000)}006").one_in_text() == "1 in 166{",000".repeat(2_000)}"
}

test "N is the largest number of three figures that doesn't look safer" (units: Billionths) {
  if units == 0 { return }

  var hundredths = 100, step = 1
  while (hundredths + step) * units <= 100_000_000_000 {
    hundredths += step
    if hundredths == 1_000 * step { step *= 10 }
  }

  number = "{(hundredths / 100).with_commas()}.{(hundredths % 100).zero_pad(2)}"
  expect known("{units}e-9").one_in_text() == "1 in {number.without_trailing_zeros()}"
}

test "no text makes the reader panic" (text: Text) { _ = Chance.parse(text) }
