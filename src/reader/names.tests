import server/scenarios { CommandResult, run_command }
import ../fixtures { Opening }
import ../main { with_tool }
import ../reader { one_sensor, problem_with }

fn every_char() -> List<Char> {
  List.filled_by(0x110000, code => Char.of(u32(code))).filter_map(char => char)
}

// ---- What a name is made of ----

test "a name can be in any script" {
  expect problem_with("sensor {each("दरवाज़ा", "门-2", "top_left")} cost=1 stuck=0 trip=0") is none
}

test "a sensor can't be listed twice by way of a character that doesn't show" {
  expect problem_with("sensor a\u{fe0f} cost=1 stuck=0 trip=0") == :invisible_in_name('\u{fe0f}')
}

test "no name can hold any of the characters that Unicode calls invisible" {
  invisible = every_char().filter(unicode.is_default_ignorable)
  expect invisible.size > 4_000

  for char in invisible {
    for name in ["{char}", "{char}b", "b{char}c", "b{char}"] {
      expect problem_with("sensor {name} cost=1 stuck=0 trip=0") is not none
      expect problem_with("shared {name} sensors=a stuck=0 trip=0") is not none
    }
  }
}

test "no name begins with an accent of any script, though one can follow" {
  accents = every_char()
    .filter(char => unicode.category(char).label is "Mn" | "Mc")
    .filter(char => not unicode.is_default_ignorable(char))
  expect accents.size > 2_000

  for accent in accents {
    for name in ["{accent}", "{accent}b", "{accent}{accent}"] {
      expect problem_with("sensor {name} cost=1 stuck=0 trip=0") is not none
      expect problem_with("shared {name} sensors=a stuck=0 trip=0") is not none

      // The capital of one accent, U+0345, is a letter, which could name a sensor.
      sensor = "{one_sensor}\nsensor \u{399}{name[accent.utf8_size()..]} cost=1 stuck=0 trip=0"
      expect problem_with("shared s sensors={name} stuck=0 trip=0", after: sensor) is not none
      expect problem_with("installed {name}", after: sensor) is not none
    }

    for name in ["b{accent}", "b{accent}{accent}c", "2{accent}"] {
      expect problem_with("sensor {name} cost=1 stuck=0 trip=0") is none
      expect problem_with("shared {name} sensors=a stuck=0 trip=0") is none
    }
  }
}

// ---- When two names are the same ----

// Checks that two names are one, or else two, in each place where a list matches names.
fn expect_match(first: Str, second: Str, is_same: Bool) {
  sensor = "{one_sensor}\nsensor {first} cost=1 stuck=0 trip=0"
  shared = "{one_sensor}\nshared {first} sensors=a stuck=0 trip=0"
  taken: Problem? = if is_same { Problem.repeated_name(second) } else { none }
  unknown: Problem? = if is_same { none } else { Problem.unknown_sensor(second) }
  for earlier in [sensor, shared] {
    for later in ["sensor {second} cost=1", "shared {second} sensors=a"] {
      expect (first, problem_with("{later} stuck=0 trip=0", after: earlier)) == (first, taken)
    }
  }

  for later in ["shared s sensors={second} stuck=0 trip=0", "installed {second}"] {
    expect (first, problem_with(later, after: sensor)) == (first, unknown)
  }
}

test "a name is the same in capitals as in small letters, for every letter that has both" {
  cased = every_char().filter(char => unicode.is_upper(char) or unicode.is_lower(char))
  expect cased.size > 4_000

  for char in cased.filter(is_name_char) {
    name = "x{char}"
    for recased in [unicode.upper(name), unicode.lower(name), "X{unicode.title_char(char)}"] {
      expect_match(name, recased, true)
    }
  }
}

// The ways to type each of several different letters. An accent below and the dot above can be
// typed in either order, but a dot that's on top of another accent isn't the dot of the i.
const letters: List<List<Text>> = [
  ["i", "I", "ı", "İ", "I\u{307}", "i\u{307}", "ı\u{307}", "İ\u{307}"],
  ["í", "Í", "ı\u{301}", "İ\u{301}", "I\u{307}\u{301}"],
  ["ị", "Ị", "ı\u{323}", "İ\u{323}", "I\u{307}\u{323}", "I\u{323}\u{307}"],
  ["į", "Į", "İ\u{328}", "į\u{307}"],
  ["í\u{307}", "Í\u{307}"],
  ["ï", "Ï"],
  ["z", "Z"],
  ["ż", "Ż", "Z\u{307}"],
]

test "two names are one just if their letters are, however each i is typed" {
  (before, after) = each(("x", ""), ("", "x"), ("İ", "ı"))
  for letter, spellings in letters {
    for other_letter, other_spellings in letters {
      for first in spellings {
        for second in other_spellings {
          expect_match("{before}{first}{after}", "{before}{second}{after}", letter == other_letter)
        }
      }
    }
  }
}

test "a Turkish name is found in either case, and spelt as on its own line" with scenarios {
  list = """
    limit 0.005
    sensor kapı cost=25 stuck=0.01 trip=0.002
    sensor İPEK cost=40 stuck=0.02 trip=0.001
    shared mıknatıs sensors=KAPI,ipek stuck=0.001 trip=0
    installed KAPI
    """
  opening = Opening { designs: 4, sensors: 2, shared: 1, unbeaten: 4, limit: "0.005" }
  with_tool(() => {
    expect run_command("-", input: list) == CommandResult {
      exit_code: 4,
      stdout: """
        {opening.lines()}

        Recommended:
          miss        needless trip   cost  design
          1.19980e-3  2.99501e-3     65.00  any(kapı, İPEK)  [fewest needless trips and lowest cost]

        Installed today:
          miss        needless trip   cost  design
          1.09900e-2  1.99800e-3     25.00  kapı  [above the limit, not recommended; defeated by kapı, mıknatıs]

        Steps within the limit:
          miss        needless trip  extra  design
          1.19980e-3  2.99501e-3     40.00  any(kapı, İPEK)  [add İPEK; defeated by mıknatıs]

        Best tradeoffs within the limit:
          miss        needless trip   cost  design
          1.19980e-3  2.99501e-3     65.00  any(kapı, İPEK)

        Best tradeoffs above the limit, not recommended:
          miss        needless trip   cost  design
          1.09900e-2  1.99800e-3     25.00  kapı
          2.09800e-2  9.99000e-4     40.00  İPEK
          3.07702e-2  1.99800e-6     65.00  all(kapı, İPEK)

        """,
    }
  })
}

test "accents tell names apart, even where capitals usually drop them" with scenarios {
  list = """
    limit 0.015
    sensor πόρτα cost=25 stuck=0.01 trip=0.002
    sensor ΠΟΡΤΑ cost=40 stuck=0.02 trip=0.001
    installed ΠΌΡΤΑ
    """
  opening = Opening { designs: 4, sensors: 2, unbeaten: 4, limit: "0.015" }
  with_tool(() => {
    expect run_command("-", input: list) == CommandResult {
      stdout: """
        {opening.lines()}

        Recommended:
          miss        needless trip   cost  design
          1.00000e-2  2.00000e-3     25.00  πόρτα  [fewest needless trips and lowest cost]

        Installed today:
          miss        needless trip   cost  design
          1.00000e-2  2.00000e-3     25.00  πόρτα  [within the limit; defeated by πόρτα]

        Steps within the limit:
          miss        needless trip  extra  design
          1.00000e-2  2.00000e-3      0.00  πόρτα  [keep as installed; defeated by πόρτα]

        Best tradeoffs within the limit:
          miss        needless trip   cost  design
          2.00000e-4  2.99800e-3     65.00  any(πόρτα, ΠΟΡΤΑ)
          1.00000e-2  2.00000e-3     25.00  πόρτα

        Best tradeoffs above the limit, not recommended:
          miss        needless trip   cost  design
          2.00000e-2  1.00000e-3     40.00  ΠΟΡΤΑ
          2.98000e-2  2.00000e-6     65.00  all(πόρτα, ΠΟΡΤΑ)

        """,
    }
  })
}
