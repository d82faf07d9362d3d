import ../reader { parse, problem_with }
import ./mistakes { Mistake }

const six_sensors = """
  limit 0.1
  sensor a cost=1 stuck=0 trip=0
  sensor b cost=1 stuck=0 trip=0
  sensor c cost=1 stuck=0 trip=0
  sensor Höhe cost=1 stuck=0 trip=0
  sensor any cost=1 stuck=0 trip=0
  sensor ab cost=1 stuck=0 trip=0
  shared magnet sensors=a,b stuck=0 trip=0
  """

const six_names: List<Text> = ["a", "b", "c", "Höhe", "any", "ab"]

fn installed(formula: Str) -> Design {
  parse("{six_sensors}\ninstalled {formula}").installed else panic("the line was dropped")
}

fn problem_with_formula(formula: Str) -> Problem? {
  problem_with("installed {formula}", after: six_sensors)
}

test "spaces around a formula's brackets and commas are optional" {
  formula = each("any(a,all(b,c))", " any ( a , all\t(\u{a0}b , c ) ) # since the refit")
  expect installed(formula).describe(six_names) == "any(a, all(b, c))"
}

test "a formula's names match as elsewhere, and a sensor can be named like a vote" {
  expect installed("all(HO\u{308}HE, A)").describe(six_names) == "all(Höhe, a)"
  expect installed("any").sensors == 0b010000
  expect installed("any(any, a)").sensors == 0b010001
}

test "every design reads back from its formula" {
  set_time_limit(120s)
  sensors = parse(six_sensors).sensors
  for design in designs.enumerate(6) {
    expect parse_formula(design.describe(six_names), sensors) == design
  }
}

test "a mistake in a formula is refused" {
  expect problem_with_formula(each("", "# any(a, b)")) == :no_formula
  expect problem_with_formula("either(a, b)") == :unknown_vote("either")
  expect problem_with_formula("ANY(a, b)") == :unknown_vote("ANY")
  expect problem_with_formula("any(a (b, c))") == :unknown_vote("a")
  expect problem_with_formula("any(a, all(b))") == :too_few_inputs(:all_of)
  expect problem_with_formula("any()") == :expected_formula(")")
  expect problem_with_formula("any(a, b,)") == :expected_formula(")")
  expect problem_with_formula("any(a,, b)") == :expected_formula(", b)")
  expect problem_with_formula("(a)") == :expected_formula("(a)")
  expect problem_with_formula("any(a, b) c") == :leftover_text("c")
  expect problem_with_formula("any(a, b)#c") == :leftover_text("#c")
  expect problem_with_formula("a, b") == :leftover_text(", b")

  // This isn't the sensor ab.
  expect problem_with_formula("any(a b, c)") == :expected_comma("b, c)")
  expect problem_with_formula("any(a, d)") == :unknown_sensor("d")
  expect problem_with_formula("any(c, magnet)") == :unknown_sensor("magnet")
  expect problem_with_formula("all") == :unknown_sensor("all")
  expect problem_with_formula("any(all(a, b), all(A, c))") == :repeated_sensor("A")
}

test "a formula's brackets have to balance" {
  formula = each("any(", "any(a", "any(a,", "any(a, all(b, c)", "any(a, b))", "a)", "any(a, #b)")
  expect problem_with_formula(formula) == :unbalanced_brackets
}

test "a formula that's nested very deeply is refused for its own mistake" {
  opened = "any(".repeat(200_000)
  expect problem_with_formula(opened) == :unbalanced_brackets
  expect problem_with_formula("{opened}a{", a)".repeat(200_000)}") == :repeated_sensor("a")
}

test "there is at most one installed line, after the sensors that it names" {
  expect parse(six_sensors).installed is none
  expect parse("{six_sensors}\ninstalled a\ninstalled a") fails Mistake {
    line: 10,
    problem: :repeated_installed,
  }

  expect parse("installed a\n{six_sensors}") fails Mistake {
    line: 1,
    problem: :unknown_sensor("a"),
  }
}

// A formula is a sensor, or a vote on two or more formulas, and it names no sensor twice. This
// checks that without the parser, by shrinking each innermost vote to a single sensor.
fn is_formula(tokens: [Str]) -> Bool {
  shapes = tokens.map(token => if token is "a" | "b" | "c" { "x" } else { token })
  var shape = shapes.join("")
  for _ in tokens {
    shape = shape.replace("x,x,x", "x,x").replace("all(x,x)", "x")
  }

  shape == "x" and ["a", "b", "c"].all(name => tokens.count(token => token == name) <= 1)
}

test "a formula with up to two slips is accepted just if it's still a formula" {
  good: List<Str> = ["all", "(", "a", ",", "all", "(", "b", ",", "c", ")", ")"]
  sensors = parse(six_sensors).sensors
  for tokens in with_one_slip(good).flat_map(slipped => with_one_slip(slipped)) {
    var is_accepted = true
    _ = parse_formula(tokens.join(" "), sensors) catch _ { is_accepted = false }
    expect (tokens, is_accepted) == (tokens, is_formula(tokens))
  }
}

// Returns each way to leave out a token, or to put in another.
fn with_one_slip(tokens: [Str]) -> List<List<Str>> {
  var slipped = List<List<Str>>()
  for at in 0..=tokens.size {
    if at < tokens.size { slipped.push(tokens[..at] + tokens[at + 1..]) }
    for extra in ["all", "(", ")", ",", "a"] { slipped.push(tokens[..at] + [extra] + tokens[at..]) }
  }

  slipped
}
