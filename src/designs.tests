// There are at most six sensors, so these tests look at every design that there can be.

const letters: List<Text> = ["a", "b", "c", "d", "e", "f"]

fn formulas(count: SensorCount) -> List<Text> {
  enumerate(count).map(design => design.describe(letters))
}

test "the designs for up to three sensors" {
  expect formulas(0).is_empty()
  expect formulas(1) == ["a"]
  expect formulas(2) == ["a", "b", "any(a, b)", "all(a, b)"]
  expect Set.of(enumerate(3).filter(d => d.sensors == 0b111).map(d => d.describe(letters)))
    == Set.of<Text>([
      "any(a, b, c)",
      "all(a, b, c)",
      "majority(a, b, c)",
      "any(a, all(b, c))",
      "any(all(a, b), c)",
      "any(all(a, c), b)",
      "all(a, any(b, c))",
      "all(any(a, b), c)",
      "all(any(a, c), b)",
    ])
}

// Works out what a formula does from its printed text, as an engineer would.
fn obey(formula: Str, saying_open: Int) -> Bool {
  var votes = List<(Str, List<Bool>)>(), answers = List<Bool>()
  spaced = formula.replace("(", "( ").replace(")", " )").replace(",", "")
  for word in spaced.words() {
    if word.ends_with("(") {
      votes.push((word, replace(edit answers, [])))
    } else if word == ")" {
      (vote, outer) = votes.pop() else panic("the brackets match")
      yes = answers.count(answer => answer)
      no = answers.size - yes
      answers = outer + [
        match vote {
          "any(" => yes > 0
          "all(" => no == 0
          "majority(" => yes > no
          else => panic("there are three votes")
        },
      ]
    } else {
      answers.push(((saying_open >> (word[0] - 'a')) & 1) == 1)
    }
  }

  answers[0]
}

test "every design does what its formula says" {
  set_time_limit(120s)
  for design in enumerate(6) {
    formula = design.describe(letters)
    for open in 0..64 { expect design.shuts_off(open) == obey(formula, open) }
  }
}

test "a design names each of its sensors once, and no others" {
  for design in enumerate(6) {
    formula = design.describe(["0", "1", "2", "3", "4", "5"])
    for sensor in 0..6 {
      expect formula.count("{sensor}") == ((design.sensors >> sensor) & 1)
    }
  }
}

// The last two tests only look at enumerate(6), and this carries them over to smaller rooms.
test "fewer sensors give just those of the designs for six that use no others" {
  count = each(0..6)
  expect enumerate(count) == enumerate(6).filter(design => design.sensors < (1 << count))
}

test "no two designs are logically identical" {
  designs = enumerate(each(1..=6))
  behaviors = designs.map(design => List.filled_by(64, open => design.shuts_off(open)))
  expect Set.of(behaviors).size == designs.size
}

fn choose(n: Int, k: Int) -> Int {
  if k == 0 { 1 } else { choose(n - 1, k - 1) * n / k }
}

// Counts the ways to split n sensors into `groups` groups, where a group of k can be wired in
// ways[k] ways.
fn splits(n: Int, groups: Int, ways: [Int]) -> Int {
  if groups == 1 { return ways[n] }

  var total = 0
  for k in 1..n {
    total += choose(n - 1, k - 1) * ways[k] * splits(n - k, groups - 1, ways)
  }

  total
}

// Counts designs without building any. A design has one form in which no any feeds an any, no all
// feeds an all, and a majority has three inputs or more.
fn count_by_formula(count: Int) -> Int {
  var exactly: List<Int> = [0, 1], not_any: List<Int> = [0, 1]
  for n in 2..=count {
    var anys = 0, majorities = 0
    for groups in 2..=n { anys += splits(n, groups, not_any) }
    for groups in 3..=n { majorities += splits(n, groups, exactly) }
    exactly.push(2 * anys + majorities)  // There are as many alls as anys.
    not_any.push(anys + majorities)
  }

  var total = 0
  for n in 1..=count { total += choose(count, n) * exactly[n] }
  total
}

test "no design is missing" {
  count = each(1..=6)
  expect enumerate(count).size == count_by_formula(count)
}

// Returns every formula on the first `count` sensors, even those that only respell another. Each
// vote's inputs are in one order, since a vote only counts them.
fn every_formula(count: SensorCount) -> List<Design> {
  var known: List<List<Design>> = [[]]
  for sensors in 1..(1 << count) {
    var found = List.filled_by(count, sensor => single(sensor)).filter(d => d.sensors == sensors)
    for inputs in partitions(sensors, known) {
      for vote in Vote.all { found.push(combine(vote, inputs)) }
    }

    known.push(found)
  }

  known.flat_map(designs => designs)
}

test "any formula that could be installed is identical to a design on the same sensors" {
  set_time_limit(120s)
  sensors_by_table = Map.of(enumerate(6), design => (design.truth_table, design.sensors))
  for written in every_formula(6) {
    expect sensors_by_table.get(written.truth_table) == written.sensors
  }
}
