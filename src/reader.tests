import big { Nat }
import server/scenarios { CommandResult, run_command }
import ./fixtures { Opening, fault }
import ./main { with_tool }

const example = """
  # The east door
  limit 1e-4

  sensor reed cost=25 stuck=0.01 trip=0.002
  sensor latch\ttrip=1% stuck=2e-3 cost=19.99  # Fields come in any order.
  sensor Höhe cost=0 stuck=0 trip=0
  shared magnet sensors=höhe,REED stuck=0.001 trip=0
  installed any(reed, all(latch, Höhe))
  """

test "a list is read" {
  room = parse(each(example, "\u{feff}{example.replace("\n", "\r\n")}"))
  expect room.limit.exact_text() == "0.0001"
  expect room.sensors.map(sensor => "{sensor.name} {sensor.cost}")
    == ["reed 25.00", "latch 19.99", "Höhe 0.00"]
  expect room.faults == [
    fault(0b001, "0.01", "0.002", name: "reed"),
    fault(0b010, "2e-3", "1%", name: "latch"),
    fault(0b100, "0", "0", name: "Höhe"),
    fault(0b101, "0.001", "0", name: "magnet"),
  ]
}

test "a list can have a byte-order mark, CR LF, tabs and its limit last" with scenarios {
  list = [
    "\u{feff}# East door",
    "",
    "sensor reed\ttrip=0.2%\tstuck=.01\tcost=+25.5",
    "  sensor hall stuck=5E-3 cost=2e3 trip=0.004 # part #2",
    "shared magnet trip=0 stuck=0.05% sensors=hall,reed",
    "limit 0.1%",
  ].join("\r\n")
  opening = Opening { designs: 4, sensors: 2, shared: 1, unbeaten: 4, limit: "0.001", odds: :exact }
  with_tool(() => {
    expect run_command("- --exact", input: list) == CommandResult {
      stdout: """
        {opening.lines()}

        Recommended:
          miss         needless trip      cost  design
          0.000549975  0.005989004    2,025.50  any(reed, hall)  [fewest needless trips and lowest cost]

        Best tradeoffs within the limit:
          miss         needless trip      cost  design
          0.000549975  0.005989004    2,025.50  any(reed, hall)

        Best tradeoffs above the limit, not recommended:
          miss         needless trip      cost  design
          0.0054975    0.003998       2,000.00  hall
          0.010495     0.001999          25.50  reed
          0.015442525  0.000007996    2,025.50  all(reed, hall)

        """,
    }
  })
}

test "a spreadsheet's 0 and 1 are chances" with scenarios {
  list = """
    limit 1e0
    sensor reed cost=2.50E+01 stuck=1.00E-02 trip=0.00E+00
    sensor cafe\u{301} cost=0 stuck=1.00E+00 trip=0e0
    shared spare sensors=reed stuck=0.00E+00 trip=0e+0
    """
  opening = Opening { designs: 4, sensors: 2, shared: 1, unbeaten: 2, limit: "1", odds: :exact }
  with_tool(() => {
    expect run_command("- --exact", input: list) == CommandResult {
      stdout: """
        {opening.lines()}

        Recommended:
          miss  needless trip   cost  design
          0.01  0              25.00  reed  [fewest needless trips]
          1     0               0.00  cafe\u{301}  [lowest cost, but a dearer design beats it]

        Best tradeoffs within the limit:
          miss  needless trip   cost  design
          0.01  0              25.00  reed  [and 1 with the same odds]

        """,
    }
  })
}

pub const one_sensor = "limit 0.1\nsensor a cost=1 stuck=0 trip=0"

// Returns what's wrong with `line` when it follows the good lines in `after`.
pub fn problem_with(line: Str, after: Str = one_sensor) -> Problem? {
  _ = parse("{after}\n{line}") catch mistake {
    expect mistake.line == after.lines().size + 1
    return mistake.problem
  }

  none
}

test "a mistake in a sensor is refused" {
  expect problem_with("sensor b cost=1 stuck=0.5 trip=0.5") is none
  expect problem_with("sensor b cost=1 stuck=0.5 trip=0.51") == :chances_above_one
  expect problem_with("sensor b cost=1 stuck=5 trip=0") == :bad_chance("5")
  expect problem_with("sensor b cost=1 stuck=0 trip=") == :bad_chance("")
  expect problem_with("sensor b cost=1 stuck=0") == :missing_field("trip")
  expect problem_with("sensor b stuck=0 trip=0") == :missing_field("cost")
  expect problem_with("sensor b cost=1 stuck=0 stuck=1 trip=0") == :repeated_field("stuck")
  expect problem_with("sensor b cost=1 stick=0 trip=0") == :unknown_field("stick=0")
  expect problem_with("sensor b cost=1 stuck=0.5 % trip=0") == :unknown_field("%")
  expect problem_with("sensor A cost=1 stuck=0 trip=0") == :repeated_name("A")
  expect problem_with("sensor b,c cost=1 stuck=0 trip=0") == :bad_name("b,c")
  expect problem_with("sensor cost=1 stuck=0 trip=0") == :bad_name("cost=1")
  expect problem_with("sensor") == :bad_name("")
  expect problem_with("senser b cost=1 stuck=0 trip=0") == :unknown_line("senser")
}

test "a bad cost is refused" {
  cost = each("-1", "1.005", "$5", "1,000", "", "99999999999999999999")
  expect problem_with("sensor b cost={cost} stuck=0 trip=0") == :bad_cost(cost)
}

test "a cost with three decimals is refused, even if the last is 0" {
  cost = each("1.200", "60.000")  // Many people write 1,200 and 60,000 that way.
  expect problem_with("sensor b cost={cost} stuck=0 trip=0") == :bad_cost(cost)
}

test "costs that can't be added up are refused" {
  expect problem_with("sensor b cost=92233720368547757.07 stuck=0 trip=0") is none
  expect problem_with("sensor b cost=92233720368547757.08 stuck=0 trip=0") == :costs_too_large
}

test "a mistake in a shared fault is refused" {
  expect problem_with("shared s sensors=a,b stuck=0 trip=0") == :unknown_sensor("b")
  expect problem_with("shared s sensors=a,a stuck=0 trip=0") == :repeated_sensor("a")
  expect problem_with("shared s sensors= stuck=0 trip=0") == :unknown_sensor("")
  expect problem_with("shared s stuck=0 trip=0") == :missing_field("sensors")
  expect problem_with("shared s sensors=a trip=0") == :missing_field("stuck")
  expect problem_with("shared s sensors=a stuck=1 trip=1e-99") == :chances_above_one
  expect problem_with("shared a sensors=a stuck=0 trip=0") == :repeated_name("a")
}

test "there is exactly one limit" {
  expect problem_with("limit 0.1") == :repeated_limit
  expect problem_with(each("limit", "limit 1 %")) == :bad_limit
  expect parse("limit 2") fails Mistake { line: 1, problem: :bad_chance("2") }
  expect parse("sensor a cost=1 stuck=0 trip=0") fails Mistake { line: none, problem: :no_limit }
}

fn with_sensors(count: Int) -> Text {
  "limit 0\n" + List.filled_by(count, at => "sensor s{at} cost=1 stuck=0 trip=0\n").join("")
}

test "there are one to six sensors" {
  expect parse(with_sensors(0)) fails Mistake { line: none, problem: :no_sensors }
  expect parse(with_sensors(6)).sensors.size == 6
  expect parse(with_sensors(7)) fails Mistake { line: 8, problem: :too_many_sensors }
}

test "no shared fault is dropped, however many there are" {
  chances = List.filled_by(2_000, at => "{at}e-9")
  lines = chances.map(stuck => "shared f{stuck} sensors=s0 stuck={stuck} trip=0\n")
  room = parse(with_sensors(1) + lines.join(""))
  expect room.faults[1..] == chances.map(stuck => fault(0b1, stuck, "0", name: "f{stuck}"))
}

test "a damaged list doesn't cause a panic" (position: u16, new_byte: u8?) {
  var bytes = copy example.bytes
  at = Int(position) % bytes.size
  if new_byte is some(byte) { bytes[at] = byte } else { bytes.truncate(at) }
  _ = parse(bytes.utf8_lossy()) catch _ { return }
}

type PerMille = Int where 0 <= it <= 1000
type SomeSensors = Int where 1 <= it < 64
type Spelling = plain | exponent | percent
type Rates { stuck: PerMille, trip: PerMille, spelling: Spelling } where stuck + trip <= 1000
type Listed { cents: u32, rates: Rates }
type Shared { sensors: SomeSensors, rates: Rates }

// A room to write out. The limit can go on any line.
type Plan { sensors: List<Listed>, shared: List<Shared>, limit: PerMille, limit_line: u8 }
  where 1 <= sensors.size <= 6 and shared.size <= 4

fn spell(per_mille: PerMille, spelling: Spelling) -> Text {
  match spelling {
    :plain => "{per_mille / 1000}.{(per_mille % 1000).zero_pad(3)}"
    :exponent => "{per_mille}e-3"
    :percent => "{per_mille / 10}.{per_mille % 10}%"
  }
}

fn Rates.fields(self) -> List<Text> {
  ["trip={spell(@trip, @spelling)}", "stuck={spell(@stuck, @spelling)}"]
}

// Returns the drawn set's sensors that this room has, or the first sensor if it has none of them.
fn Plan.affected(self, shared: Shared) -> SensorSet {
  max(shared.sensors % (1 << @sensors.size), 1)
}

// Returns the words of each line.
fn Plan.lines(self) -> List<List<Text>> {
  var lines = List<List<Text>>()
  for at, sensor in @sensors {
    start: List<Text> = ["sensor", "s{at}", "cost={Cost.units(sensor.cents)}"]
    lines.push(start + sensor.rates.fields())
  }

  for at, shared in @shared {
    var names = List<Text>()
    for sensor in reverse 0..6 {
      if (@affected(shared) >> sensor) % 2 == 1 { names.push("S{sensor}") }
    }

    start: List<Text> = ["shared", "f{at}", "sensors={names.join(",")}"]
    lines.push(start + shared.rates.fields())
  }

  lines.insert(Int(@limit_line) % (lines.size + 1), ["limit", spell(@limit, :plain)])
  lines
}

fn written(lines: [List<Text>]) -> Text {
  lines.map(words => "{words.join(" ")} # limit 1\n").join("")
}

fn Rates.fault_on(self, name: Str, sensors: SensorSet) -> Fault {
  stuck = Chance { units: Nat.from_u64(u64(@stuck)), places: 3 }
  trip = Chance { units: Nat.from_u64(u64(@trip)), places: 3 }
  Fault.of(name, sensors, stuck, trip) else panic("those add up to at most 1")
}

test "any room reads back, with each fault on its own sensors" (plan: Plan) {
  room = parse(written(plan.lines()))
  expect room.limit == Chance { units: Nat.from_u64(u64(plan.limit)), places: 3 }
  expect room.sensors.size == plan.sensors.size

  var faults = List<Fault>()
  for at, sensor in plan.sensors {
    expect room.sensors[at] == Sensor { name: "s{at}", cost: Cost.units(sensor.cents) }
    faults.push(sensor.rates.fault_on("s{at}", 1 << at))
  }

  for at, shared in plan.shared {
    faults.push(shared.rates.fault_on("f{at}", plan.affected(shared)))
  }

  expect room.faults == faults
}

fn expect_refused(lines: [List<Text>], at: Int) {
  _ = parse(written(lines)) catch mistake {
    expect mistake.line == at + 1
    return
  }

  panic("this was accepted: {lines[at].join(" ")}")
}

type Slip = left_out | repeated | stray_sign

test "a slip in any word of any room is refused, at its line" (plan: Plan, line: u8, slip: Slip) {
  at = Int(line) % plan.lines().size
  for position, word in plan.lines()[at] {
    var lines = plan.lines()
    match slip {
      :left_out => _ = lines[at].remove(position)
      :repeated => lines[at].insert(position, word)
      :stray_sign => lines[at][position].add("?")
    }

    expect_refused(lines, at)
  }
}

// All of ASCII's punctuation, but for the five signs that can be part of a name or a number.
const stray_signs = "!\"#$&'()*,/:;<=>?@[\\]^`\{|}~"

test "a stray sign inside or after any word of any room is refused, at its line" (
  plan: Plan,
  line: u8,
  word: u8,
) {
  good = plan.lines()
  at = Int(line) % good.size
  position = Int(word) % good[at].size
  for sign in stray_signs.chars {
    for offset in 1..=good[at][position].size {
      var lines = copy good
      lines[at][position].insert(offset, "{sign}")
      expect_refused(lines, at)
    }
  }
}
