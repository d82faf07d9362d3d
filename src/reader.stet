// Reads the safety officer's list of sensors, shared faults and the limit for missed openings.
//
//     limit 1e-4
//     sensor reed   cost=25 stuck=0.01 trip=0.002
//     sensor hall   cost=40 stuck=0.5% trip=0.3%
//     shared magnet sensors=reed,hall stuck=0.001 trip=0  # A comment.
//     installed any(reed, hall)

import decimal
import unicode
import ./chance { Chance }
import ./designs { Design, SensorSet, max_sensors }
import ./odds { Fault }
import ./reader/formulas { parse_formula }
import ./reader/lines { Fields, cut_comment, words_before_comment }
import ./reader/mistakes { Mistake, Problem }
import ./reader/names { TakenNames, mention_sensor }
import ./room { Cost, Room, Sensor, Sensors }

// What has been read so far.
type Draft {
  sensors: Sensors = [],
  faults: List<Fault> = [],
  limit: Chance? = none,
  installed: Design? = none,
  taken_names: TakenNames = TakenNames(),
}

spec fn is_shared_line(line: Str) -> Bool {
  unicode.words(cut_comment(unicode.trim(line)).0).first() == "shared"
}

pub fn parse(text: Str) -> Room {
  // Each `shared` line is counted once, whatever its chances, and no other line is.
  spec lines = text.trim_prefix("\u{feff}").lines()
  claim if succeeds { result.shared_fault_count() == lines.count(is_shared_line) }

  var draft = Draft {}
  for index, line in text.trim_prefix("\u{feff}").lines() {
    invariant draft.faults.size - draft.sensors.size == lines[..index].count(is_shared_line)

    draft.add_line(words_before_comment(line)) catch problem {
      fail Mistake { line: index + 1, problem }
    }
  }

  if draft.sensors.is_empty() { fail Mistake { line: none, problem: :no_sensors } }
  limit = draft.limit else fail Mistake { line: none, problem: :no_limit }
  Room { sensors: draft.sensors, faults: draft.faults, limit, installed: draft.installed }
}

fn Draft.add_line(edit self, words: [Str]) {
  match words.first() else return {
    "limit" => @set_limit(words[1..])
    "sensor" => @add_sensor(words[1..])
    "shared" => @add_shared_fault(words[1..])
    "installed" => @set_installed(words[1..])
    else => fail Problem.unknown_line(words[0])
  }
}

fn Draft.set_limit(edit self, words: [Str]) {
  [text] = words else fail Problem.bad_limit
  if @limit is not none { fail Problem.repeated_limit }
  @limit = parse_chance(text)
}

fn Draft.add_sensor(edit self, words: [Str]) {
  if @sensors.size == max_sensors { fail Problem.too_many_sensors }

  name = @take_name(words)
  fields = Fields.parse(words[1..], ["cost", "stuck", "trip"])
  cost = parse_cost(fields.get("cost"))

  // If all of the costs can be added up, then so can any design's.
  if @sensors.sum(sensor => sensor.cost).checked_add(cost) is none { fail Problem.costs_too_large }

  @faults.push(parse_fault(name, designs.only(@sensors.size), fields))
  @sensors.push(Sensor { name, cost })
}

fn Draft.add_shared_fault(edit self, words: [Str]) {
  name = @take_name(words)
  fields = Fields.parse(words[1..], ["sensors", "stuck", "trip"])

  var affected: SensorSet = 0
  for sensor in fields.get("sensors").split(',') {
    _ = mention_sensor(sensor, @sensors, edit affected)
  }

  @faults.push(parse_fault(name, affected, fields))
}

// Returns the name that `words` begins with.
fn Draft.take_name(edit self, words: [Str]) -> Text {
  name = words.first() else fail Problem.bad_name("")
  @taken_names.add(name)
  name
}

fn Draft.set_installed(edit self, words: [Str]) {
  if @installed is not none { fail Problem.repeated_installed }
  if words.is_empty() { fail Problem.no_formula }
  @installed = parse_formula(words.join(" "), @sensors)
}

fn parse_fault(name: Str, sensors: SensorSet, fields: Fields) -> Fault {
  stuck = parse_chance(fields.get("stuck"))
  trip = parse_chance(fields.get("trip"))
  Fault.of(name, sensors, stuck, trip) else fail Problem.chances_above_one
}

fn parse_chance(text: Str) -> Chance { Chance.parse(text) else fail Problem.bad_chance(text) }

fn parse_cost(text: Str) -> Cost {
  // Cost.read would take "1.200" for 1.20, though it may well mean 1,200.
  cents = decimal.read_entered(text, Cost.places) else fail Problem.bad_cost(text)
  if cents < 0 { fail Problem.bad_cost(text) }
  Cost.units(cents)
}
