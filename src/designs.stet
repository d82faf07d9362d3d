// Every distinct way to wire the sensors together with any, all and majority votes.

pub const max_sensors = 6

pub type SensorCount = Int where 0 <= it <= max_sensors

// A sensor's position in the officer's list.
pub type SensorIndex = Int where 0 <= it < max_sensors

pub const set_count = 1 << max_sensors

// Bit i is set if sensor i is a member.
pub type SensorSet = Int where 0 <= it < set_count

pub fn only(sensor: SensorIndex) -> SensorSet { 1 << sensor }

pub fn is_member(sensor: SensorIndex, set: SensorSet) -> Bool {
  claim result == ((set >> sensor) % 2 == 1)

  (set & only(sensor)) != 0
}

pub table Vote | word: Str {
  any_of       | "any"
  all_of       | "all"
  majority     | "majority"
}

// Returns how many of a vote's inputs have to say "open" for the vote to say so.
table votes_needed(vote: Vote, inputs: Size) -> Int {
  :any_of   | _ => 1
  :all_of   | _ => inputs
  :majority | _ => inputs / 2 + 1
}

type Wiring = sensor(SensorIndex) | vote(Vote, List<Wiring>)

fn Wiring.describe(self, names: [Text]) -> Text {
  match self {
    :sensor(index) => names[index]
    :vote(vote, inputs) => "{vote.word}({inputs.map(input => input.describe(names)).join(", ")})"
  }
}

pub type Design {
  pub readonly sensors: SensorSet,
  wiring: Wiring,

  // Bit s is set if the laser shuts off when just the sensors in the set s say "open". So two
  // designs are logically identical exactly when their tables are equal.
  truth_table: u64,
}

pub fn Design.shuts_off(self, saying_open: SensorSet) -> Bool {
  ((@truth_table >> saying_open) & 1) == 1
}

pub fn Design.is_identical_to(self, other: Design) -> Bool {
  claim if result {
    every open in 0..set_count { @shuts_off(open) == other.shuts_off(open) }
  }

  @truth_table == other.truth_table
}

// Returns a formula such as "any(reed, all(latch, beam))".
pub fn Design.describe(self, names: [Text]) -> Text { @wiring.describe(names) }

fn tabulate(shuts_off: fn(SensorSet) -> Bool) -> u64 {
  var rows: u64 = 0
  for saying_open in 0..set_count {
    if shuts_off(saying_open) { rows |= u64(1) << saying_open }
  }

  rows
}

pub fn single(sensor: SensorIndex) -> Design {
  Design {
    sensors: only(sensor),
    wiring: :sensor(sensor),
    truth_table: tabulate(saying_open => is_member(sensor, saying_open)),
  }
}

pub fn combine(vote: Vote, inputs: [Design]) -> Design {
  var sensors: SensorSet = 0
  for input in inputs { sensors |= input.sensors }

  needed = votes_needed(vote, inputs.size)
  Design {
    sensors,
    wiring: :vote(vote, inputs.map(input => input.wiring)),
    truth_table: tabulate(open => inputs.count(input => input.shuts_off(open)) >= needed),
  }
}

// Returns every list of known designs that between them use each of `sensors` once. Only one order
// of each list is returned, the one that goes by each design's first sensor.
fn partitions(sensors: SensorSet, known: [List<Design>]) -> List<List<Design>> {
  if sensors == 0 { return [[]] }

  first_sensor = sensors & -sensors
  var found = List<List<Design>>()
  for part, designs in known {
    if (part & first_sensor) == 0 or (part & ~sensors) != 0 { continue }
    for rest in partitions(sensors & ~part, known) {
      for design in designs { found.push([design] + rest) }
    }
  }

  found
}

// Returns the distinct designs that use all of `sensors`. `known[s]` has those for each earlier set
// s, and every subset is earlier.
fn designs_using(sensors: SensorSet, known: [List<Design>]) -> List<Design> {
  for sensor in 0..max_sensors {
    if sensors == only(sensor) { return [single(sensor)] }
  }

  // The first of several identical designs is the one that's kept. Trying the widest votes first
  // makes that any(a, b, c) and not any(a, any(b, c)).
  var choices = partitions(sensors, known)
  choices.sort_by_int(inputs => -inputs.size)

  var found = List<Design>(), seen = Set<u64>()
  for inputs in choices {
    for vote in Vote.all {
      design = combine(vote, inputs)
      if seen.add(design.truth_table) { found.push(design) }
    }
  }

  found
}

// Returns each distinct design that uses one or more of the first `count` sensors. Designs on
// different sets of sensors are never identical, since every sensor in a design can sway it.
pub fn enumerate(count: SensorCount) -> List<Design> {
  var known: List<List<Design>> = [[]]
  for sensors in 1..(1 << count) { known.push(designs_using(sensors, known)) }

  known.flat_map(designs => designs)
}
