// The exact odds that a design misses an opening, and that it trips with the door shut.

part proofs/odds

import big { Nat, power }
import ./chance { Chance }
import ./designs { Design, SensorSet, is_member, max_sensors, set_count }

// A sensor's own fault, or one that several share. At any time it sticks all of its sensors, trips
// them all, or does neither, independently of the other faults. Its chances count 10^-places.
pub type Fault {
  pub readonly name: Text,
  sensors: SensorSet,
  sticks: Nat,
  trips: Nat,
  idle: Nat,
  places: Size,
}
  claim @sticks.value() + @trips.value() + @idle.value() == power(10, @places)

pub spec fn is_above_one(a: Chance, b: Chance) -> Bool {
  a.units.value() * power(10, b.places) + b.units.value() * power(10, a.places)
    > power(10, a.places) * power(10, b.places)
}

// Returns none if the chances add up to more than 1, as a fault never sticks and trips at once.
pub fn Fault.of(name: Str, sensors: SensorSet, stuck: Chance, trip: Chance) -> Fault? {
  claim (result is none) == is_above_one(stuck, trip)
  claim if result is some(fault) {
    fault.name == name
      and fault.sensors == sensors
      and stuck.equals(fault.sticks.value(), fault.places)
      and trip.equals(fault.trips.value(), fault.places)
  }

  places = max(stuck.places, trip.places)
  sticks = stuck.units_at(places)
  trips = trip.units_at(places)
  idle = try chance.ten_to_the(places).checked_sub(sticks.add(trips))
  Fault { name, sensors, sticks, trips, idle, places }
}

// Says whether this fault can stick, and the design then leaves the laser on with the door open,
// though all of the other sensors work.
pub fn Fault.defeats(self, design: Design) -> Bool {
  // If the design works when nothing fails, that's just when it could miss an opening in a room
  // that had no other fault.
  claim if design.shuts_off(set_count - 1) { result == (chance_of_miss(design, [self]) > 0) }

  proof misses_from_one_fault(design, self, set_count)
  not @sticks.is_zero() and not design.shuts_off((set_count - 1) & ~@sensors)
}

// The odds that come of these faults count 10^-places_of(faults).
pub spec fn places_of(faults: [Fault]) -> Int { faults.sum(fault => fault.places) }

// What the door is doing, and just which sensors say "open".
pub type Reading = door_open(SensorSet) | door_shut(SensorSet)

// The chance of a reading, if earlier faults have stuck the sensors in `stuck` and tried to trip
// those in `pushed`. It goes through every combination of what the faults do.
pub spec fn chance_of(
  reading: Reading,
  faults: [Fault],
  stuck: SensorSet,
  pushed: SensorSet,
) -> Int {
  claim result >= 0

  if faults.is_empty() {
    return Int(match reading {
      :door_open(saying_open) => saying_open == ((set_count - 1) & ~stuck)
      :door_shut(saying_open) => saying_open == (pushed & ~stuck)
    })
  }

  fault = faults[0]
  fault.idle.value() * chance_of(reading, faults[1..], stuck, pushed)
    + fault.sticks.value() * chance_of(reading, faults[1..], stuck | fault.sensors, pushed)
    + fault.trips.value() * chance_of(reading, faults[1..], stuck, pushed | fault.sensors)
}

// A stuck sensor says "shut" whatever the door does, and a tripped one says "open".
type Condition { stuck: SensorSet = 0, tripped: SensorSet = 0 }
  // A sensor is never stuck and falsely tripped at once.
  claim (@stuck & @tripped) == 0

// Sticking wins over tripping, whichever comes first, so no trip can hide a missed opening.
fn Condition.stick(self, sensors: SensorSet) -> Condition {
  claim result.stuck == (@stuck | sensors)
  claim every sensor in 0..max_sensors {
    is_member(sensor, result.tripped)
      == (is_member(sensor, @tripped) and not is_member(sensor, sensors))
  }

  Condition { stuck: @stuck | sensors, tripped: @tripped & ~sensors }
}

fn Condition.trip(self, sensors: SensorSet) -> Condition {
  claim result.stuck == @stuck
  claim every sensor in 0..max_sensors {
    is_member(sensor, result.tripped)
      == (is_member(sensor, @tripped | sensors) and not is_member(sensor, @stuck))
  }

  Condition { stuck: @stuck, tripped: @tripped | (sensors & ~@stuck) }
}

// Applies one more fault to the weights of the conditions. There are at most 3^6 of those, so the
// work doesn't triple with each fault as it would if every combination of faults were listed.
fn with_fault(weights: Map<Condition, Nat>, fault: Fault) -> Map<Condition, Nat> {
  claim every reading: Reading {
    every later: List<Fault> {
      shares(result.entry_list(), reading, later)
        == shares(weights.entry_list(), reading, [fault] + later)
    }
  }

  var next = Map<Condition, Nat>()
  for condition, weight in weights {
    invariant every reading: Reading {
      every later: List<Fault> {
        shares(next.entry_list(), reading, later)
            + shares(_rest.entry_list(), reading, [fault] + later)
          == shares(weights.entry_list(), reading, [fault] + later)
      }
    }

    proof fault_splits_shares(condition, weight.value(), fault)
    add_to(edit next, condition, weight.mul(fault.idle))
    add_to(edit next, condition.stick(fault.sensors), weight.mul(fault.sticks))
    add_to(edit next, condition.trip(fault.sensors), weight.mul(fault.trips))
  }

  next
}

fn add_to(edit weights: Map<Condition, Nat>, condition: Condition, weight: Nat) {
  claim every reading: Reading {
    every later: List<Fault> {
      shares(weights.entry_list(), reading, later)
        == shares((old weights).entry_list(), reading, later)
          + share(condition, weight.value(), reading, later)
    }
  }

  edit total = weights.get_or_insert(condition, Nat.zero())
  proof shares_add(condition, total.value(), weight.value())
  total = total.add(weight)
}

// For each set of sensors, the chance that just those say "open". The chances count 10^-places.
pub type Readings {
  door_open: List<Nat>,
  door_shut: List<Nat>,
  pub readonly places: Size,
  pub readonly faults: ProofOnly<List<Fault>>,
}
  claim @places == places_of(@faults)
  claim @door_open.size == set_count and @door_shut.size == set_count
  claim every set in 0..set_count {
    @door_open[set].value() == chance_of(:door_open(set), @faults, 0, 0)
      and @door_shut[set].value() == chance_of(:door_shut(set), @faults, 0, 0)
  }

  // No chance is lost or counted twice: on each side of the door, they add up to 1.
  claim range_list(0, set_count).sum(set => @door_open[set].value()) == power(10, @places)
  claim range_list(0, set_count).sum(set => @door_shut[set].value()) == power(10, @places)

pub fn Readings.of(faults: [Fault]) -> Readings {
  claim result.faults == faults

  var weights = Map.of_pairs([(Condition {}, Nat.from_u64(1))])
  for at, fault in faults {
    invariant every reading: Reading {
      shares(weights.entry_list(), reading, faults[at..]) == chance_of(reading, faults, 0, 0)
    }

    prove faults[at..] == [fault] + faults[at + 1..]
    weights = with_fault(weights, fault)
  }

  var door_open = List.filled(set_count, Nat.zero()), door_shut = List.filled(set_count, Nat.zero())
  for condition, weight in weights {
    invariant door_open.size == set_count and door_shut.size == set_count
    invariant every set in 0..set_count {
      door_open[set].value() + shares(_rest.entry_list(), :door_open(set), [])
        == shares(weights.entry_list(), :door_open(set), [])
    }

    invariant every set in 0..set_count {
      door_shut[set].value() + shares(_rest.entry_list(), :door_shut(set), [])
        == shares(weights.entry_list(), :door_shut(set), [])
    }

    proof last_shares(condition, weight.value())
    not_stuck = (set_count - 1) & ~condition.stuck
    door_open[not_stuck] = door_open[not_stuck].add(weight)
    door_shut[condition.tripped] = door_shut[condition.tripped].add(weight)
  }

  proof chances_add_up_to_one(true, faults, 0, 0)
  proof chances_add_up_to_one(false, faults, 0, 0)
  Readings {
    door_open,
    door_shut,
    places: faults.sum(fault => fault.places),
    faults: proof_only(faults),
  }
}

// Both count 10^-places, with the places of the Readings that they came from. That's the same for
// every design, so comparing two designs' odds is comparing whole numbers.
pub data Odds { miss: Nat, trip: Nat }

// The chance that the door is open and the design leaves the laser on.
pub spec fn chance_of_miss(design: Design, faults: [Fault]) -> Int {
  range_list(0, set_count)
    .sum(set => if design.shuts_off(set) { 0 } else { chance_of(:door_open(set), faults, 0, 0) })
}

// The chance that the door is shut and the design turns the laser off.
pub spec fn chance_of_trip(design: Design, faults: [Fault]) -> Int {
  range_list(0, set_count)
    .sum(set => if design.shuts_off(set) { chance_of(:door_shut(set), faults, 0, 0) } else { 0 })
}

pub fn Readings.odds(self, design: Design) -> Odds {
  claim result.miss.value() == chance_of_miss(design, @faults)
  claim result.trip.value() == chance_of_trip(design, @faults)
  claim result.miss.value() <= power(10, @places) and result.trip.value() <= power(10, @places)

  var miss = Nat.zero(), trip = Nat.zero()
  for saying_open in 0..set_count {
    if design.shuts_off(saying_open) {
      trip = trip.add(@door_shut[saying_open])
    } else {
      miss = miss.add(@door_open[saying_open])
    }
  }

  Odds { miss, trip }
}
