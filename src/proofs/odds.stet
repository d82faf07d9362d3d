// Why keeping one weight for each condition gives the same chances as going through every
// combination of faults.
part of odds

// What a condition with this weight adds to the chance of `reading`, with `later` still to come.
spec fn share(condition: Condition, weight: Int, reading: Reading, later: [Fault]) -> Int {
  opaque
  weight * chance_of(reading, later, condition.stuck, condition.tripped)
}

spec fn shares(weights: [MapEntry<Condition, Nat>], reading: Reading, later: [Fault]) -> Int {
  weights.sum(entry => share(entry.key, entry.value.value(), reading, later))
}

proof fn shares_add(condition: Condition, a: Int, b: Int) {
  claim every reading: Reading {
    every later: List<Fault> {
      share(condition, a + b, reading, later)
          == share(condition, a, reading, later) + share(condition, b, reading, later)
        and share(condition, 0, reading, later) == 0
    }
  }
}

// A condition can forget that a fault tried to trip a sensor that's stuck.
proof fn stuck_hides_pushed(
  reading: Reading,
  faults: [Fault],
  stuck: SensorSet,
  a: SensorSet,
  b: SensorSet,
) {
  require (a & ~stuck) == (b & ~stuck)
  claim chance_of(reading, faults, stuck, a) == chance_of(reading, faults, stuck, b)

  if faults.first() is some(fault) {
    stuck_hides_pushed(reading, faults[1..], stuck, a, b)
    stuck_hides_pushed(reading, faults[1..], stuck | fault.sensors, a, b)
    stuck_hides_pushed(reading, faults[1..], stuck, a | fault.sensors, b | fault.sensors)
  }
}

proof fn fault_splits_shares(condition: Condition, weight: Int, fault: Fault) {
  spec if_stuck = condition.stick(fault.sensors)
  spec if_tripped = condition.trip(fault.sensors)
  claim every reading: Reading {
    every later: List<Fault> {
      share(condition, weight, reading, [fault] + later)
        == share(condition, weight * fault.idle.value(), reading, later)
          + share(if_stuck, weight * fault.sticks.value(), reading, later)
          + share(if_tripped, weight * fault.trips.value(), reading, later)
    }
  } by {
    pushed = condition.tripped
    stuck_hides_pushed(reading, later, if_stuck.stuck, if_stuck.tripped, pushed)
    stuck_hides_pushed(reading, later, condition.stuck, if_tripped.tripped, pushed | fault.sensors)
  }
}

// With no faults to come, a condition's whole weight goes to one reading on each side of the door.
proof fn last_shares(condition: Condition, weight: Int) {
  claim every saying_open in 0..set_count {
    share(condition, weight, :door_open(saying_open), [])
      == if saying_open == ((set_count - 1) & ~condition.stuck) { weight } else { 0 }
  }

  claim every saying_open in 0..set_count {
    share(condition, weight, :door_shut(saying_open), [])
      == if saying_open == condition.tripped { weight } else { 0 }
  }
}

spec fn reading_at(is_open: Bool, set: SensorSet) -> Reading {
  if is_open { :door_open(set) } else { :door_shut(set) }
}

// The chances of the readings of the first `sets` sets, on one side of the door.
spec fn total_chance(
  is_open: Bool,
  sets: Int,
  faults: [Fault],
  stuck: SensorSet,
  pushed: SensorSet,
) -> Int {
  require 0 <= sets <= set_count
  claim result
    == range_list(0, sets).sum(set => chance_of(reading_at(is_open, set), faults, stuck, pushed))

  if sets == 0 { return 0 }
  total_chance(is_open, sets - 1, faults, stuck, pushed)
    + chance_of(reading_at(is_open, sets - 1), faults, stuck, pushed)
}

proof fn fault_splits_total(
  is_open: Bool,
  sets: Int,
  faults: [Fault],
  stuck: SensorSet,
  pushed: SensorSet,
) {
  require 0 <= sets <= set_count, faults.size > 0

  spec fault = faults[0]
  claim total_chance(is_open, sets, faults, stuck, pushed)
    == fault.idle.value() * total_chance(is_open, sets, faults[1..], stuck, pushed)
      + fault.sticks.value() * total_chance(
        is_open,
        sets,
        faults[1..],
        stuck | fault.sensors,
        pushed,
      )
      + fault.trips.value() * total_chance(
        is_open,
        sets,
        faults[1..],
        stuck,
        pushed | fault.sensors,
      )

  if sets > 0 { fault_splits_total(is_open, sets - 1, faults, stuck, pushed) }
}

proof fn one_reading_is_certain(is_open: Bool, sets: Int, stuck: SensorSet, pushed: SensorSet) {
  require 0 <= sets <= set_count

  spec certain = (if is_open { set_count - 1 } else { pushed }) & ~stuck
  claim total_chance(is_open, sets, [], stuck, pushed) == Int(certain < sets)

  if sets > 0 { one_reading_is_certain(is_open, sets - 1, stuck, pushed) }
}

proof fn chances_add_up_to_one(
  is_open: Bool,
  faults: [Fault],
  stuck: SensorSet,
  pushed: SensorSet,
) {
  claim total_chance(is_open, set_count, faults, stuck, pushed) == power(10, places_of(faults))

  if faults.first() is some(fault) {
    fault_splits_total(is_open, set_count, faults, stuck, pushed)
    chances_add_up_to_one(is_open, faults[1..], stuck, pushed)
    chances_add_up_to_one(is_open, faults[1..], stuck | fault.sensors, pushed)
    chances_add_up_to_one(is_open, faults[1..], stuck, pushed | fault.sensors)
    big.exponents_add(10, fault.places, places_of(faults[1..]))
  } else {
    one_reading_is_certain(is_open, set_count, stuck, pushed)
  }
}

// With one fault and the door open, either every sensor says so, or all but the fault's do.
proof fn misses_from_one_fault(design: Design, fault: Fault, sets: Int) {
  require 0 <= sets <= set_count

  spec working = (set_count - 1) & ~fault.sensors
  spec misses = range_list(0, sets)
    .sum(set => if design.shuts_off(set) { 0 } else { chance_of(:door_open(set), [fault], 0, 0) })
  claim if design.shuts_off(set_count - 1) {
    misses
      == if working < sets and not design.shuts_off(working) { fault.sticks.value() } else { 0 }
  }

  if sets > 0 { misses_from_one_fault(design, fault, sets - 1) }
}
