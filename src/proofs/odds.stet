// Why keeping one weight for each condition gives the same chances as going through every
// combination of faults.
part of odds

// What a condition with this weight adds to the chance of `reading`, with `later` still to come.
spec fn share(condition: Condition, weight: Int, reading: Reading, later: [Fault]) -> Int {
  opaque
  weight * chance_of(reading, later, condition.stuck, condition.tripped)
}

spec fn shares(weights: [MapEntry<Condition, Nat>], reading: Reading, later: [Fault]) -> Int {
  weights.sum(entry => share(entry.key, entry.value.value(), reading, later))
}

proof fn shares_add(condition: Condition, a: Int, b: Int) {
  claim every reading: Reading {
    every later: List<Fault> {
      share(condition, a + b, reading, later)
          == share(condition, a, reading, later) + share(condition, b, reading, later)
        and share(condition, 0, reading, later) == 0
    }
  }
}

// A condition can forget that a fault tried to trip a sensor that's stuck.
proof fn stuck_hides_pushed(
  reading: Reading,
  faults: [Fault],
  stuck: SensorSet,
  a: SensorSet,
  b: SensorSet,
) {
  require (a & ~stuck) == (b & ~stuck)
  claim chance_of(reading, faults, stuck, a) == chance_of(reading, faults, stuck, b)

  if faults.first() is some(fault) {
    stuck_hides_pushed(reading, faults[1..], stuck, a, b)
    stuck_hides_pushed(reading, faults[1..], stuck | fault.sensors, a, b)
    stuck_hides_pushed(reading, faults[1..], stuck, a | fault.sensors, b | fault.sensors)
  }
}

proof fn fault_splits_shares(condition: Condition, weight: Int, fault: Fault) {
  spec if_stuck = condition.stick(fault.sensors)
  spec if_tripped = condition.trip(fault.sensors)
  claim every reading: Reading {
    every later: List<Fault> {
      share(condition, weight, reading, [fault] + later)
        == share(condition, weight * fault.idle.value(), reading, later)
          + share(if_stuck, weight * fault.sticks.value(), reading, later)
          + share(if_tripped, weight * fault.trips.value(), reading, later)
    }
  } by {
    pushed = condition.tripped
    stuck_hides_pushed(reading, later, if_stuck.stuck, if_stuck.tripped, pushed)
    stuck_hides_pushed(reading, later, condition.stuck, if_tripped.tripped, pushed | fault.sensors)
    prove ([fault] + later)[1..] == later
  }
}

// With no faults to come, a condition's whole weight goes to one reading on each side of the door.
proof fn last_shares(condition: Condition, weight: Int) {
  claim every saying_open in 0..set_count {
    share(condition, weight, :door_open(saying_open), [])
      == if saying_open == ((set_count - 1) & ~condition.stuck) { weight } else { 0 }
  }

  claim every saying_open in 0..set_count {
    share(condition, weight, :door_shut(saying_open), [])
      == if saying_open == condition.tripped { weight } else { 0 }
  }
}
