// The exact odds that a design misses an opening, and that it trips with the door shut.

import big { Nat, power }
import ./chance { Chance }
import ./designs { Design, SensorSet, is_member, max_sensors, set_count }

// A sensor's own fault, or one that several share. At any time it sticks all of its sensors, trips
// them all, or does neither, independently of the other faults. Its chances count 10^-places.
pub type Fault { sensors: SensorSet, sticks: Nat, trips: Nat, idle: Nat, places: Size }
  claim @sticks.value() + @trips.value() + @idle.value() == power(10, @places)

pub spec fn is_above_one(a: Chance, b: Chance) -> Bool {
  a.units.value() * power(10, b.places) + b.units.value() * power(10, a.places)
    > power(10, a.places) * power(10, b.places)
}

// Returns none if the chances add up to more than 1, as a fault never sticks and trips at once.
pub fn Fault.of(sensors: SensorSet, stuck: Chance, trip: Chance) -> Fault? {
  claim (result is none) == is_above_one(stuck, trip)
  claim if result is some(fault) {
    fault.sensors == sensors
      and stuck.equals(fault.sticks.value(), fault.places)
      and trip.equals(fault.trips.value(), fault.places)
  }

  places = max(stuck.places, trip.places)
  sticks = stuck.units_at(places)
  trips = trip.units_at(places)
  idle = try chance.ten_to_the(places).checked_sub(sticks.add(trips))
  Fault { sensors, sticks, trips, idle, places }
}

// A stuck sensor says "shut" whatever the door does, and a tripped one says "open".
type Condition { stuck: SensorSet = 0, tripped: SensorSet = 0 }
  // A sensor is never stuck and falsely tripped at once.
  claim (@stuck & @tripped) == 0

// Sticking wins over tripping, whichever comes first, so no trip can hide a missed opening.
fn Condition.stick(self, sensors: SensorSet) -> Condition {
  claim result.stuck == (@stuck | sensors)
  claim every sensor in 0..max_sensors {
    is_member(sensor, result.tripped)
      == (is_member(sensor, @tripped) and not is_member(sensor, sensors))
  }

  Condition { stuck: @stuck | sensors, tripped: @tripped & ~sensors }
}

fn Condition.trip(self, sensors: SensorSet) -> Condition {
  claim result.stuck == @stuck
  claim every sensor in 0..max_sensors {
    is_member(sensor, result.tripped)
      == (is_member(sensor, @tripped | sensors) and not is_member(sensor, @stuck))
  }

  Condition { stuck: @stuck, tripped: @tripped | (sensors & ~@stuck) }
}

// Applies one more fault to the weights of the conditions. There are at most 3^6 of those, so the
// work doesn't triple with each fault as it would if every combination of faults were listed.
fn with_fault(weights: Map<Condition, Nat>, fault: Fault) -> Map<Condition, Nat> {
  var next = Map<Condition, Nat>()
  for condition, weight in weights {
    add_to(edit next, condition, weight.mul(fault.idle))
    add_to(edit next, condition.stick(fault.sensors), weight.mul(fault.sticks))
    add_to(edit next, condition.trip(fault.sensors), weight.mul(fault.trips))
  }

  next
}

fn add_to(edit weights: Map<Condition, Nat>, condition: Condition, weight: Nat) {
  edit total = weights.get_or_insert(condition, Nat.zero())
  total = total.add(weight)
}

// For each set of sensors, the chance that just those say "open". The chances count 10^-places.
pub type Readings { door_open: List<Nat>, door_shut: List<Nat>, pub readonly places: Size }

pub fn Readings.of(faults: [Fault]) -> Readings {
  var weights = Map.of_pairs([(Condition {}, Nat.from_u64(1))])
  for fault in faults { weights = with_fault(weights, fault) }

  var door_open = List.filled(set_count, Nat.zero()), door_shut = List.filled(set_count, Nat.zero())
  for condition, weight in weights {
    not_stuck = (set_count - 1) & ~condition.stuck
    door_open[not_stuck] = door_open[not_stuck].add(weight)
    door_shut[condition.tripped] = door_shut[condition.tripped].add(weight)
  }

  Readings { door_open, door_shut, places: faults.sum(fault => fault.places) }
}

// Both count 10^-places, with the places of the Readings that they came from. That's the same for
// every design, so comparing two designs' odds is comparing whole numbers.
pub data Odds { miss: Nat, trip: Nat }

pub fn Readings.odds(self, design: Design) -> Odds {
  var miss = Nat.zero(), trip = Nat.zero()
  for saying_open in 0..set_count {
    if design.shuts_off(saying_open) {
      trip = trip.add(@door_shut[saying_open])
    } else {
      miss = miss.add(@door_open[saying_open])
    }
  }

  Odds { miss, trip }
}
