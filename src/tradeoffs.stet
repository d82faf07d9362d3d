// Rates every design for a room, and finds those that nothing else beats on both odds.

import ./designs { Design, is_member }
import ./odds { Odds, Readings, chance_of_miss, chance_of_trip }
import ./room { Cost, Room }

pub data Rated { design: Design, odds: Odds, cost: Cost, sensor_count: Size }

// Says whether these are the design's own odds, cost and number of sensors in this room.
pub spec fn is_rated_for(rated: Rated, room: Room) -> Bool {
  used = range_list(0, room.sensors.size).filter(index => is_member(index, rated.design.sensors))
  miss(rated) == chance_of_miss(rated.design, room.faults)
    and trip(rated) == chance_of_trip(rated.design, room.faults)
    and rated.cost.units == used.sum(index => room.sensors[index].cost.units)
    and rated.sensor_count == used.size
}

fn rate(design: Design, room: Room, readings: Readings) -> Rated {
  proved require readings.faults == room.faults
  claim result.design == design and is_rated_for(result, room)

  var costs = List<Cost>()
  for index, sensor in room.sensors {
    spec used = range_list(0, index).filter(earlier => is_member(earlier, design.sensors))

    invariant costs == used.map(earlier => room.sensors[earlier].cost)

    if is_member(index, design.sensors) { costs.push(sensor.cost) }
  }

  Rated { design, odds: readings.odds(design), cost: costs.sum(), sensor_count: costs.size }
}

// Orders designs by misses, then needless trips, then cost, and then how many sensors they have.
pub fn is_safer(a: Rated, b: Rated) -> Bool {
  misses = a.odds.miss.compare(b.odds.miss)
  if misses != 0 { return misses < 0 }

  trips = a.odds.trip.compare(b.odds.trip)
  if trips != 0 { return trips < 0 }

  (a.cost, a.sensor_count) < (b.cost, b.sensor_count)
}

// Returns every design for the room, safest first.
pub fn rank(room: Room, readings: Readings) -> List<Rated> {
  proved require readings.faults == room.faults
  claim is_safest_first(result)

  // No design is lost or repeated, and each has its own figures.
  claim is_permutation(result.map(rated => rated.design), designs.enumerate(room.sensors.size))
  claim every rated in result { is_rated_for(rated, room) }

  var ranked = designs.enumerate(room.sensors.size).map(design => rate(design, room, readings))
  ranked.sort_with(is_safer)
  ranked
}

pub spec fn miss(rated: Rated) -> Int { rated.odds.miss.value() }
pub spec fn trip(rated: Rated) -> Int { rated.odds.trip.value() }

// One design beats another if it's better on one of the odds and no worse on the other.
pub spec fn beats(a: Rated, b: Rated) -> Bool {
  (miss(a) < miss(b) and trip(a) <= trip(b)) or (trip(a) < trip(b) and miss(a) <= miss(b))
}

pub spec fn is_safest_first(ranked: [Rated]) -> Bool {
  every j in 0..ranked.size {
    every i in 0..j {
      (miss(ranked[i]), trip(ranked[i]), ranked[i].cost, ranked[i].sensor_count)
        <= (miss(ranked[j]), trip(ranked[j]), ranked[j].cost, ranked[j].sensor_count)
    }
  }
}

pub fn have_same_odds(a: Rated, b: Rated) -> Bool {
  a.odds.miss.compare(b.odds.miss) == 0 and a.odds.trip.compare(b.odds.trip) == 0
}

// Says for each design whether another beats it. Only an earlier one can, as the later ones miss at
// least as often, and if any does then so does the first of those that trip least.
pub fn find_beaten(ranked: [Rated]) -> List<Bool> {
  proved require is_safest_first(ranked)
  claim result.size == ranked.size
  claim every at in 0..ranked.size {
    result[at] == any other in ranked { beats(other, ranked[at]) }
  }

  var is_beaten = List<Bool>(), quietest = 0
  for at, rated in ranked {
    invariant is_beaten.size == at and 0 <= quietest <= max(at - 1, 0)
    invariant every i in 0..at { trip(ranked[quietest]) <= trip(ranked[i]) }
    invariant every i in 0..quietest { trip(ranked[quietest]) < trip(ranked[i]) }

    if rated.odds.trip.compare(ranked[quietest].odds.trip) < 0 { quietest = at }
    is_beaten.push(not have_same_odds(rated, ranked[quietest]))
  }

  is_beaten
}
