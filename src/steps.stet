// What each sum of money buys: the quietest design within the limit, given what's installed.

import ./advice { is_within }
import ./comparison { Comparison }
import ./designs { Design, SensorIndex, is_member }
import ./room { Cost, Room, Sensor }
import ./tradeoffs { miss, trip }

spec fn is_missing(sensor: SensorIndex, design: Design, room: Room) -> Bool {
  is_member(sensor, design.sensors)
    and not (room.installed is some(today) and is_member(sensor, today.sensors))
}

// Returns the design's sensors that today's wiring doesn't use, in the order of the list.
pub fn sensors_to_buy(design: Design, room: Room) -> List<Sensor> {
  claim result
    == range_list(0, room.sensors.size)
      .filter(index => is_missing(index, design, room))
      .map(index => room.sensors[index])

  owned = room.installed?.sensors else 0
  var needed = List<Sensor>()
  for index, sensor in room.sensors {
    if is_member(index, design.sensors) and not is_member(index, owned) { needed.push(sensor) }
  }

  needed
}

// What the officer has to spend to get the design at this position in the ranking.
pub spec fn cents_to_buy(at: Int, comparison: Comparison) -> Int {
  rated = comparison.ranked.get(at) else return 0
  range_list(0, comparison.room.sensors.size)
    .filter(index => is_missing(index, rated.design, comparison.room))
    .sum(index => comparison.room.sensors[index].cost.units)
}

pub fn extra_cost(at: Size, comparison: Comparison) -> Cost {
  claim result.units == cents_to_buy(at, comparison)

  sensors_to_buy(comparison.ranked[at].design, comparison.room).sum(sensor => sensor.cost)
}

// Says whether the design at `at` is within the limit, and the best such that its extra cost buys.
// Fewer trips are better, then fewer misses, then today's wiring, and then an earlier position.
pub spec fn is_best_buy(at: Int, comparison: Comparison) -> Bool {
  ranked = comparison.ranked
  if not 0 <= at < ranked.size { return false }

  is_within(ranked[at], comparison.limit) and every other in 0..ranked.size {
    if is_within(ranked[other], comparison.limit)
        and cents_to_buy(other, comparison) <= cents_to_buy(at, comparison) {
      (trip(ranked[at]), miss(ranked[at]), not is_installed(at, comparison), at)
        <= (trip(ranked[other]), miss(ranked[other]), not is_installed(other, comparison), other)
    }
  }
}

spec fn is_installed(at: Int, comparison: Comparison) -> Bool {
  comparison.installed_at is some(today) and today == at
}

// Says whether the design at `step` costs no more to get than the one at `at`, and trips no more.
spec fn does_as_well(step: Int, at: Int, comparison: Comparison) -> Bool {
  comparison.ranked.get(step) is some(a)
    and comparison.ranked.get(at) is some(b)
    and trip(a) <= trip(b)
    and cents_to_buy(step, comparison) <= cents_to_buy(at, comparison)
}

// A design within the limit, by its position in the ranking.
data Candidate { at: Size, extra: Cost }

// Orders candidates by extra cost, then needless trips, and then misses. After that today's wiring
// comes first, and the rest keep their order in the ranking, which is how --all lists them.
fn is_preferred(a: Candidate, b: Candidate, comparison: Comparison) -> Bool {
  if a.extra != b.extra { return a.extra < b.extra }

  trips = comparison.ranked[a.at].odds.trip.compare(comparison.ranked[b.at].odds.trip)
  if trips != 0 { return trips < 0 }

  misses = comparison.ranked[a.at].odds.miss.compare(comparison.ranked[b.at].odds.miss)
  if misses != 0 { return misses < 0 }

  if comparison.installed_at == b.at { return false }
  comparison.installed_at == a.at or a.at < b.at
}

// The order of is_preferred, for positions in the ranking.
spec fn is_no_worse(a: Int, b: Int, comparison: Comparison) -> Bool {
  comparison.ranked.get(a) is some(x)
    and comparison.ranked.get(b) is some(y)
    and (cents_to_buy(a, comparison), trip(x), miss(x), not is_installed(a, comparison), a)
      <= (cents_to_buy(b, comparison), trip(y), miss(y), not is_installed(b, comparison), b)
}

// Returns every design within the limit, with the preferred ones first.
fn candidates(comparison: Comparison) -> List<Candidate> {
  claim every candidate in result {
    candidate.at < comparison.ranked.size
      and is_within(comparison.ranked[candidate.at], comparison.limit)
  }

  claim every at in 0..comparison.ranked.size {
    if is_within(comparison.ranked[at], comparison.limit) {
      any candidate in result { candidate.at == at }
    }
  }

  claim every j in 0..result.size {
    every i in 0..j { is_no_worse(result[i].at, result[j].at, comparison) }
  }

  var found = List<Candidate>()
  for at, rated in comparison.ranked {
    invariant every candidate in found {
      candidate.at < comparison.ranked.size
        and is_within(comparison.ranked[candidate.at], comparison.limit)
        and candidate.extra.units == cents_to_buy(candidate.at, comparison)
    }

    if comparison.limit.has_within(rated) {
      found.push(Candidate { at, extra: extra_cost(at, comparison) })
    }
  }

  found.sort_with((a, b) => is_preferred(a, b, comparison))
  found
}

// Returns the positions of the steps in the ranking, cheapest first.
pub fn find(comparison: Comparison) -> List<Size> {
  // No step is above the limit, even if it's installed already and costs nothing.
  claim every step in result {
    step < comparison.ranked.size and is_within(comparison.ranked[step], comparison.limit)
  }

  // If a design within the limit fits a sum of money, so does a step that trips no more.
  claim every at in 0..comparison.ranked.size {
    if is_within(comparison.ranked[at], comparison.limit) {
      any step in result { does_as_well(step, at, comparison) }
    }
  }

  // Each step is the best for its money, and costs more and trips less than those before it.
  claim every step in result { is_best_buy(step, comparison) }
  claim every j in 0..result.size {
    every i in 0..j {
      cents_to_buy(result[i], comparison) < cents_to_buy(result[j], comparison)
        and trip(comparison.ranked[result[i]]) > trip(comparison.ranked[result[j]])
    }
  }

  ranked = comparison.ranked
  sorted = candidates(comparison)

  // Only the first candidate at each extra cost can trip less than all of those before it.
  var steps = List<Size>()
  for done, candidate in sorted {
    invariant every step in steps { is_best_buy(step, comparison) }
    invariant every step in steps {
      any i in 0..done { sorted[i].at == step }
    }

    invariant every i in 0..done {
      any step in steps { does_as_well(step, sorted[i].at, comparison) }
    }

    invariant every i in 0..done {
      steps.last() is some(last) and trip(ranked[last]) <= trip(ranked[sorted[i].at])
    }

    invariant every j in 0..steps.size {
      every i in 0..j {
        cents_to_buy(steps[i], comparison) < cents_to_buy(steps[j], comparison)
          and trip(ranked[steps[i]]) > trip(ranked[steps[j]])
      }
    }

    trips = ranked[candidate.at].odds.trip
    if steps.last() is some(last) and trips.compare(ranked[last].odds.trip) >= 0 { continue }
    steps.push(candidate.at)
  }

  steps
}
