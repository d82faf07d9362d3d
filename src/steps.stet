// What each sum of money buys: the quietest design within the limit, given what's installed.

import ./comparison { Comparison }
import ./designs { Design, is_member }
import ./room { Cost, Room, Sensor }

// Returns the design's sensors that today's wiring doesn't use, in the order of the list.
pub fn sensors_to_buy(design: Design, room: Room) -> List<Sensor> {
  owned = room.installed?.sensors else 0
  var needed = List<Sensor>()
  for index, sensor in room.sensors {
    if is_member(index, design.sensors) and not is_member(index, owned) { needed.push(sensor) }
  }

  needed
}

pub fn extra_cost(design: Design, room: Room) -> Cost {
  sensors_to_buy(design, room).sum(sensor => sensor.cost)
}

// A design within the limit, by its position in the ranking.
data Candidate { at: Size, extra: Cost }

// Orders candidates by extra cost, then needless trips, and then misses. After that today's wiring
// comes first, and the rest keep their order in the ranking, which is how --all lists them.
fn is_preferred(a: Candidate, b: Candidate, comparison: Comparison) -> Bool {
  ours = comparison.ranked[a.at].odds
  theirs = comparison.ranked[b.at].odds
  (
    a.extra,
    ours.trip.compare(theirs.trip),
    ours.miss.compare(theirs.miss),
    comparison.installed != a.at,
    a.at,
  ) < (b.extra, 0, 0, comparison.installed != b.at, b.at)
}

// Returns the positions of the steps in the ranking, cheapest first.
pub fn find(comparison: Comparison) -> List<Size> {
  ranked = comparison.ranked
  var candidates = List<Candidate>()
  for at, rated in ranked {
    if not comparison.limit.allows(rated) { continue }
    candidates.push(Candidate { at, extra: extra_cost(rated.design, comparison.room) })
  }

  candidates.sort_with((a, b) => is_preferred(a, b, comparison))

  // Only the first candidate at each extra cost can trip less than all of those before it.
  var steps = List<Size>()
  for candidate in candidates {
    trips = ranked[candidate.at].odds.trip
    if steps.last() is some(last) and trips.compare(ranked[last].odds.trip) >= 0 { continue }
    steps.push(candidate.at)
  }

  steps
}
