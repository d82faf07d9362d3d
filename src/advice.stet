// Holds the designs to the officer's limit for missed openings, and recommends from those left.

import big { Nat, power }
import ./chance { Chance, ten_to_the }
import ./tradeoffs { Rated, is_safest_first, miss, trip }

// The officer's limit, for odds that count 10^-places. The two may have different places, so they
// are compared by cross-multiplying, which rounds neither.
pub type Limit { pub readonly stated: Chance, pub readonly places: Size, scale: Nat, bound: Nat }
  claim @scale.value() == power(10, @stated.places)
  claim @bound.value() == @stated.units.value() * power(10, @places)

pub fn Limit.new(stated: Chance, places: Size) -> Limit {
  claim result.stated == stated and result.places == places

  bound = stated.units.mul(ten_to_the(places))
  Limit { stated, places, scale: ten_to_the(stated.places), bound }
}

// What being within the limit means. Claims use this, and code uses Limit.has_within.
pub spec fn is_within(rated: Rated, limit: Limit) -> Bool {
  miss(rated) * power(10, limit.stated.places)
    <= limit.stated.units.value() * power(10, limit.places)
}

pub fn Limit.has_within(self, rated: Rated) -> Bool {
  claim result == is_within(rated, self)

  rated.odds.miss.mul(@scale).compare(@bound) <= 0
}

// The positions of the design that trips least and of the one that costs least.
pub data Advice { quietest: Size, cheapest: Size }

// Says whether `pick` is within the limit, and no design that is trips less. A tie goes to fewer
// misses, then to the lower cost, and then to fewer sensors.
pub spec fn is_quietest(pick: Rated, ranked: [Rated], limit: Limit) -> Bool {
  is_within(pick, limit) and every other in ranked {
    if is_within(other, limit) {
      (trip(pick), miss(pick), pick.cost, pick.sensor_count)
        <= (trip(other), miss(other), other.cost, other.sensor_count)
    }
  }
}

// The same for cost. A tie goes to fewer misses, then to fewer trips, and then to fewer sensors.
pub spec fn is_cheapest(pick: Rated, ranked: [Rated], limit: Limit) -> Bool {
  is_within(pick, limit) and every other in ranked {
    if is_within(other, limit) {
      (pick.cost, miss(pick), trip(pick), pick.sensor_count)
        <= (other.cost, miss(other), trip(other), other.sensor_count)
    }
  }
}

// Returns none if no design is within the limit. The earliest design wins a tie, which in a ranked
// list is the safest.
pub fn recommend(ranked: [Rated], limit: Limit) -> Advice? {
  proved require is_safest_first(ranked)
  claim (result is none) == every rated in ranked { not is_within(rated, limit) }

  // A design above the limit is never recommended, whatever it saves.
  claim if result is some(advice) {
    advice.quietest < ranked.size
      and is_within(ranked[advice.quietest], limit)
      and advice.cheapest < ranked.size
      and is_within(ranked[advice.cheapest], limit)
  }

  claim if result is some(advice) {
    is_quietest(ranked[advice.quietest], ranked, limit)
      and is_cheapest(ranked[advice.cheapest], ranked, limit)
  }

  first = try ranked.find_where(rated => limit.has_within(rated))
  var quietest = first, cheapest = first
  for at, rated in ranked {
    // The quietest so far is within the limit.
    invariant 0 <= quietest < ranked.size and is_within(ranked[quietest], limit)

    // So is the cheapest.
    invariant 0 <= cheapest < ranked.size and is_within(ranked[cheapest], limit)
    invariant every i in 0..at {
      if is_within(ranked[i], limit) {
        trip(ranked[quietest]) <= trip(ranked[i]) and ranked[cheapest].cost <= ranked[i].cost
      }
    }

    // Each is the earliest of those that tie with it.
    invariant every i in 0..quietest {
      if is_within(ranked[i], limit) { trip(ranked[quietest]) < trip(ranked[i]) }
    }

    invariant every i in 0..cheapest {
      if is_within(ranked[i], limit) { ranked[cheapest].cost < ranked[i].cost }
    }

    if not limit.has_within(rated) { continue }
    if rated.odds.trip.compare(ranked[quietest].odds.trip) < 0 { quietest = at }
    if rated.cost < ranked[cheapest].cost { cheapest = at }
  }

  Advice { quietest, cheapest }
}
