// Everything that the program finds out about a room.

import ./advice { Advice, Limit, is_cheapest, is_quietest, is_within }
import ./designs { Design }
import ./odds { Readings, chance_of_miss, chance_of_trip, places_of }
import ./room { Room }
import ./tradeoffs { Rated, beats, is_rated_for, is_safest_first, miss, trip }

pub type Comparison {
  pub readonly room: Room,
  pub readonly ranked: List<Rated>,  // Every design, safest first.
  pub readonly is_beaten: List<Bool>,
  pub readonly limit: Limit,
  pub readonly advice: Advice?,
  pub readonly installed_at: Size?,  // The position of today's wiring in the ranking.
}
  // Each of the room's designs is here once, with its own odds and cost.
  claim is_permutation(@ranked.map(rated => rated.design), designs.enumerate(@room.sensors.size))
  claim every rated in @ranked { is_rated_for(rated, @room) }
  claim is_safest_first(@ranked)

  // The limit is the officer's, and is set against the odds in the places that they're counted in.
  claim @limit.stated == @room.limit and @limit.places == places_of(@room.faults)

  // A design counts as beaten just when another one beats it.
  claim @is_beaten.size == @ranked.size
  claim every at in 0..@ranked.size {
    @is_beaten[at] == any other in @ranked { beats(other, @ranked[at]) }
  }

  // Something is recommended if anything is within the limit, and nothing above it ever is.
  claim (@advice is none) == every rated in @ranked { not is_within(rated, @limit) }
  claim if @advice is some(picks) {
    picks.quietest < @ranked.size
      and is_within(@ranked[picks.quietest], @limit)
      and picks.cheapest < @ranked.size
      and is_within(@ranked[picks.cheapest], @limit)
  }

  // The picks are the quietest and the cheapest within the limit.
  claim if @advice is some(picks) {
    is_quietest(@ranked[picks.quietest], @ranked, @limit)
      and is_cheapest(@ranked[picks.cheapest], @ranked, @limit)
  }

  // The officer is never sent to a design when a better one could be had for the same money.
  claim if @advice is some(picks) {
    not @is_beaten[picks.quietest] and every other in @ranked {
      if beats(other, @ranked[picks.cheapest]) { other.cost > @ranked[picks.cheapest].cost }
    }
  }

  // The design that stands for today's wiring does just what the officer's does, and has its odds.
  claim (@installed_at is none) == (@room.installed is none)
  claim if @installed_at is some(at) and @room.installed is some(written) {
    at < @ranked.size
      and @ranked[at].design.is_identical_to(written)
      and miss(@ranked[at]) == chance_of_miss(written, @room.faults)
      and trip(@ranked[at]) == chance_of_trip(written, @room.faults)
  }

pub fn Comparison.of(room: Room) -> Comparison {
  claim result.room == room

  readings = Readings.of(room.faults)
  ranked = tradeoffs.rank(room, readings)
  limit = Limit(room.limit, readings.places)
  is_beaten = tradeoffs.find_beaten(ranked)
  picks = advice.recommend(ranked, limit)
  installed_at = room.installed.map(written => position_of(written, ranked))
  Comparison { room, ranked, is_beaten, limit, advice: picks, installed_at }
}

fn position_of(design: Design, ranked: [Rated]) -> Size {
  ranked.find_where(rated => rated.design.is_identical_to(design))
    else panic("every arrangement of the room's sensors is ranked")
}
