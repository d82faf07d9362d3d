// Everything that the program finds out about a room.

import ./advice { Advice, Limit, is_within }
import ./odds { Readings }
import ./room { Room }
import ./tradeoffs { Rated, beats }

pub type Comparison {
  pub readonly ranked: List<Rated>,  // Every design, safest first.
  pub readonly is_beaten: List<Bool>,
  pub readonly limit: Limit,
  pub readonly advice: Advice?,
}
  // A design counts as beaten just when another one beats it.
  claim @is_beaten.size == @ranked.size
  claim every at in 0..@ranked.size {
    @is_beaten[at] == any other in @ranked { beats(other, @ranked[at]) }
  }

  // Something is recommended if anything is within the limit, and nothing above it ever is.
  claim (@advice is none) == every rated in @ranked { not is_within(rated, @limit) }
  claim if @advice is some(picks) {
    picks.quietest < @ranked.size
      and is_within(@ranked[picks.quietest], @limit)
      and picks.cheapest < @ranked.size
      and is_within(@ranked[picks.cheapest], @limit)
  }

pub fn Comparison.of(room: Room) -> Comparison {
  claim result.limit.stated == room.limit

  readings = Readings.of(room.faults)
  ranked = tradeoffs.rank(room, readings)
  limit = Limit(room.limit, readings.places)
  is_beaten = tradeoffs.find_beaten(ranked)
  picks = advice.recommend(ranked, limit)
  Comparison { ranked, is_beaten, limit, advice: picks }
}
