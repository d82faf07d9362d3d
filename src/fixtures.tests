// The rooms and helpers that the tests of several modules share.

import ./chance { Chance }
import ./comparison { Comparison }
import ./designs { SensorSet }
import ./odds { Fault }
import ./room

pub const good_and_cheap = """
  sensor good cost=1200 stuck=0.01 trip=0.01
  sensor cheap cost=1.50 stuck=0.1 trip=0.1
  """

pub fn known(text: Str) -> Chance { Chance.parse(text) else panic("that's a chance") }

pub fn fault(sensors: SensorSet, stuck: Str, trip: Str, name: Str = "f") -> Fault {
  Fault.of(name, sensors, known(stuck), known(trip)) else panic("those add up to at most 1")
}

// Compares the designs for a list that has this limit and these other lines.
pub fn compare(limit: Str, lines: Str) -> Comparison {
  Comparison.of(room.parse("limit {limit}\n{lines}"))
}

// Returns the formula of the design at this position in the ranking.
pub fn formula_at(at: Size, compared: Comparison) -> Text {
  compared.ranked[at].design.describe(compared.room.sensors.map(sensor => sensor.name))
}
