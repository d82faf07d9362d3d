// The rooms and helpers that the tests of several modules share.

import ./chance { Chance }
import ./comparison { Comparison }
import ./designs { SensorSet }
import ./odds { Fault }
import ./reader

pub const good_and_cheap = """
  sensor good cost=1200 stuck=0.01 trip=0.01
  sensor cheap cost=1.50 stuck=0.1 trip=0.1
  """

pub const two_sensors = """
  sensor reed  cost=25  stuck=0.01  trip=0.002
  sensor hall  cost=40  stuck=0.005 trip=0.004
  """

pub fn known(text: Str) -> Chance { Chance.parse(text) else panic("that's a chance") }

pub fn fault(sensors: SensorSet, stuck: Str, trip: Str, name: Str = "f") -> Fault {
  Fault.of(name, sensors, known(stuck), known(trip)) else panic("those add up to at most 1")
}

// Compares the designs for a list that has this limit and these other lines.
pub fn compare(limit: Str, lines: Str) -> Comparison {
  Comparison.of(reader.parse("limit {limit}\n{lines}"))
}

// Returns the formula of the design at this position in the ranking.
pub fn formula_at(at: Size, compared: Comparison) -> Text {
  compared.ranked[at].design.describe(compared.room.sensors.map(sensor => sensor.name))
}

// How a report says that its odds are written.
pub table Wording | words: Str {
  rounded         | "rounded up to 6 figures"
  exact           | "exact"
  one_in          | "shown as 1 in N, with N rounded down to 3 figures"
}

pub const wiring_line = "Votes and wiring are taken never to fail, unless listed as shared faults."

// What a report is expected to say before its first table.
pub data Opening {
  designs: Int,
  sensors: Int,
  shared: Int = 0,
  unbeaten: Int,
  limit: Text,
  odds: Wording = :rounded,
}

pub fn Opening.lines(self) -> Text {
  designs = counted(@designs, "distinct design")
  sensors = counted(@sensors, "sensor")
  shared = counted(@shared, "shared fault")
  """
    {designs} from {sensors} and {shared}, {@unbeaten} unbeaten on both odds.
    The limit for missed openings is {@limit}.
    Odds are {@odds.words}.
    {wiring_line}
    """
}

fn counted(count: Int, noun: Str) -> Text {
  if count == 1 { "1 {noun}" } else { "{count} {noun}s" }
}
