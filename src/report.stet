// Lays out a comparison for an engineer to review. What its tables say is chosen in tables.stet.

import big { Nat }
import unicode
import ./chance { Chance, Written, meaning, one_in_figures, rounded_figures }
import ./comparison { Comparison }
import ./steps
import ./tables { Detail, Line, Money, Table, is_truthful }

// How the odds are written.
pub type Notation = rounded | exact | one_in

type Report { comparison: read Comparison, names: List<Text>, detail: Detail, notation: Notation }

pub fn write(comparison: Comparison, detail: Detail, notation: Notation) -> Text {
  names = comparison.room.sensors.map(sensor => sensor.name)
  report = Report { comparison, names, detail, notation }
  var text = report.summary()
  if comparison.advice is none {
    text.add("\nNothing is recommended: every design is above the limit.\n")
  }

  for table in report.tables() { text.add("\n{report.table_text(table)}") }

  text
}

fn Report.summary(self) -> Text {
  sensors = @names.size.with_noun("sensor", "sensors")
  shared = @comparison.room.shared_fault_count().with_noun("shared fault", "shared faults")
  designs = @comparison.ranked.size.with_noun("distinct design", "distinct designs")
  unbeaten = @comparison.is_beaten.count(is_beaten => not is_beaten)
  precision: Text = match @notation {
    :rounded => "rounded up to {rounded_figures} figures"
    :exact => "exact"
    :one_in => "shown as 1 in N, with N rounded down to {one_in_figures} figures"
  }

  """
    {designs} from {sensors} and {shared}, {unbeaten.with_commas()} unbeaten on both odds.
    The limit for missed openings is {@limit_text()}.
    Odds are {precision}.
    Votes and wiring are taken never to fail, unless listed as shared faults.

    """
}

fn Report.limit_text(self) -> Text {
  limit = @comparison.limit.stated
  if @notation is not :one_in or limit.units.is_zero() { return limit.exact_text() }
  "{limit.exact_text()} ({limit.one_in_text()})"
}

fn Report.tables(self) -> List<Table> { tables.choose(@comparison, @detail) }

// The way that odds are written has no say in the tables, or in their designs, order and notes.
pub proof fn notation_is_ignored(report: Report, notation: Notation) {
  spec rewritten = Report { ..report, notation }
  claim rewritten.tables() == report.tables()
}

fn Report.table_text(self, table: Table) -> Text {
  proved require is_truthful(table, @comparison)

  headings: List<Text> = ["", "miss", "needless trip", table.kind.money.name, "design"]
  rows = table.lines.map(line => @row(line, table.kind.money))
  "{table.kind.title}:\n{unicode.format_table([headings] + rows, [:left, :left, :left, :right])}"
}

// Says whether a text reads as these odds: as 1 in N, exactly, or else rounded up in its sixth
// figure.
spec fn Report.reads_as(self, text: [u8], units: Nat) -> Bool {
  odds = Chance { units, places: @comparison.limit.places }
  if @notation is :one_in { return odds.reads_as_one_in(text) }

  written = meaning(text)
  if @notation is :exact or units.value() == 0 { return written.versus(odds) == 0 }

  100_000 <= written.units <= 999_999
    and written.versus(odds) >= 0
    and Written { ..written, units: written.units - 1 }.versus(odds) < 0
}

// The empty first cell indents the row.
fn Report.row(self, line: Line, money: Money) -> List<Text> {
  claim result.size == 5
    and @reads_as(result[1], @comparison.ranked[line.at].odds.miss)
    and @reads_as(result[2], @comparison.ranked[line.at].odds.trip)

  rated = @comparison.ranked[line.at]
  formula = rated.design.describe(@names)
  amount = match money {
    :cost => rated.cost
    :extra => steps.extra_cost(line.at, @comparison)
  }

  [
    "",
    @odds_text(rated.odds.miss),
    @odds_text(rated.odds.trip),
    amount.text().with_commas(),
    if line.note.is_empty() { formula } else { "{formula}  [{line.note}]" },
  ]
}

fn Report.odds_text(self, units: Nat) -> Text {
  claim @reads_as(result, units)

  odds = Chance { units, places: @comparison.limit.places }
  match @notation {
    :rounded => odds.rounded_text(rounded_figures)
    :exact => odds.exact_text()
    :one_in => odds.one_in_text()
  }
}
