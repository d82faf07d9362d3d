// Lays out a comparison for an engineer to review.

import big { Nat }
import unicode
import ./advice { Advice }
import ./chance { Chance }
import ./comparison { Comparison }

const figures = 6

pub data Detail { lists_ties: Bool, lists_beaten: Bool, is_exact: Bool }

type Report { comparison: read Comparison, names: List<Text>, detail: Detail }

table Section   | title: Str                                        | is_beaten: Bool | is_within_limit: Bool {
  best_within   | "Best tradeoffs within the limit"                 | false           | true
  best_above    | "Best tradeoffs above the limit, not recommended" | false           | false
  beaten_within | "Beaten designs within the limit"                 | true            | true
  beaten_above  | "Beaten designs above the limit, not recommended" | true            | false
}

pub fn write(comparison: Comparison, detail: Detail) -> Text {
  names = comparison.room.sensors.map(sensor => sensor.name)
  report = Report { comparison, names, detail }
  var text = "{report.summary()}\n{report.recommendation()}"
  for section in Section.all {
    if section.is_beaten and not detail.lists_beaten { continue }

    rows = report.rows_for(section)
    if not rows.is_empty() { text.add("\n{titled_table(section.title, rows)}") }
  }

  text
}

fn Report.summary(self) -> Text {
  sensors = @names.size.with_noun("sensor", "sensors")
  designs = @comparison.ranked.size.with_noun("distinct design", "distinct designs")
  unbeaten = @comparison.is_beaten.count(is_beaten => not is_beaten)
  precision: Text = if @detail.is_exact { "exact" } else { "rounded up to {figures} figures" }
  """
    {designs} from {sensors}, {unbeaten.with_commas()} unbeaten on both odds.
    The limit for missed openings is {@comparison.limit.stated.exact_text()}.
    Odds are {precision}.

    """
}

fn Report.recommendation(self) -> Text {
  if @comparison.advice is some(advice) { return @recommended(advice) }

  "Nothing is recommended: every design is above the limit.\n"
}

fn Report.recommended(self, advice: Advice) -> Text {
  if advice.quietest == advice.cheapest {
    return titled_table("Recommended", [
      @row(advice.quietest, "fewest needless trips and lowest cost"),
    ])
  }

  caveat = if @comparison.is_beaten[advice.cheapest] {
    ", but a dearer design beats it"
  } else {
    ""
  }

  titled_table("Recommended", [
    @row(advice.quietest, "fewest needless trips"),
    @row(advice.cheapest, "lowest cost{caveat}"),
  ])
}

fn Report.rows_for(self, section: Section) -> List<List<Text>> {
  ranked = @comparison.ranked
  var listed = List<Size>()
  for at, rated in ranked {
    if @comparison.is_beaten[at] != section.is_beaten { continue }
    if @comparison.limit.allows(rated) == section.is_within_limit { listed.push(at) }
  }

  if @detail.lists_ties { return listed.map(at => @row(at, "")) }

  // Designs with the same odds are next to each other. The first is the cheapest, and stands for
  // all.
  var rows = List<List<Text>>()
  for tied in listed.chunks_by(at => ranked[at].odds) {
    others = tied.size - 1
    note: Text = if others == 0 { "" } else { "and {others.with_commas()} with the same odds" }
    rows.push(@row(tied[0], note))
  }

  rows
}

fn titled_table(title: Str, rows: [List<Text>]) -> Text {
  headings: List<Text> = ["", "miss", "needless trip", "cost", "design"]
  "{title}:\n{unicode.format_table([headings] + rows, [:left, :left, :left, :right])}"
}

// The empty first cell indents the row.
fn Report.row(self, at: Size, note: Str) -> List<Text> {
  rated = @comparison.ranked[at]
  formula = rated.design.describe(@names)
  [
    "",
    @odds_text(rated.odds.miss),
    @odds_text(rated.odds.trip),
    rated.cost.text().with_commas(),
    if note.is_empty() { formula } else { "{formula}  [{note}]" },
  ]
}

fn Report.odds_text(self, units: Nat) -> Text {
  odds = Chance { units, places: @comparison.limit.places }
  if @detail.is_exact { odds.exact_text() } else { odds.rounded_text(figures) }
}
