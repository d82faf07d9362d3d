// Lays out a comparison for an engineer to review.

part proofs/report

import big { Nat }
import unicode
import ./advice { Advice, is_within }
import ./chance { Chance, Written, meaning, one_in_figures }
import ./comparison { Comparison }
import ./steps
import ./tradeoffs { Rated, is_safest_first, miss, trip }

const figures = 6

pub data Detail { lists_ties: Bool, lists_beaten: Bool, lists_steps: Bool, notation: Notation }

// How the odds are written.
pub type Notation = rounded | exact | one_in

type Report { comparison: read Comparison, names: List<Text>, detail: Detail }

table Section   | title: Str                                        | is_beaten: Bool | is_within_limit: Bool {
  best_within   | "Best tradeoffs within the limit"                 | false           | true
  best_above    | "Best tradeoffs above the limit, not recommended" | false           | false
  beaten_within | "Beaten designs within the limit"                 | true            | true
  beaten_above  | "Beaten designs above the limit, not recommended" | true            | false
}

// A line shows the design at this position in the ranking.
data Line { at: Size, note: Text = "" }
data Table { title: Text, lines: List<Line>, money: Money = :cost }

// A table gives its designs' full cost, or else what they add to today's. The case is the heading.
type Money = cost | extra

// Says whether a title tells the truth about the design at this position. It goes by the words that
// the engineer reads, and not by the columns of Section.
spec fn belongs_under(title: Str, comparison: Comparison, at: Int) -> Bool {
  if not 0 <= at < comparison.ranked.size { return false }

  within = is_within(comparison.ranked[at], comparison.limit)
  beaten = comparison.is_beaten[at]
  match title {
    "Recommended" =>
      within and comparison.advice is some(picks) and (at == picks.quietest or at == picks.cheapest)
    "Installed today" => comparison.installed == at
    "Steps within the limit" => within and steps.is_best_buy(at, comparison)
    "Best tradeoffs within the limit" => within and not beaten
    "Best tradeoffs above the limit, not recommended" => not within and not beaten
    "Beaten designs within the limit" => within and beaten
    "Beaten designs above the limit, not recommended" => not within and beaten
    else => false
  }
}

spec fn is_truthful(table: Table, comparison: Comparison) -> Bool {
  every line in table.lines { belongs_under(table.title, comparison, line.at) }
}

spec fn is_section(table: Table) -> Bool {
  any section in Section.all { table.title == section.title }
}

// Says whether the design has a line. Unless ties are listed, one with the same odds that costs no
// more may stand for it.
spec fn Report.shows(self, lines: [Line], at: Int) -> Bool {
  any line in lines {
    line.at == at or (not @detail.lists_ties and stands_for(@comparison.ranked, line.at, at))
  }
}

spec fn stands_for(ranked: [Rated], shown: Int, hidden: Int) -> Bool {
  ranked.get(shown) is some(a)
    and ranked.get(hidden) is some(b)
    and miss(a) == miss(b)
    and trip(a) == trip(b)
    and a.cost <= b.cost
}

pub fn write(comparison: Comparison, detail: Detail) -> Text {
  names = comparison.room.sensors.map(sensor => sensor.name)
  report = Report { comparison, names, detail }
  var text = report.summary()
  if comparison.advice is none {
    text.add("\nNothing is recommended: every design is above the limit.\n")
  }

  for table in report.tables() { text.add("\n{report.table_text(table)}") }

  text
}

fn Report.summary(self) -> Text {
  sensors = @names.size.with_noun("sensor", "sensors")
  shared = @comparison.room.shared_fault_count().with_noun("shared fault", "shared faults")
  designs = @comparison.ranked.size.with_noun("distinct design", "distinct designs")
  unbeaten = @comparison.is_beaten.count(is_beaten => not is_beaten)
  precision: Text = match @detail.notation {
    :rounded => "rounded up to {figures} figures"
    :exact => "exact"
    :one_in => "shown as 1 in N, with N rounded down to {one_in_figures} figures"
  }

  """
    {designs} from {sensors} and {shared}, {unbeaten.with_commas()} unbeaten on both odds.
    The limit for missed openings is {@limit_text()}.
    Odds are {precision}.
    Votes and wiring are taken never to fail, unless listed as shared faults.

    """
}

fn Report.limit_text(self) -> Text {
  limit = @comparison.limit.stated
  if @detail.notation is not :one_in or limit.units.is_zero() { return limit.exact_text() }
  "{limit.exact_text()} ({limit.one_in_text()})"
}

fn Report.tables(self) -> List<Table> {
  claim every table in result { is_truthful(table, @comparison) }
  claim if @comparison.advice is some(picks) {
    result.first() is some(table)
      and table.title == "Recommended"
      and table.lines == @recommended(picks)
  }

  claim if @comparison.installed is some(at) {
    any table in result {
      table.title == "Installed today" and table.lines == [@installed_line(at)]
    }
  }

  claim if @detail.lists_steps and @comparison.advice is not none {
    any table in result {
      table.title == "Steps within the limit"
        and table.money == :extra
        and table.lines == @step_lines()
    }
  }

  // No unbeaten design is left out of the tradeoffs, and nor is a beaten one if those are asked
  // for.
  claim every at in 0..@comparison.ranked.size {
    if @detail.lists_beaten or not @comparison.is_beaten[at] {
      any table in result { is_section(table) and @shows(table.lines, at) }
    }
  }

  var tables = List<Table>()
  if @comparison.advice is some(advice) {
    tables.push(Table { title: "Recommended", lines: @recommended(advice) })
  }

  if @comparison.installed is some(at) {
    tables.push(Table { title: "Installed today", lines: [@installed_line(at)] })
  }

  if @detail.lists_steps and @comparison.advice is not none {
    tables.push(Table { title: "Steps within the limit", lines: @step_lines(), money: :extra })
  }

  for section in Section.all {
    if section.is_beaten and not @detail.lists_beaten { continue }

    lines = @lines_for(section)
    if not lines.is_empty() { tables.push(Table { title: section.title, lines }) }
  }

  tables
}

// The way that odds are written has no say in the tables, or in their designs, order and notes.
pub proof fn notation_is_ignored(report: Report, notation: Notation) {
  spec rewritten = Report { ..report, detail: Detail { ..report.detail, notation } }
  claim rewritten.tables() == report.tables()
}

fn Report.recommended(self, advice: Advice) -> List<Line> {
  proved require @comparison.advice == advice
  claim any line in result { line.at == advice.quietest }
  claim any line in result { line.at == advice.cheapest }
  claim every line in result {
    (line.at == advice.quietest or line.at == advice.cheapest)
      and line.note.contains("fewest needless trips") == (line.at == advice.quietest)
      and line.note.contains("lowest cost") == (line.at == advice.cheapest)
      and line.note.contains("a dearer design beats it") == @comparison.is_beaten[line.at]
  }

  if advice.quietest == advice.cheapest {
    return [Line { at: advice.quietest, note: "fewest needless trips and lowest cost" }]
  }

  note = if @comparison.is_beaten[advice.cheapest] {
    "lowest cost, but a dearer design beats it"
  } else {
    "lowest cost"
  }

  // The prover has to be shown where in the note these words are.
  prove if @comparison.is_beaten[advice.cheapest] {
    appears_at(note, "a dearer design beats it", 17)
  }

  [Line { at: advice.quietest, note: "fewest needless trips" }, Line { at: advice.cheapest, note }]
}

fn Report.installed_line(self, at: Size) -> Line {
  claim result.at == at and @names_weak_points(result)
  claim if is_within(@comparison.ranked[at], @comparison.limit) {
    result.note.starts_with("within the limit")
  } else {
    result.note.starts_with("above the limit, not recommended")
  }

  is_allowed = @comparison.limit.allows(@comparison.ranked[at])
  verdict = if is_allowed { "within the limit" } else { "above the limit, not recommended" }
  @line_with_weak_points(at, verdict)
}

fn Report.step_lines(self) -> List<Line> {
  claim result.map(line => line.at) == steps.find(@comparison)
  claim every line in result {
    steps.is_best_buy(line.at, @comparison) and @names_weak_points(line)
  }

  steps.find(@comparison).map(at => @step_line(at))
}

fn Report.step_line(self, at: Size) -> Line {
  claim result.at == at and @names_weak_points(result)
  claim result.note.starts_with("keep as installed") == (@comparison.installed == at)

  rated = @comparison.ranked[at]
  to_buy = steps.sensors_to_buy(rated.design, @comparison.room).map(sensor => sensor.name)
  var note: Text = if @comparison.installed == at {
    "keep as installed"
  } else if to_buy.is_empty() {
    "rewire only"
  } else {
    "add {to_buy.join(", ")}"
  }

  if @comparison.installed is some(today)
      and rated.odds.miss.compare(@comparison.ranked[today].odds.miss) > 0 {
    note.add("; misses more than today")
  }

  @line_with_weak_points(at, note)
}

// Says whether the line's note ends with the faults that defeat its design, if there are any.
spec fn Report.names_weak_points(self, line: Line) -> Bool {
  rated = @comparison.ranked.get(line.at) else return false
  names =
    @comparison.room.faults.filter(fault => fault.defeats(rated.design)).map(fault => fault.name)
  names.is_empty() or line.note.bytes.ends_with("; defeated by ".bytes + names.join(", "))
}

fn Report.line_with_weak_points(self, at: Size, note: Str) -> Line {
  claim result.at == at and result.note.starts_with(note) and @names_weak_points(result)

  names = @weak_points(at)
  if names.is_empty() { return Line { at, note } }
  Line { at, note: "{note}; defeated by {names.join(", ")}" }
}

// Returns the names of the faults that defeat a design by themselves.
fn Report.weak_points(self, at: Size) -> List<Text> {
  design = @comparison.ranked[at].design
  @comparison.room.faults.filter(fault => fault.defeats(design)).map(fault => fault.name)
}

// Returns the positions of a section's designs, safest first.
fn Report.members(self, section: Section) -> List<Size> {
  claim every at in result { belongs_under(section.title, @comparison, at) }
  claim every at in 0..@comparison.ranked.size {
    if belongs_under(section.title, @comparison, at) { result.has(at) }
  }

  claim result.is_sorted()

  var members = List<Size>()
  for at, rated in @comparison.ranked {
    invariant members.is_sorted() and every earlier in members { earlier < at }

    if @comparison.is_beaten[at] != section.is_beaten { continue }
    if @comparison.limit.allows(rated) == section.is_within_limit { members.push(at) }
  }

  members
}

fn Report.lines_for(self, section: Section) -> List<Line> {
  claim every line in result { belongs_under(section.title, @comparison, line.at) }
  claim every at in 0..@comparison.ranked.size {
    if belongs_under(section.title, @comparison, at) { @shows(result, at) }
  }

  members = @members(section)
  if @detail.lists_ties { return members.map(at => Line { at }) }

  // Designs with the same odds are next to each other. The first is the cheapest, and stands for
  // all.
  proof first_of_run_stands_for_it(members, @comparison.ranked)
  members.chunks_by(at => @comparison.ranked[at].odds).map(line_for_ties)
}

fn line_for_ties(tied: [Size]) -> Line {
  others = tied.size - 1
  note: Text = if others == 0 { "" } else { "and {others.with_commas()} with the same odds" }
  Line { at: tied[0], note }
}

fn Report.table_text(self, table: Table) -> Text {
  proved require is_truthful(table, @comparison)

  headings: List<Text> = ["", "miss", "needless trip", table.money.name, "design"]
  rows = table.lines.map(line => @row(line, table.money))
  "{table.title}:\n{unicode.format_table([headings] + rows, [:left, :left, :left, :right])}"
}

// Says whether a text reads as these odds: as 1 in N, exactly, or else rounded up in its sixth
// figure.
spec fn Report.reads_as(self, text: [u8], units: Nat) -> Bool {
  odds = Chance { units, places: @comparison.limit.places }
  if @detail.notation is :one_in { return odds.reads_as_one_in(text) }

  written = meaning(text)
  if @detail.notation is :exact or units.value() == 0 { return written.versus(odds) == 0 }

  100_000 <= written.units <= 999_999
    and written.versus(odds) >= 0
    and Written { ..written, units: written.units - 1 }.versus(odds) < 0
}

// The empty first cell indents the row.
fn Report.row(self, line: Line, money: Money) -> List<Text> {
  claim result.size == 5
    and @reads_as(result[1], @comparison.ranked[line.at].odds.miss)
    and @reads_as(result[2], @comparison.ranked[line.at].odds.trip)

  rated = @comparison.ranked[line.at]
  formula = rated.design.describe(@names)
  amount = match money {
    :cost => rated.cost
    :extra => steps.extra_cost(line.at, @comparison)
  }

  [
    "",
    @odds_text(rated.odds.miss),
    @odds_text(rated.odds.trip),
    amount.text().with_commas(),
    if line.note.is_empty() { formula } else { "{formula}  [{line.note}]" },
  ]
}

fn Report.odds_text(self, units: Nat) -> Text {
  claim @reads_as(result, units)

  odds = Chance { units, places: @comparison.limit.places }
  match @detail.notation {
    :rounded => odds.rounded_text(figures)
    :exact => odds.exact_text()
    :one_in => odds.one_in_text()
  }
}
