// Chooses what a report's tables say: which tables there are, and the designs and notes in each.

part proofs/tables

import ./advice { Advice, is_within }
import ./comparison { Comparison }
import ./steps
import ./tradeoffs { Rated, is_safest_first, miss, trip }

// How much a report lists.
pub data Detail { lists_ties: Bool, lists_beaten: Bool, lists_steps: Bool }

table Section   | title: Str                                        | is_beaten: Bool | is_within_limit: Bool {
  best_within   | "Best tradeoffs within the limit"                 | false           | true
  best_above    | "Best tradeoffs above the limit, not recommended" | false           | false
  beaten_within | "Beaten designs within the limit"                 | true            | true
  beaten_above  | "Beaten designs above the limit, not recommended" | true            | false
}

// A line shows the design at this position in the ranking.
pub data Line { at: Size, note: Text = "" }
pub data Table { title: Text, lines: List<Line>, money: Money = :cost }

// A table gives its designs' full cost, or else what they add to today's. The case is the heading.
pub type Money = cost | extra

// Says whether a title tells the truth about the design at this position. It goes by the words that
// the engineer reads, and not by the columns of Section.
spec fn belongs_under(title: Str, comparison: Comparison, at: Int) -> Bool {
  if not 0 <= at < comparison.ranked.size { return false }

  within = is_within(comparison.ranked[at], comparison.limit)
  beaten = comparison.is_beaten[at]
  match title {
    "Recommended" =>
      within and comparison.advice is some(picks) and (at == picks.quietest or at == picks.cheapest)
    "Installed today" => comparison.installed == at
    "Steps within the limit" => within and steps.is_best_buy(at, comparison)
    "Best tradeoffs within the limit" => within and not beaten
    "Best tradeoffs above the limit, not recommended" => not within and not beaten
    "Beaten designs within the limit" => within and beaten
    "Beaten designs above the limit, not recommended" => not within and beaten
    else => false
  }
}

pub spec fn is_truthful(table: Table, comparison: Comparison) -> Bool {
  every line in table.lines { belongs_under(table.title, comparison, line.at) }
}

spec fn is_section(table: Table) -> Bool {
  any section in Section.all { table.title == section.title }
}

// Says whether the design has a line. Unless ties are listed, one with the same odds that costs no
// more may stand for it.
spec fn shows(lines: [Line], at: Int, comparison: Comparison, detail: Detail) -> Bool {
  any line in lines {
    line.at == at or (not detail.lists_ties and stands_for(comparison.ranked, line.at, at))
  }
}

spec fn stands_for(ranked: [Rated], shown: Int, hidden: Int) -> Bool {
  ranked.get(shown) is some(a)
    and ranked.get(hidden) is some(b)
    and miss(a) == miss(b)
    and trip(a) == trip(b)
    and a.cost <= b.cost
}

// Returns the tables in the order that they're printed.
pub fn choose(comparison: Comparison, detail: Detail) -> List<Table> {
  claim every table in result { is_truthful(table, comparison) }
  claim if comparison.advice is some(picks) {
    result.first() is some(table)
      and table.title == "Recommended"
      and table.lines == recommended_lines(picks, comparison)
  }

  claim if comparison.installed is some(at) {
    any table in result {
      table.title == "Installed today" and table.lines == [installed_line(at, comparison)]
    }
  }

  claim if detail.lists_steps and comparison.advice is not none {
    any table in result {
      table.title == "Steps within the limit"
        and table.money == :extra
        and table.lines == step_lines(comparison)
    }
  }

  // No unbeaten design is left out of the tradeoffs, and nor is a beaten one if those are asked
  // for.
  claim every at in 0..comparison.ranked.size {
    if detail.lists_beaten or not comparison.is_beaten[at] {
      any table in result {
        is_section(table) and shows(table.lines, at, comparison, detail)
      }
    }
  }

  var tables = List<Table>()
  if comparison.advice is some(advice) {
    tables.push(Table { title: "Recommended", lines: recommended_lines(advice, comparison) })
  }

  if comparison.installed is some(at) {
    tables.push(Table { title: "Installed today", lines: [installed_line(at, comparison)] })
  }

  if detail.lists_steps and comparison.advice is not none {
    tables.push(Table {
      title: "Steps within the limit",
      lines: step_lines(comparison),
      money: :extra,
    })
  }

  for section in Section.all {
    if section.is_beaten and not detail.lists_beaten { continue }

    lines = lines_for(section, comparison, detail)
    if not lines.is_empty() { tables.push(Table { title: section.title, lines }) }
  }

  tables
}

fn recommended_lines(advice: Advice, comparison: Comparison) -> List<Line> {
  proved require comparison.advice == advice
  claim any line in result { line.at == advice.quietest }
  claim any line in result { line.at == advice.cheapest }
  claim every line in result {
    (line.at == advice.quietest or line.at == advice.cheapest)
      and line.note.contains("fewest needless trips") == (line.at == advice.quietest)
      and line.note.contains("lowest cost") == (line.at == advice.cheapest)
      and line.note.contains("a dearer design beats it") == comparison.is_beaten[line.at]
  }

  if advice.quietest == advice.cheapest {
    return [Line { at: advice.quietest, note: "fewest needless trips and lowest cost" }]
  }

  note = if comparison.is_beaten[advice.cheapest] {
    "lowest cost, but a dearer design beats it"
  } else {
    "lowest cost"
  }

  // The prover has to be shown where in the note these words are.
  prove if comparison.is_beaten[advice.cheapest] {
    appears_at(note, "a dearer design beats it", 17)
  }

  [Line { at: advice.quietest, note: "fewest needless trips" }, Line { at: advice.cheapest, note }]
}

fn installed_line(at: Size, comparison: Comparison) -> Line {
  claim result.at == at and names_weak_points(result, comparison)
  claim if is_within(comparison.ranked[at], comparison.limit) {
    result.note.starts_with("within the limit")
  } else {
    result.note.starts_with("above the limit, not recommended")
  }

  is_allowed = comparison.limit.allows(comparison.ranked[at])
  verdict = if is_allowed { "within the limit" } else { "above the limit, not recommended" }
  line_with_weak_points(at, verdict, comparison)
}

fn step_lines(comparison: Comparison) -> List<Line> {
  claim result.map(line => line.at) == steps.find(comparison)
  claim every line in result {
    steps.is_best_buy(line.at, comparison) and names_weak_points(line, comparison)
  }

  steps.find(comparison).map(at => step_line(at, comparison))
}

fn step_line(at: Size, comparison: Comparison) -> Line {
  claim result.at == at and names_weak_points(result, comparison)
  claim result.note.starts_with("keep as installed") == (comparison.installed == at)

  rated = comparison.ranked[at]
  to_buy = steps.sensors_to_buy(rated.design, comparison.room).map(sensor => sensor.name)
  var note: Text = if comparison.installed == at {
    "keep as installed"
  } else if to_buy.is_empty() {
    "rewire only"
  } else {
    "add {to_buy.join(", ")}"
  }

  if comparison.installed is some(today)
      and rated.odds.miss.compare(comparison.ranked[today].odds.miss) > 0 {
    note.add("; misses more than today")
  }

  line_with_weak_points(at, note, comparison)
}

// Says whether the line's note ends with the faults that defeat its design, if there are any.
spec fn names_weak_points(line: Line, comparison: Comparison) -> Bool {
  rated = comparison.ranked.get(line.at) else return false
  names =
    comparison.room.faults.filter(fault => fault.defeats(rated.design)).map(fault => fault.name)
  names.is_empty() or line.note.bytes.ends_with("; defeated by ".bytes + names.join(", "))
}

fn line_with_weak_points(at: Size, note: Str, comparison: Comparison) -> Line {
  claim result.at == at and result.note.starts_with(note) and names_weak_points(result, comparison)

  names = weak_points(at, comparison)
  if names.is_empty() { return Line { at, note } }
  Line { at, note: "{note}; defeated by {names.join(", ")}" }
}

// Returns the names of the faults that defeat a design by themselves.
fn weak_points(at: Size, comparison: Comparison) -> List<Text> {
  design = comparison.ranked[at].design
  comparison.room.faults.filter(fault => fault.defeats(design)).map(fault => fault.name)
}

// Returns the positions of a section's designs, safest first.
fn members_of(section: Section, comparison: Comparison) -> List<Size> {
  claim every at in result { belongs_under(section.title, comparison, at) }
  claim every at in 0..comparison.ranked.size {
    if belongs_under(section.title, comparison, at) { result.has(at) }
  }

  claim result.is_sorted()

  var members = List<Size>()
  for at, rated in comparison.ranked {
    invariant members.is_sorted() and every earlier in members { earlier < at }

    if comparison.is_beaten[at] != section.is_beaten { continue }
    if comparison.limit.allows(rated) == section.is_within_limit { members.push(at) }
  }

  members
}

fn lines_for(section: Section, comparison: Comparison, detail: Detail) -> List<Line> {
  claim every line in result { belongs_under(section.title, comparison, line.at) }
  claim every at in 0..comparison.ranked.size {
    if belongs_under(section.title, comparison, at) { shows(result, at, comparison, detail) }
  }

  members = members_of(section, comparison)
  if detail.lists_ties { return members.map(at => Line { at }) }

  // Designs with the same odds are next to each other. The first is the cheapest, and stands for
  // all.
  proof first_of_run_stands_for_it(members, comparison.ranked)
  members.chunks_by(at => comparison.ranked[at].odds).map(line_for_ties)
}

fn line_for_ties(tied: [Size]) -> Line {
  others = tied.size - 1
  note: Text = if others == 0 { "" } else { "and {others.with_commas()} with the same odds" }
  Line { at: tied[0], note }
}
