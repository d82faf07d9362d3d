// Chooses what a report's tables say: which tables there are, and the designs and notes in each.

import ./advice { Advice, is_within }
import ./comparison { Comparison }
import ./steps
import ./tradeoffs { Rated, have_same_odds, is_safest_first, miss, trip }

// How much a report lists.
pub data Detail { lists_ties: Bool, lists_beaten: Bool, lists_steps: Bool }

// The kinds of table, in the order that they're printed.
pub table Kind  | title: Str                                        | money: Money {
  recommended   | "Recommended"                                     | :cost
  installed     | "Installed today"                                 | :cost
  steps         | "Steps within the limit"                          | :extra
  best_within   | "Best tradeoffs within the limit"                 | :cost
  best_above    | "Best tradeoffs above the limit, not recommended" | :cost
  beaten_within | "Beaten designs within the limit"                 | :cost
  beaten_above  | "Beaten designs above the limit, not recommended" | :cost
}

// A table gives its designs' full cost, or else what they add to today's. The case is the heading.
pub type Money = cost | extra

pub data Table { kind: Kind, lines: List<Line> }

// A line shows the design at this position in the ranking.
pub data Line { at: Size, note: Text = "" }

// Says whether a title tells the truth about the design at this position. It goes by the words that
// the engineer reads, and not by the kind that has that title.
spec fn belongs_under(title: Str, comparison: Comparison, at: Int) -> Bool {
  if not 0 <= at < comparison.ranked.size { return false }

  within = is_within(comparison.ranked[at], comparison.limit)
  beaten = comparison.is_beaten[at]
  match title {
    "Recommended" =>
      within and comparison.advice is some(picks) and (at == picks.quietest or at == picks.cheapest)
    "Installed today" => comparison.installed_at == at
    "Steps within the limit" => within and steps.is_best_buy(at, comparison)
    "Best tradeoffs within the limit" => within and not beaten
    "Best tradeoffs above the limit, not recommended" => not within and not beaten
    "Beaten designs within the limit" => within and beaten
    "Beaten designs above the limit, not recommended" => not within and beaten
    else => false
  }
}

pub spec fn is_truthful(table: Table, comparison: Comparison) -> Bool {
  every line in table.lines { belongs_under(table.kind.title, comparison, line.at) }
}

// A section lists the designs on one side of the limit that are beaten, or those that aren't.
spec fn is_section(table: Table) -> Bool {
  table.kind is :best_within | :best_above | :beaten_within | :beaten_above
}

// Says whether the design has a line. Unless ties are listed, one with the same odds that costs no
// more may stand for it.
spec fn shows(lines: [Line], at: Int, comparison: Comparison, detail: Detail) -> Bool {
  any line in lines {
    line.at == at or (not detail.lists_ties and stands_for(comparison.ranked, line.at, at))
  }
}

spec fn stands_for(ranked: [Rated], shown: Int, hidden: Int) -> Bool {
  ranked.get(shown) is some(a)
    and ranked.get(hidden) is some(b)
    and miss(a) == miss(b)
    and trip(a) == trip(b)
    and a.cost <= b.cost
}

// Returns the tables in the order that they're printed.
pub fn choose(comparison: Comparison, detail: Detail) -> List<Table> {
  claim every table in result { is_truthful(table, comparison) }
  claim if comparison.advice is some(picks) {
    result.first() is some(table)
      and table.kind.title == "Recommended"
      and table.lines == recommended_lines(picks, comparison)
  }

  claim if comparison.installed_at is some(at) {
    any table in result {
      table.kind.title == "Installed today" and table.lines == [installed_line(at, comparison)]
    }
  }

  claim if detail.lists_steps and comparison.advice is not none {
    any table in result {
      table.kind.title == "Steps within the limit"
        and table.kind.money == :extra
        and table.lines == step_lines(comparison)
    }
  }

  // No unbeaten design is left out of the tradeoffs, and nor is a beaten one if those are asked
  // for.
  claim every at in 0..comparison.ranked.size {
    if detail.lists_beaten or not comparison.is_beaten[at] {
      any table in result {
        is_section(table) and shows(table.lines, at, comparison, detail)
      }
    }
  }

  var tables = List<Table>()
  for kind in Kind.all {
    lines = lines_for(kind, comparison, detail)
    if not lines.is_empty() { tables.push(Table { kind, lines }) }
  }

  tables
}

// Returns no lines if the report has no table of this kind.
fn lines_for(kind: Kind, comparison: Comparison, detail: Detail) -> List<Line> {
  claim every line in result { belongs_under(kind.title, comparison, line.at) }

  match kind {
    :recommended => recommended_lines(comparison.advice else return [], comparison)
    :installed => [installed_line(comparison.installed_at else return [], comparison)]
    :steps if not detail.lists_steps or comparison.advice is none => []
    :steps => step_lines(comparison)
    :best_within => section_lines(comparison, detail, beaten: false, within: true)
    :best_above => section_lines(comparison, detail, beaten: false, within: false)
    :beaten_within | :beaten_above if not detail.lists_beaten => []
    :beaten_within => section_lines(comparison, detail, beaten: true, within: true)
    :beaten_above => section_lines(comparison, detail, beaten: true, within: false)
  }
}

fn recommended_lines(advice: Advice, comparison: Comparison) -> List<Line> {
  proved require comparison.advice == advice
  claim any line in result { line.at == advice.quietest }
  claim any line in result { line.at == advice.cheapest }
  claim every line in result {
    (line.at == advice.quietest or line.at == advice.cheapest)
      and line.note.contains("fewest needless trips") == (line.at == advice.quietest)
      and line.note.contains("lowest cost") == (line.at == advice.cheapest)
      and line.note.contains("a dearer design beats it") == comparison.is_beaten[line.at]
  }

  if advice.quietest == advice.cheapest {
    return [Line { at: advice.quietest, note: "fewest needless trips and lowest cost" }]
  }

  note = if comparison.is_beaten[advice.cheapest] {
    "lowest cost, but a dearer design beats it"
  } else {
    "lowest cost"
  }

  // The prover has to be shown where in the note these words are.
  prove if comparison.is_beaten[advice.cheapest] {
    appears_at(note, "a dearer design beats it", 17)
  }

  [Line { at: advice.quietest, note: "fewest needless trips" }, Line { at: advice.cheapest, note }]
}

fn installed_line(at: Size, comparison: Comparison) -> Line {
  claim result.at == at and names_weak_points(result, comparison)
  claim if is_within(comparison.ranked[at], comparison.limit) {
    result.note.starts_with("within the limit")
  } else {
    result.note.starts_with("above the limit, not recommended")
  }

  within = comparison.limit.has_within(comparison.ranked[at])
  verdict = if within { "within the limit" } else { "above the limit, not recommended" }
  line_with_weak_points(at, verdict, comparison)
}

fn step_lines(comparison: Comparison) -> List<Line> {
  claim result.map(line => line.at) == steps.find(comparison)
  claim every line in result {
    steps.is_best_buy(line.at, comparison) and names_weak_points(line, comparison)
  }

  steps.find(comparison).map(at => step_line(at, comparison))
}

fn step_line(at: Size, comparison: Comparison) -> Line {
  claim result.at == at and names_weak_points(result, comparison)
  claim result.note.starts_with("keep as installed") == (comparison.installed_at == at)

  rated = comparison.ranked[at]
  to_buy = steps.sensors_to_buy(rated.design, comparison.room).map(sensor => sensor.name)
  var note: Text = if comparison.installed_at == at {
    "keep as installed"
  } else if to_buy.is_empty() {
    "rewire only"
  } else {
    "add {to_buy.join(", ")}"
  }

  if comparison.installed_at is some(today)
      and rated.odds.miss.compare(comparison.ranked[today].odds.miss) > 0 {
    note.add("; misses more than today")
  }

  line_with_weak_points(at, note, comparison)
}

// Says whether the line's note ends with the faults that defeat its design, if there are any.
spec fn names_weak_points(line: Line, comparison: Comparison) -> Bool {
  rated = comparison.ranked.get(line.at) else return false
  names =
    comparison.room.faults.filter(fault => fault.defeats(rated.design)).map(fault => fault.name)
  names.is_empty() or line.note.bytes.ends_with("; defeated by ".bytes + names.join(", "))
}

fn line_with_weak_points(at: Size, note: Str, comparison: Comparison) -> Line {
  claim result.at == at and result.note.starts_with(note) and names_weak_points(result, comparison)

  names = weak_points(at, comparison)
  if names.is_empty() { return Line { at, note } }
  Line { at, note: "{note}; defeated by {names.join(", ")}" }
}

// Returns the names of the faults that defeat a design by themselves.
fn weak_points(at: Size, comparison: Comparison) -> List<Text> {
  design = comparison.ranked[at].design
  comparison.room.faults.filter(fault => fault.defeats(design)).map(fault => fault.name)
}

// Says whether the design at this position is beaten or not, and within the limit or not, as given.
spec fn is_in_section(at: Int, comparison: Comparison, beaten: Bool, within: Bool) -> Bool {
  0 <= at < comparison.ranked.size
    and comparison.is_beaten[at] == beaten
    and is_within(comparison.ranked[at], comparison.limit) == within
}

fn section_lines(comparison: Comparison, detail: Detail, beaten: Bool, within: Bool) -> List<Line> {
  claim every line in result { is_in_section(line.at, comparison, beaten, within) }
  claim every at in 0..comparison.ranked.size {
    if is_in_section(at, comparison, beaten, within) { shows(result, at, comparison, detail) }
  }

  members = section_members(comparison, beaten, within)
  if detail.lists_ties { return members.map(at => Line { at }) }
  lines_without_ties(members, comparison.ranked)
}

// Returns the positions of a section's designs, safest first.
fn section_members(comparison: Comparison, beaten: Bool, within: Bool) -> List<Size> {
  claim every at in result { is_in_section(at, comparison, beaten, within) }
  claim every at in 0..comparison.ranked.size {
    if is_in_section(at, comparison, beaten, within) { result.has(at) }
  }

  claim result.is_sorted()

  var members = List<Size>()
  for at, rated in comparison.ranked {
    invariant members.is_sorted() and every earlier in members { earlier < at }

    if comparison.is_beaten[at] != beaten { continue }
    if comparison.limit.has_within(rated) == within { members.push(at) }
  }

  members
}

// A design, and how many others after it in the ranking have the same odds.
data Tie { first: Size, others: Int = 0 }

// Designs with the same odds are next to each other. The first is the cheapest, and stands for all.
fn lines_without_ties(members: [Size], ranked: [Rated]) -> List<Line> {
  proved require is_safest_first(ranked), members.is_sorted()
  proved require every at in members { at < ranked.size }
  claim every line in result { members.has(line.at) }
  claim every at in members {
    any line in result { stands_for(ranked, line.at, at) }
  }

  var ties = List<Tie>()
  for done, at in members {
    invariant every tie in ties {
      any i in 0..done { members[i] == tie.first }
    }

    invariant every i in 0..done {
      any tie in ties { stands_for(ranked, tie.first, members[i]) }
    }

    if edit ties.last() is some(tie) and have_same_odds(ranked[tie.first], ranked[at]) {
      tie.others += 1
    } else {
      ties.push(Tie { first: at })
    }
  }

  ties.map(line_for_tie)
}

fn line_for_tie(tie: Tie) -> Line {
  if tie.others == 0 { return Line { at: tie.first } }
  Line { at: tie.first, note: "and {tie.others.with_commas()} with the same odds" }
}
