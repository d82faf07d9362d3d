// Reads a formula such as "any(reed, all(hall, latch))". A formula is a sensor's name, or a vote on
// two or more formulas, and it names no sensor twice.

import scan
import ../designs { Design, SensorSet, Vote }
import ../room { Sensors }
import ./mistakes { Problem }
import ./names { mention_sensor }

// A vote whose closing bracket is still to come.
type OpenVote { vote: Vote, inputs: List<Design> = [] }

const word_ends = ascii_set("(), ")

// The open votes are kept in a list and not by recursion, so that no number of brackets can
// overflow the stack.
pub fn parse_formula(formula: Str, sensors: Sensors) -> Design {
  var input = scan.new(formula), open = List<OpenVote>()
  var mentioned: SensorSet = 0
  loop {
    if input.skip_to_token() is none { fail Problem.unbalanced_brackets }

    word = input.eat_until_one_of(word_ends)
    if word.is_empty() { fail Problem.expected_formula(input.rest) }
    if input.eat_token("(") {
      vote = Vote.all.first_where(known => known.word == word) else fail Problem.unknown_vote(word)
      open.push(OpenVote { vote })
      continue
    }

    var design = designs.single(mention_sensor(word, sensors, edit mentioned))
    while input.eat_token(")") {
      closed = open.pop() else fail Problem.unbalanced_brackets
      if closed.inputs.is_empty() { fail Problem.too_few_inputs(closed.vote) }
      design = designs.combine(closed.vote, closed.inputs + [design])
    }

    if input.skip_to_token() is none {
      if not open.is_empty() { fail Problem.unbalanced_brackets }
      return design
    }

    edit innermost = open.last() else fail Problem.leftover_text(input.rest)
    if not input.eat_token(",") { fail Problem.expected_comma(input.rest) }
    innermost.inputs.push(design)
  }
}
