// What can be wrong with the officer's list, and the message for each.

import ../designs { Vote, max_sensors }

pub type Problem =
  | not_utf8
  | break_in_comment
  | unknown_line(Text)
  | bad_name(Text)
  | invisible_in_name(Char)
  | leading_accent(Char)
  | repeated_name(Text)
  | unknown_field(Text)
  | repeated_field(Text)
  | missing_field(Text)
  | bad_chance(Text)
  | chances_above_one
  | bad_cost(Text)
  | costs_too_large
  | too_many_sensors
  | unknown_sensor(Text)
  | repeated_sensor(Text)
  | bad_limit
  | repeated_limit
  | no_formula
  | unknown_vote(Text)
  | too_few_inputs(Vote)
  | unbalanced_brackets
  | expected_formula(Text)
  | expected_comma(Text)
  | leftover_text(Text)
  | repeated_installed
  | no_limit
  | no_sensors

fn Problem.message(self) -> LogLine {
  match self {
    :not_utf8 => "the list isn't UTF-8 text"
    :break_in_comment => "a comment runs on past a line break that isn't LF or CR LF"
    :unknown_line(word) => "a line begins with limit, sensor, shared or installed, not {word}"
    :bad_name(word) => "expected a name made of letters, digits, - and _, but found {word}"
    :invisible_in_name(char) => "a name can't have the invisible character U+{Int(char).hex(4)}"
    :leading_accent(char) => "a name can't begin with the accent U+{Int(char).hex(4)}"
    :repeated_name(name) => "the name {name} is already taken"
    :unknown_field(word) => "{word} isn't one of this line's fields, which are written FIELD=VALUE"
    :repeated_field(field) => "the field {field} is given twice"
    :missing_field(field) => "the field {field} is missing"
    :bad_chance(text) => "{text} isn't a chance from 0 to 1, such as 0.002, 2e-3 or 0.2%"
    :chances_above_one => "stuck and trip add up to more than 1, but they never happen at once"
    :bad_cost(text) => "{text} isn't a cost of 0 or more with up to two decimals, such as 24.50"
    :costs_too_large => "the costs are too large to add up"
    :too_many_sensors => "there can't be more than {max_sensors} sensors"
    :unknown_sensor(name) => "no sensor above this line is named {name}"
    :repeated_sensor(name) => "the sensor {name} is listed twice"
    :bad_limit => "expected one chance after limit, as in: limit 1e-4"
    :repeated_limit => "the limit is given twice"
    :no_formula => "expected a formula after installed, as in: installed any(reed, hall)"
    :unknown_vote(word) => "a vote is any, all or majority, not {word}"
    :too_few_inputs(vote) => "the vote {vote.word} needs two or more inputs"
    :unbalanced_brackets => "the formula's brackets don't balance"
    :expected_formula(text) => "expected a sensor or a vote, but found {text}"
    :expected_comma(text) => "expected a comma or a closing bracket, but found {text}"
    :leftover_text(text) => "expected the formula to end, but found {text}"
    :repeated_installed => "the installed wiring is given twice"
    :no_limit => "the limit for missed openings is missing, as in: limit 1e-4"
    :no_sensors => "no sensors are listed"
  }
}

// `line` is none if the problem is with the list as a whole.
pub data Mistake { line: Int?, problem: Problem }

pub Mistake is Shown {
  fn text(self) -> LogLine {
    if @line is some(number) { "line {number}: {@problem.message()}" } else { @problem.message() }
  }
}
