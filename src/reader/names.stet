// What a sensor or a shared fault may be called, and when two names are the same.

import unicode
import ../designs { SensorIndex, SensorSet }
import ../room { Sensors }
import ./mistakes { Problem }

// The names that a list's lines have given to sensors and shared faults.
pub type TakenNames { keys: Set<Text> }

pub fn TakenNames.new() -> TakenNames { TakenNames { keys: Set() } }

// Accepts a new name, which no later line may use. A name has no punctuation that could make a
// design's formula ambiguous, and nothing invisible that could let one sensor pass for two.
pub fn TakenNames.add(edit self, name: Str) {
  for char in name.chars {
    if unicode.is_default_ignorable(char) { fail Problem.invisible_in_name(char) }
  }

  if not name.chars.all(is_name_char) { fail Problem.bad_name(name) }
  refuse_leading_accent(name)
  if not @keys.add(name_key(name)) { fail Problem.repeated_name(name) }
}

// Returns the named sensor, and adds it to those that its line has mentioned so far.
pub fn mention_sensor(name: Str, sensors: Sensors, edit mentioned: SensorSet) -> SensorIndex {
  // A mention has to match a name that was accepted, so it isn't checked as a new name is. But a
  // leading accent could get through that way: the capital of the accent U+0345 is the Greek letter
  // iota, so the two have the same key, and a sensor's name may begin with an iota.
  refuse_leading_accent(name)

  key = name_key(name)
  index = sensors.find_where(sensor => name_key(sensor.name) == key)
    else fail Problem.unknown_sensor(name)
  if designs.is_member(index, mentioned) { fail Problem.repeated_sensor(name) }
  mentioned |= designs.only(index)
  index
}

fn is_name_char(char: Char) -> Bool {
  unicode.is_letter(char) or is_accent(char) or unicode.is_digit(char) or char is '-' | '_'
}

fn is_accent(char: Char) -> Bool { unicode.category(char) is :nonspacing_mark | :spacing_mark }

// With nothing to sit on, an accent can hardly be seen.
fn refuse_leading_accent(name: Str) {
  if name.chars.first() is some(char) and is_accent(char) { fail Problem.leading_accent(char) }
}

const dot_above = '\u{307}'

// Two names are one if they have the same key. A list doesn't say whether it's in Turkish, where
// the capital of i is İ and that of ı is I, so all four are one letter.
fn name_key(name: Str) -> Text {
  var key = "", is_on_i = false

  // Here İ has become an i and a dot, though an accent below would come between the two.
  for char in unicode.nfd(unicode.name_key(name)).chars {
    if is_on_i and char == dot_above { continue }

    key.push_char(if char == 'ı' { 'i' } else { char })
    is_on_i = (char is 'i' | 'ı') or (is_on_i and goes_before_dot(char))
  }

  key
}

// Says whether this is an accent that Unicode puts before a dot above, whichever was typed first.
fn goes_before_dot(char: Char) -> Bool { unicode.nfd("{dot_above}{char}") == "{char}{dot_above}" }
