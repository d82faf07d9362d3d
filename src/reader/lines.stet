// Cuts a line of the list into its words, its fields and its comment.

import unicode
import ./mistakes { Problem }

// An editor may start a new line where `lines` doesn't. If a comment ran on there, a fault that the
// officer can see in the list would be left out of the odds.
pub fn words_before_comment(line: Str) -> List<Str> {
  (content, comment) = cut_comment(unicode.trim(line))
  if comment.chars.any(is_line_break) { fail Problem.break_in_comment }
  unicode.words(content)
}

// Only a # that begins a word begins a comment. One inside a word may be a slip, and what's before
// it could pass for the whole word, as "0.0" would for "0.0#".
pub fn cut_comment(line: Str) -> (Str, Str) {
  var begins_word = true
  for (at, char) in unicode.char_indices(line) {
    if begins_word and char == '#' { return (line[..at], line[at..]) }
    begins_word = char.is_space()
  }

  (line, "")
}

fn is_line_break(char: Char) -> Bool {
  char is '\r' | '\u{b}' | '\u{c}' | '\u{85}' | '\u{2028}' | '\u{2029}'
}

// A line's FIELD=VALUE words. No field has a default, so a forgotten chance can't pass for 0.
pub type Fields { values: Map<Text, Text> }

pub fn Fields.parse(words: [Str], allowed: [Str]) -> Fields {
  var values = Map<Text, Text>()
  for word in words {
    (field, some(value)) = word.cut('=') else fail Problem.unknown_field(word)
    if not allowed.has(field) { fail Problem.unknown_field(word) }
    if values.has(field) { fail Problem.repeated_field(field) }
    values[field] = value
  }

  Fields { values }
}

pub fn Fields.get(self, field: Str) -> Text {
  @values.get(field) else fail Problem.missing_field(field)
}
