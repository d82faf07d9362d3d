import ../reader { problem_with }

test "a comment can't swallow what an editor shows as the next line" {
  line_break = each("\r", "\u{b}", "\u{c}", "\u{85}", "\u{2028}", "\u{2029}")
  expect problem_with("#{line_break}shared s sensors=a stuck=0.5 trip=0") == :break_in_comment
  expect problem_with("# Nothing follows.{line_break} \n") is none
}

test "a # inside a word doesn't cut it short" {
  // On many keyboards, # is a 3 that was typed with the shift key down.
  expect problem_with("sensor b cost=1 trip=0 stuck=0.0#") == :bad_chance("0.0#")
  expect problem_with("shared s stuck=0.5 trip=0 sensors=a#2,b") == :unknown_sensor("a#2")
}

test "a comment can follow any kind of space, and can hold more # signs" {
  space = each(" ", "\t", "\u{a0}")
  expect problem_with("sensor é cost=1 stuck=0 trip=0{space}#part#2 # spare") is none
}
