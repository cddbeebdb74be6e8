// Phone numbers, which are how a caller who rings again is recognized.

// Returns one spelling for all the usual ways of writing a number, or none if it isn't one. A
// number with one leading 0 is Swiss.
pub fn normalize(typed: Str) -> Text? {
  var digits = ""
  compact = typed.trim().replace("(0)", if typed.trim().starts_with("(0)") { "0" } else { "" })
  for char in compact.trim_prefix("+").chars {
    if char.is_digit() { digits.push_char(char) } else if not is_separator(char) { return none }
  }

  if not (3 <= digits.size <= 20) { return none }
  if compact.starts_with("+") { return international(digits) }
  if digits.strip_prefix("00") is some(rest) { return international(rest) }
  if digits.strip_prefix("0") is some(rest) { return "+41{rest}" }
  if digits.size == 11 and digits.starts_with("41") { return "+{digits}" }
  digits
}

fn is_separator(char: Char) -> Bool { char.is_space() or char is '-' | '.' | '/' | '(' | ')' }

// People often leave a Swiss number's 0 in after the country's code.
fn international(digits: Str) -> Text {
  if digits.strip_prefix("410") is some(rest) { "+41{rest}" } else { "+{digits}" }
}

test "every spelling of a Swiss number is the same number" {
  typed = each(
    "079 123 45 67",
    "079/123.45.67",
    "(079) 123-45-67",
    "(0)79 123 45 67",
    " +41 79 123 45 67 ",
    "+41 (0)79 123 45 67",
    "+41 079 123 45 67",
    "0041791234567",
    "41791234567",
  )
  expect normalize(typed) == "+41791234567"
}

expect normalize("0049 171 1234567") == "+491711234567"
expect normalize("1414") == "1414"
expect normalize(each("", "+", "12", "unknown", "079 123+45")) is none
