// Phone numbers, which are how a caller who rings again is recognized.
import unicode

pub type Refusal = not_a_number | needs_code

// Returns one spelling for all the usual ways of writing a number, which is also the one that a
// dispatcher rings back. It begins with + and the country's code, unless it's a short one like
// 1414.
pub fn normalize(typed: Str) -> Text {
  dialed = if needs_bracketed_zero(typed) { typed } else { typed.replace("(0)", "") }
  keyed = keys_of(dialed) else fail Refusal.not_a_number
  number = with_code(keyed)
  if not has_usual_size(keyed) or not has_usual_size(number) { fail Refusal.not_a_number }
  number
}

fn has_usual_size(number: Str) -> Bool { 3 <= number.trim_prefix("+").size <= 20 }

// A "(0)" isn't dialed after a country's code, apart from Italy's.
fn needs_bracketed_zero(typed: Str) -> Bool {
  keys_of(typed.cut_text("(0)").0) is some(before)
    and (before.is_empty() or without_zeros(before.trim_prefix("+")) == "39")
}

// Returns the digits, and a + that comes before them.
fn keys_of(typed: Str) -> Text? {
  var keys = ""
  for char in typed.chars {
    if char.is_digit() or (char == '+' and keys.is_empty()) {
      keys.push_char(char)
    } else if not is_separator(char) {
      return none
    }
  }

  keys
}

// A number that's pasted may have any dash, and marks that can't be seen.
fn is_separator(char: Char) -> Bool {
  char.is_space()
    or char is '.' | '/' | '(' | ')'
    or unicode.category(char).label == "Pd"
    or unicode.is_default_ignorable(char)
}

type Form = short | swiss | starts_with_code | unknown_country

// How to read a number that begins with neither + nor 00. The count of digits includes its 0.
table form_of(starts_with_zero: Bool, digits: Size) -> Form {
  true  | 0..=10 => :swiss             // 079 123 45 67
  true  | _      => :unknown_country   // 0171 1234567
  false | 0..=8  => :short             // 1414
  false | 9      => :swiss             // 79 123 45 67
  false | 10     => :unknown_country   // 423 791 23 46
  false | _      => :starts_with_code  // 49 171 1234567
}

fn with_code(keyed: Str) -> Text {
  if keyed.starts_with("+") or keyed.starts_with("00") {
    return international(keyed.trim_prefix("+"))
  }

  match form_of(keyed.starts_with("0"), keyed.size) {
    :short => keyed
    :swiss => international("41{keyed}")
    :starts_with_code => international(keyed)
    :unknown_country => fail Refusal.needs_code
  }
}

// In these countries, people often leave in a 0 that's only dialed at home.
const codes_with_home_zero = ["41", "33", "43", "49"]

fn international(digits: Str) -> Text {
  number = without_zeros(digits)
  for code in codes_with_home_zero {
    if number.strip_prefix(code) is some(rest) { return "+{code}{without_zeros(rest)}" }
  }

  "+{number}"
}

fn without_zeros(digits: Str) -> Str { digits[digits.skip(0, "0")..] }

test "every spelling of a Swiss number is the same number" {
  typed = each(
    "079 123 45 67",
    "079/123.45.67",
    "(079) 123-45-67",
    "(0)79 123 45 67",
    " +41 79 123 45 67 ",
    "+41 (0)79 123 45 67",
    "+41 079 123 45 67",
    "0041791234567",
    "41791234567",
  )
  expect normalize(typed) == "+41791234567"
}

expect normalize("0049 171 1234567") == "+491711234567"
expect normalize("1414") == "1414"
expect normalize(each("423 791 23 46", "423 (0)791 23 46", "0171 1234567")) fails :needs_code
expect normalize(each("", "+", "12", "+410", "0000", "unknown", "079 123+45")) fails :not_a_number
