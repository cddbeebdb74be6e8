// A number is drawn first, and then a way of writing it.
import sim

type Country = swiss | german | austrian | french | italian | british

// What's typed before the rest of the number. Italy's 0 is dialed from abroad too, and others
// aren't.
table starts(country: Country) -> List<Text> {
  :swiss    => ["", "0", "(0)"] + after_code("41", ["", "0", "(0)"])
  :german   => after_code("49", ["", "0", "(0)"])
  :austrian => after_code("43", ["", "0", "(0)"])
  :french   => after_code("33", ["", "0", "(0)"])
  :italian  => after_code("39", ["0", "(0)"])
  :british  => after_code("44", ["", "(0)"])
}

fn after_code(code: Str, zeros: [Str]) -> List<Text> {
  codes: List<Text> = ["+{code}", "(+{code})", "00{code}", "(00{code})", "+00{code}", code]
  codes.flat_map(typed => zeros.map(zero => "{typed}_{zero}"))
}

table dialed_start(country: Country) -> Str {
  :swiss    => "+41"
  :german   => "+49"
  :austrian => "+43"
  :french   => "+33"
  :italian  => "+390"
  :british  => "+44"
}

// A number that's pasted may have other spaces and dashes, and marks that can't be seen.
const gaps: List<Text> = [
  "",
  " ",
  "-",
  ".",
  "/",
  " - ",
  "\u{a0}",
  "\u{202f}",
  "\u{2013}",
  "\u{2011}",
]

const margins: List<Text> = ["", " ", "\u{a0}", "\u{202a}", "\u{200e}"]

type Rest = Int where 100_000_000 <= it <= 999_999_999

test "however a number is written, it's saved as it would be dialed from anywhere" (
  country: Country,
  rest: Rest,
) {
  digits = "{rest}"
  groups = "_{digits[..2]}_{digits[2..5]}_{digits[5..7]}_{digits[7..]}"
  for start in starts(country) {
    typed = (start + groups).replace("_", sim.one_of(gaps))
    expect normalize(sim.one_of(margins) + typed + sim.one_of(margins))
      == dialed_start(country) + digits
  }
}

// Returns none for a number that's refused, whatever the reason.
fn taken_as(typed: Str) -> Text? {
  normalize(typed) catch _ { none }
}

test "a number that's read from a call and typed in again is the same number" (typed: Text) {
  if taken_as(typed) is some(number) { expect normalize(number) == number }
}

// Codes of each length, for countries whose numbers are of many lengths.
const foreign_codes: List<Text> = ["1", "33", "43", "45", "47", "49", "65", "352", "376", "423"]

type Digit = Int where 0 <= it <= 9
type LastDigits = List<Digit> where 5 <= it.size <= 12

test "a foreign number that's typed without its + is never taken for another" (last: LastDigits) {
  national = "7" + last.map(digit => "{digit}").join("")
  for code in foreign_codes {
    dialed = "+{code}{national}"
    for start in ["+{code}", "00{code}"] { expect normalize("{start} {national}") == dialed }

    // One that's no longer than a Swiss number can't be told from one.
    for (start, swiss_digits) in [(copy code, 9), ("0", 10), ("(0)", 10)] {
      typed = start + sim.one_of(gaps) + national
      if typed.bytes.count(byte => byte.is_digit()) <= swiss_digits { continue }
      if taken_as(typed) is some(number) { expect number == dialed }
    }
  }
}

test "only ten digits with no 0, or more than ten with one, need a code" {
  size = each(3..=18)
  (plain, with_zero) = ("7".repeat(size), "0" + "7".repeat(size - 1))
  expect (taken_as(plain) is none) == (size == 10)
  expect (taken_as(with_zero) is none) == (size > 10)
  expect normalize(each("+", "00") + plain) succeeds
}
