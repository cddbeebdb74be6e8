// A name is drawn letter by letter, and then typed by two people in ways of their own.
import sim

// Each list has the ways to type one letter. There are few, so that they often meet.
const letters: List<List<Text>> = [
  ["a", "A", "à", "å"],
  ["e", "E", "é", "ë", "e\u{301}"],
  ["i", "I", "ı", "İ"],
  ["o", "ô"],
  ["u", "ù"],
  ["ä", "Ä", "a\u{308}", "ae", "a", "æ"],
  ["ö", "Ö", "oe", "o", "ø", "Ø", "œ", "Œ"],
  ["ü", "Ü", "ue", "UE", "u"],
  ["c", "ç", "č"],
  ["d", "đ", "Đ"],
  ["l", "ł", "Ł"],
  ["ss", "ß"],
]

const gaps: List<Text> = [" ", "-", ", ", "'", "’", "ʼ", "\u{a0}"]

type Letter = Int where 0 <= it < letters.size
type Word = List<Letter> where 1 <= it.size <= 8

fn typed(words: [List<Letter>]) -> Text {
  words.map(word => word.map(letter => sim.one_of(letters[letter])).join("")).join(sim.one_of(gaps))
}

test "a place or a name has one key, however its letters are typed" (first: Word, second: Word) {
  expect place_key(typed([first, second])) is some(key) and place_key(typed([first, second])) == key
  expect name_key(typed([first, second])) is some(name) and name_key(typed([second, first])) == name
}

// Keys that dropped too much would pass the test above.
test "names that differ by another letter have different keys" (start: Word, end: Word) {
  (one, other) = each((0, 2), (3, 4), (6, 7), (8, 9), (10, 11))
  expect name_key(typed([start + [one] + end])) != name_key(typed([start + [other] + end]))
}
