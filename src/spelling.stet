// Keys for comparing names that different people have heard and typed.
// They're stored, so a change here or in `text_search.fold` needs a migration of the old ones.
import text_search
import unicode

// Drops case, accents and punctuation. A dispatcher may type ü as u or as ue, and so Rüegg as Ruegg
// or as Rueegg. So no e counts after an a, an o or a u.
fn plain_words(text: Str) -> List<Text> {
  var plain = ""
  for char in text_search.fold(unicode.nfkd(unicode.fold_full(text))).chars {
    if is_dropped_e(char, plain) { continue }
    if unicode.is_letter(char) or char.is_digit() {
      plain.push_char(char)
    } else if unicode.category(char).label != "Mn" {
      plain.push(' ')
    }
  }

  plain.words().map(word => copy word)
}

fn is_dropped_e(char: Char, after: Str) -> Bool {
  char == 'e' and after.bytes.last() is some('a' | 'o' | 'u')
}

// Each word has a space on both sides, so one key is inside another only if its whole words are.
pub fn place_key(place: Str) -> Text? {
  words = plain_words(place)
  if words.is_empty() { none } else { " {words.join(" ")} " }
}

// A shorter place would be inside too many others, so it's only found by its `place_key`.
const min_letters = 4

// Returns the place as one word, which may be anywhere in another's.
pub fn place_letters(place: Str) -> Text? {
  var word = ""
  for char in plain_words(place).join("").chars {
    if not is_dropped_e(char, word) { word.push_char(char) }
  }

  if word.char_count() < min_letters { return none }

  // Another place may begin with an e that was dropped, as Eggli does in Blaueggli. So one is put
  // back wherever there could have been any, and no place begins with more than one.
  start = max(word.skip(0, "e") - 1, 0)
  word[start..].replace("a", "ae").replace("o", "oe").replace("u", "ue")
}

// The words are sorted, since a family name may come first or last.
pub fn name_key(name: Str) -> Text? {
  words = plain_words(name)
  if words.is_empty() { none } else { words.sorted().join(" ") }
}

expect place_key(each("Piz Palü", "PIZ-PALUE", " piz  palu!")) == " piz palu "
expect place_letters(each("Hörnli-Hütte", "Hoernlihuette")) == "hoernlihuette"
expect name_key(each("Zoé Müller", "Mueller, Zoe")) == "muller zo"
expect place_key("?") is none and name_key("?") is none
