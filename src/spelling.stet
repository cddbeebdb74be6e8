// Keys for comparing names that different people have heard and typed.
// They're stored, so a change here or in `text_search.fold` needs a migration of the old ones.
import text_search
import unicode

// Drops case, accents and punctuation. A dispatcher may type ü as u or as ue, and so Rüegg as Ruegg
// or as Rueegg. So no e counts after an a, an o or a u.
fn plain_words(text: Str) -> List<Text> {
  var plain = ""
  for char in text_search.fold(unicode.nfkd(unicode.fold_full(text))).chars {
    if is_dropped_e(char, plain) { continue }
    if unicode.is_letter(char) or char.is_digit() {
      plain.push_char(char)
    } else if unicode.category(char).label != "Mn" {
      plain.push(' ')
    }
  }

  plain.words().map(word => copy word)
}

fn is_dropped_e(char: Char, after: Str) -> Bool {
  char == 'e' and after.bytes.last() is some('a' | 'o' | 'u')
}

// Each word has a space on both sides, so one key is inside another only if its whole words are.
pub fn place_key(place: Str) -> Text? {
  words = plain_words(place)
  if words.is_empty() { none } else { " {words.join(" ")} " }
}

// A shorter place would be inside too many others, so it's only found by its `place_key`.
const min_letters = 4

// One of these keys is inside another if its place is anywhere in the other's, however either is
// broken into words. It isn't a spelling: Basel's is "baesel". It's stored as `place_letters`.
pub fn substring_key(place: Str) -> Text? {
  word = as_one_word(plain_words(place))
  if word.char_count() < min_letters { none } else { with_possible_es(word) }
}

// An e that began a word may now follow an a, an o or a u, and then it doesn't count either. So
// Grau Egg is "graugg", as Grauegg is.
fn as_one_word(words: [Text]) -> Text {
  var word = ""
  for char in words.join("").chars {
    if not is_dropped_e(char, word) { word.push_char(char) }
  }

  word
}

// Blaueggli is "blauggli" by now, in which "eggli" wouldn't be found. So this puts one e wherever
// any could have been dropped. That one stands for a whole run, so a run at the start is cut to
// one.
fn with_possible_es(word: Str) -> Text {
  start = max(word.skip(0, "e") - 1, 0)
  word[start..].replace("a", "ae").replace("o", "oe").replace("u", "ue")
}

// The words are sorted, since a family name may come first or last.
pub fn name_key(name: Str) -> Text? {
  words = plain_words(name)
  if words.is_empty() { none } else { words.sorted().join(" ") }
}

expect place_key(each("Piz Palü", "PIZ-PALUE", " piz  palu!")) == " piz palu "
expect substring_key(each("Hörnli-Hütte", "Hoernlihuette")) == "hoernlihuette"
expect substring_key(each("Grau Egg", "Grauegg")) == "graeuegg"
expect substring_key("Basel") == "baesel" and substring_key("Eeklo") == "ekloe"
expect name_key(each("Zoé Müller", "Mueller, Zoe")) == "muller zo"
expect place_key("?") is none and name_key("?") is none
