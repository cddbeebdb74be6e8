// Keys for comparing names that different people have heard and typed.
// They're stored, so a change here or in `text_search.fold` needs a migration of the old ones.
import text_search
import unicode

// Drops case, accents and punctuation. A dispatcher may type ü as u or as ue, and so Rüegg as Ruegg
// or as Rueegg. So no e counts after an a, an o or a u.
fn plain_words(text: Str) -> List<Text> {
  var plain = ""
  for char in text_search.fold(unicode.nfkd(unicode.fold_full(text))).chars {
    if char == 'e' and plain.bytes.last() is some('a' | 'o' | 'u') { continue }
    if unicode.is_letter(char) or char.is_digit() {
      plain.push_char(char)
    } else if unicode.category(char).label != "Mn" {
      plain.push(' ')
    }
  }

  plain.words().map(word => copy word)
}

// Each word has a space on both sides, so one key is inside another only if its whole words are.
pub fn place_key(place: Str) -> Text? {
  words = plain_words(place)
  if words.is_empty() { none } else { " {words.join(" ")} " }
}

// The words are sorted, since a family name may come first or last.
pub fn name_key(name: Str) -> Text? {
  words = plain_words(name)
  if words.is_empty() { none } else { words.sorted().join(" ") }
}

expect place_key(each("Piz Palü", "PIZ-PALUE", " piz  palu!")) == " piz palu "
expect name_key(each("Zoé Müller", "Mueller, Zoe")) == "muller zo"
expect place_key("?") is none and name_key("?") is none
