// Splits a name or a text into its parts, which spaces, punctuation and symbols set apart. Each of
// the other modules in this folder starts from those.
import text_search
import unicode

// An invisible character is dropped, and splits nothing.
pub fn written(name: Str) -> List<Text> {
  visible = unicode.split_where(name, char => unicode.is_default_ignorable(char)).join("")
  unicode
    .split_where(visible, char => is_separator(char))
    .filter(part => not part.is_empty())
    .map(part => Text(part))
}

// Unicode files the apostrophes U+02BB and U+02BC under letters.
fn is_separator(char: Char) -> Bool {
  char.is_space() or unicode.is_punctuation_or_symbol(char) or char is '\u{2bb}' | '\u{2bc}'
}

// A word can't have accents, so "Müller" would be typed as "muller" or "mueller".
pub fn unaccented(name: Str) -> List<Text> { typed(name).map(way => way.join("")) }

// The parts of each way to type a text. "Blé d’Or" has "ble", "d" and "or".
pub fn typed(text: Str) -> List<List<Text>> {
  var spelled_out = unicode.nfc(unicode.lower(text))
  for (letter, pair) in [("ä", "ae"), ("ö", "oe"), ("ü", "ue"), ("ø", "oe"), ("å", "aa")] {
    spelled_out = spelled_out.replace(letter, pair)
  }

  [written(text_search.fold(text)), written(text_search.fold(spelled_out))]
}
