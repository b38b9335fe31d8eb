// What counts in a variety's name, and what only depends on who typed it. The draw and the
// fingerprint use none of this, but the name as it was entered.
import text_search
import unicode

// A shorter part of a name, such as "Red", is too often in a word by chance.
const min_part_size = 4

// Two names are one variety just if they have the same key. "King’s Gold" has the key "kingsgold".
// Breeders' codes differ by where their digits are parted, so "KW 1/23" has "kw1-23".
pub fn key(name: Str) -> Text {
  var joined = "", ends_in_digit = false
  for part in parts(name) {
    chars = part.char_list()
    if ends_in_digit and unicode.is_digit(chars[0]) { joined.push('-') }
    joined.add(part)
    ends_in_digit = unicode.is_digit(chars[chars.size - 1])
  }

  unicode.name_key(joined)
}

// Splits a name at spaces, punctuation and symbols. An invisible character is dropped, and splits
// nothing.
fn parts(name: Str) -> List<Text> {
  visible = unicode.split_where(name, char => unicode.is_default_ignorable(char)).join("")
  unicode
    .split_where(visible, char => is_separator(char))
    .filter(part => not part.is_empty())
    .map(part => Text(part))
}

// Unicode files the apostrophes U+02BB and U+02BC under letters.
fn is_separator(char: Char) -> Bool {
  char.is_space() or unicode.is_punctuation_or_symbol(char) or char is '\u{2bb}' | '\u{2bc}'
}

// A word can't have accents, so "Müller" would be typed as "muller" or "mueller".
pub fn unaccented(name: Str) -> List<Text> { folded_parts(name).map(folded => folded.join("")) }

// The parts of each way to type a text. "Blé d’Or" has "ble", "d" and "or".
fn folded_parts(text: Str) -> List<List<Text>> {
  var spelled_out = unicode.nfc(unicode.lower(text))
  for (letter, typed) in [("ä", "ae"), ("ö", "oe"), ("ü", "ue"), ("ø", "oe"), ("å", "aa")] {
    spelled_out = spelled_out.replace(letter, typed)
  }

  [parts(text_search.fold(text)), parts(text_search.fold(spelled_out))]
}

// Says whether one of the unaccented names is set apart in the text. One letter has to be a whole
// part, or a variety "V" would rule out a stage "V6".
pub fn names_any(text: Str, names: Set<Text>) -> Bool {
  folded_parts(text).any(whole => whole.any(part => names.has(part)))
    or folded_parts(hyphenated(text)).any(pieces => has_run_in(pieces, names))
}

// "NDVIOfBirch2" becomes "NDVI-Of-Birch-2". Scripts with no capitals often have no spaces either,
// so each of their letters is set apart.
fn hyphenated(text: Str) -> Text {
  chars = unicode.nfc(text).char_list()
  var parted = ""
  for at, char in chars {
    if chars.get(at - 1) is some(before) and not runs_on(before, char, chars.get(at + 1)) {
      parted.push('-')
    }

    parted.push_char(char)
  }

  parted
}

// Says whether `char` carries on the word or the number that `before` is in.
fn runs_on(before: Char, char: Char, after: Char?) -> Bool {
  if unicode.is_digit(char) { return unicode.is_digit(before) }
  if unicode.is_lower(char) { return unicode.is_lower(before) or unicode.is_upper(before) }
  is_capitalized = after is some(next) and unicode.is_lower(next)
  unicode.is_upper(char) and unicode.is_upper(before) and not is_capitalized
}

// The pieces "vs" and "birch" have the runs "vs", "vsbirch" and "birch". One letter isn't a run.
fn has_run_in(pieces: [Text], names: Set<Text>) -> Bool {
  for start in 0..pieces.size {
    var run = ""
    for piece in pieces[start..] {
      run.add(piece)
      if run.size > 1 and names.has(run) { return true }
    }
  }

  false
}

// The parts of a name that could give it away, as they'd be typed in a word. "KWS Müller" has
// "muller" and "mueller".
pub fn telling_parts(name: Str) -> List<Text> {
  parts(name).filter(part => letter_count(part) >= min_part_size).flat_map(part => unaccented(part))
}

// Counts digits too, and a ligature such as "ﬂ" as its two letters.
fn letter_count(part: Str) -> Size {
  unicode.nfkc(part).char_list().count(char => unicode.is_letter(char) or unicode.is_digit(char))
}

// Each stretch of a text that could be a telling part. "vsElm" has "vsel", "vselm" and "selm".
pub fn fragments(text: Str) -> List<Text> {
  var found = List<Text>()
  for part in Set.of(folded_parts(text).join([])) {
    for start in 0..part.size {
      for end in start + min_part_size..=part.size {
        // There's no slice that cuts a character in two.
        if part.slice(start, end) is some(fragment) { found.push(fragment) }
      }
    }
  }

  found
}
