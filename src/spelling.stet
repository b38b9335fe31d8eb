// What counts in a variety's name, and what only depends on who typed it. The draw and the
// fingerprint use none of this, but the name as it was entered.
import text_search
import unicode

// A shorter part of a name, such as "Red", is too often in a word by chance.
const min_part_size = 4

const dot_above: Char = '\u{307}'

// Two names are one variety just if they have the same key. "King’s Gold" has the key "kingsgold".
// Breeders' codes differ by where their digits are parted, so "KW 1/23" has "kw1-23".
pub fn key(name: Str) -> Text {
  var joined = "", ends_in_digit = false
  for part in parts(name) {
    chars = part.char_list()
    if ends_in_digit and unicode.is_digit(chars[0]) { joined.push('-') }
    joined.add(part)
    ends_in_digit = unicode.is_digit(chars[chars.size - 1])
  }

  with_one_i(unicode.name_key(joined))
}

// The capital of "i" is "İ" in Turkish, where "I" is that of "ı", so an i's dot can't count.
fn with_one_i(lowered: Str) -> Text {
  var kept = "", is_on_i = false
  for char in unicode.nfd(lowered).replace("ı", "i").chars {
    if unicode.category(char) is not :nonspacing_mark { is_on_i = char == 'i' }
    if not (is_on_i and char == dot_above) { kept.push_char(char) }
  }

  kept
}

// Splits a name at spaces, punctuation and symbols. An invisible character is dropped, and splits
// nothing.
fn parts(name: Str) -> List<Text> {
  visible = unicode.split_where(name, char => unicode.is_default_ignorable(char)).join("")
  unicode
    .split_where(visible, char => is_separator(char))
    .filter(part => not part.is_empty())
    .map(part => Text(part))
}

// Unicode files the apostrophes U+02BB and U+02BC under letters.
fn is_separator(char: Char) -> Bool {
  char.is_space() or unicode.is_punctuation_or_symbol(char) or char is '\u{2bb}' | '\u{2bc}'
}

// A word can't have accents, so "Müller" would be typed as "muller" or "mueller".
pub fn unaccented(name: Str) -> List<Text> { folded_parts(name).map(folded => folded.join("")) }

// The parts of each way to type a text. "Blé d’Or" has "ble", "d" and "or".
fn folded_parts(text: Str) -> List<List<Text>> {
  var spelled_out = unicode.nfc(unicode.lower(text))
  for (letter, typed) in [("ä", "ae"), ("ö", "oe"), ("ü", "ue"), ("ø", "oe"), ("å", "aa")] {
    spelled_out = spelled_out.replace(letter, typed)
  }

  [parts(text_search.fold(text)), parts(text_search.fold(spelled_out))]
}

// Returns an unaccented name that's set apart in the text, if there is one. One letter has to be a
// whole part, or a variety "V" would rule out a stage "V6".
pub fn find_name(text: Str, is_name: fn(Str) -> Bool) -> Text? {
  folded_parts(text).join([]).first_where(part => is_name(part))
    else folded_parts(hyphenated(text)).filter_map(pieces => find_run(pieces, is_name)).first()
}

// "NDVIOfBirch2" becomes "NDVI-Of-Birch-2". Scripts with no capitals often have no spaces either,
// so each of their letters is set apart.
fn hyphenated(text: Str) -> Text {
  chars = unicode.nfc(text).char_list()
  var parted = ""
  for at, char in chars {
    if chars.get(at - 1) is some(before) and not runs_on(before, char, chars.get(at + 1)) {
      parted.push('-')
    }

    parted.push_char(char)
  }

  parted
}

// Says whether `char` carries on the word or the number that `before` is in.
fn runs_on(before: Char, char: Char, after: Char?) -> Bool {
  if unicode.is_digit(char) { return unicode.is_digit(before) }
  if unicode.is_lower(char) { return unicode.is_lower(before) or unicode.is_upper(before) }
  is_capitalized = after is some(next) and unicode.is_lower(next)
  unicode.is_upper(char) and unicode.is_upper(before) and not is_capitalized
}

// The pieces "vs" and "birch" have the runs "vs", "vsbirch" and "birch". One letter isn't a run.
fn find_run(pieces: [Text], is_name: fn(Str) -> Bool) -> Text? {
  for start in 0..pieces.size {
    var run = ""
    for piece in pieces[start..] {
      run.add(piece)
      if run.size > 1 and is_name(run) { return run }
    }
  }

  none
}

// What could give a variety away: one part of its name, or all the digits of a name that has no
// letters. Only those may be parted in any way, so "19-104" hints at "19104" but not at "KW 19104".
pub type Clue = part(Text) | number(Text)

// Parts are as they'd be typed in a word, so "KWS Müller" has "muller" and "mueller".
pub fn clues_to(name: Str) -> List<Clue> {
  telling = parts(name).filter(part => letter_count(part) >= min_part_size)
  var clues = telling.flat_map(part => unaccented(part)).map(part => Clue.part(part))
  if digits_between_letters(name) is [digits] and digits.size >= min_part_size {
    clues.push(:number(digits))
  }

  clues
}

// Counts digits too, and a ligature such as "ﬂ" as its two letters.
fn letter_count(part: Str) -> Size {
  unicode.nfkc(part).char_list().count(char => unicode.is_letter(char) or unicode.is_digit(char))
}

// Splits a text at each letter, and keeps just the digits, in ASCII. "19-104 of 2" has "19104", ""
// and "2".
fn digits_between_letters(text: Str) -> List<Text> {
  var runs: List<Text> = [""]
  for char in parts(text).join("").chars {
    if unicode.is_letter(char) { runs.push("") }
    if unicode.digit_value(char) is some(digit) { runs[runs.size - 1].add_int(digit) }
  }

  runs
}

// Each stretch of a text that could be a clue. "vsElm" has "vsel", "vselm" and "selm".
pub fn fragments(text: Str) -> List<Clue> {
  var found = List<Clue>()
  for part in Set.of(folded_parts(text).join([])) {
    each_stretch(part, stretch => found.push(:part(stretch)))
  }

  for digits in digits_between_letters(text) {
    each_stretch(digits, stretch => found.push(:number(stretch)))
  }

  found
}

fn each_stretch(text: Str, visit: fn(Str)) {
  for start in 0..text.size {
    for end in start + min_part_size..=text.size {
      // There's no slice that cuts a character in two.
      if text.slice(start, end) is some(stretch) { visit(stretch) }
    }
  }
}
