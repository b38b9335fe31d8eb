// Whether two names are one variety. The draw and the fingerprint use none of this, but the name as
// it was entered.
import unicode
import ./parts

const dot_above: Char = '\u{307}'

// Two names are one variety just if they have the same key. "King’s Gold" has the key "kingsgold".
// Breeders' codes differ by where their digits are parted, so "KW 1/23" has "kw1-23".
pub fn key(name: Str) -> Text {
  var joined = "", ends_in_digit = false
  for part in parts.written(name) {
    chars = part.char_list()
    if ends_in_digit and unicode.is_digit(chars[0]) { joined.push('-') }
    joined.add(part)
    ends_in_digit = unicode.is_digit(chars[chars.size - 1])
  }

  with_one_i(unicode.name_key(joined))
}

// The capital of "i" is "İ" in Turkish, where "I" is that of "ı", so an i's dot can't count.
fn with_one_i(lowered: Str) -> Text {
  var kept = "", is_on_i = false
  for char in unicode.nfd(lowered).replace("ı", "i").chars {
    if unicode.category(char) is not :nonspacing_mark { is_on_i = char == 'i' }
    if not (is_on_i and char == dot_above) { kept.push_char(char) }
  }

  kept
}
