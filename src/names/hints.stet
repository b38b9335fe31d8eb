// Whether a text hints at a variety, which gets its trial a warning.
//
// Each variety's name has some clues. A text hints at the variety if any stretch of its characters,
// even inside a longer word, is one of them.
import unicode
import ../design { Design, Entry, Variety }
import ../sent { Leak, Sent }
import ./parts

// A shorter part of a name, such as "Red", is too often in a word by chance.
const min_part_size = 4

// What could give a variety away: one part of its name, or all the digits of a name that has no
// letters. Only those may be parted in any way, so "19-104" hints at "19104" but not at "KW 19104".
type Clue = part(Text) | number(Text)

spec fn has_part_of(text: Str, variety: Variety) -> Bool {
  any stretch in stretches_of(text) { clues_to(variety).has(stretch) }
}

spec fn has_cause(hint: Leak, entries: [Entry]) -> Bool {
  has_part_of(hint.source.text(), hint.variety)
    and any entry in entries { entry.name == hint.variety }
}

// Lists each text that hints at any of the trial's varieties, with one of them.
pub fn all_in(given: Design) -> List<Leak> {
  claim result.all_distinct(hint => hint.source)
  claim every hint in result {
    sent.is_sent(hint.source, given) and has_cause(hint, given.entries)
  }

  claim every source: Sent {
    every entry in given.entries {
      if sent.is_sent(source, given) and has_part_of(source.text(), entry.name) {
        any hint in result { hint.source == source }
      }
    }
  }

  varieties = varieties_by_clue(given.entries)
  var found = List<Leak>()
  sources = sent.texts_of(given)
  for at, source in sources {
    invariant every hint in found {
      sources[..at].has(hint.source) and has_cause(hint, given.entries)
    }

    invariant every earlier in sources[..at] {
      every entry in given.entries {
        if has_part_of(earlier.text(), entry.name) {
          any hint in found { hint.source == earlier }
        }
      }
    }

    if variety_in(source.text(), varieties) is some(variety) {
      found.push(Leak { source, variety })
    }
  }

  found
}

fn varieties_by_clue(entries: [Entry]) -> Map<Clue, Variety> {
  claim every entry in entries {
    every clue in clues_to(entry.name) { result.has(clue) }
  }

  claim every clue, variety in result {
    clues_to(variety).has(clue) and any entry in entries { entry.name == variety }
  }

  var varieties = Map<Clue, Variety>()
  for entry in entries {
    for clue in clues_to(entry.name) { varieties[clue] = entry.name }
  }

  varieties
}

fn variety_in(text: Str, varieties: Map<Clue, Variety>) -> Variety? {
  claim match result {
    some(variety) => any stretch in stretches_of(text) { varieties.get(stretch) == variety }
    none => every stretch in stretches_of(text) { not varieties.has(stretch) }
  }

  for stretch in stretches_of(text) {
    if varieties.get(stretch) is some(variety) { return variety }
  }

  none
}

// Parts are as they'd be typed in a word, so "KWS Müller" has "muller" and "mueller".
fn clues_to(name: Str) -> List<Clue> {
  telling = parts.written(name).filter(part => letter_count(part) >= min_part_size)
  var clues = telling.flat_map(part => parts.unaccented(part)).map(part => Clue.part(part))
  if digits_between_letters(name) is [digits] and digits.size >= min_part_size {
    clues.push(:number(digits))
  }

  clues
}

// Counts digits too, and a ligature such as "ﬂ" as its two letters.
fn letter_count(part: Str) -> Size {
  unicode.nfkc(part).char_list().count(char => unicode.is_letter(char) or unicode.is_digit(char))
}

// Splits a text at each letter, and keeps just the digits, in ASCII. "19-104 of 2" has "19104", ""
// and "2".
fn digits_between_letters(text: Str) -> List<Text> {
  var numbers: List<Text> = [""]
  for char in parts.written(text).join("").chars {
    if unicode.is_letter(char) { numbers.push("") }
    if unicode.digit_value(char) is some(digit) { numbers[numbers.size - 1].add_int(digit) }
  }

  numbers
}

// Each stretch of a text that could be a clue. "vsElm" has "vsel", "vselm" and "selm".
fn stretches_of(text: Str) -> List<Clue> {
  var found = List<Clue>()
  for part in Set.of(parts.typed(text).join([])) {
    each_stretch(part, stretch => found.push(:part(stretch)))
  }

  for digits in digits_between_letters(text) {
    each_stretch(digits, stretch => found.push(:number(stretch)))
  }

  found
}

fn each_stretch(text: Str, visit: fn(Str)) {
  for start in 0..text.size {
    for end in start + min_part_size..=text.size {
      // There's no slice that cuts a character in two.
      if text.slice(start, end) is some(stretch) { visit(stretch) }
    }
  }
}
