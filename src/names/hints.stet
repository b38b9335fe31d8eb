// Whether a text hints at a variety, which gets its trial a warning.
//
// Each variety's name has some clues. A text hints at the variety if any stretch of its characters,
// even inside a longer word, is one of them.
import unicode
import ../calendar { Stage }
import ../design { Entry, Variety }
import ../note { Note }
import ../word { Word }
import ./parts

// A shorter part of a name, such as "Red", is too often in a word by chance.
const min_part_size = 4

// What could give a variety away: one part of its name, or all the digits of a name that has no
// letters. Only those may be parted in any way, so "19-104" hints at "19104" but not at "KW 19104".
type Clue = part(Text) | number(Text)

// The name of a stage or a measurement, and a variety that it has a part of.
pub data Hint { word: Word, variety: Variety }

pub data NoteHint { note: Note, variety: Variety }

spec fn is_sent(word: Word, stages: [Stage]) -> Bool {
  any stage in stages { stage.name == word or stage.measurements.has(word) }
}

spec fn has_part_of(text: Str, variety: Variety) -> Bool {
  any stretch in stretches_of(text) { clues_to(variety).has(stretch) }
}

spec fn has_cause(hint: Hint, entries: [Entry]) -> Bool {
  has_part_of(hint.word, hint.variety) and any entry in entries { entry.name == hint.variety }
}

pub fn in_stages(stages: [Stage], entries: [Entry]) -> List<Hint> {
  claim result.all_distinct(hint => hint.word)
  claim every hint in result { is_sent(hint.word, stages) and has_cause(hint, entries) }
  claim every word: Word {
    every entry in entries {
      if is_sent(word, stages) and has_part_of(word, entry.name) {
        any hint in result { hint.word == word }
      }
    }
  }

  varieties = varieties_by_clue(entries)
  var found = List<Hint>()
  words = words_sent(stages)
  for at, word in words {
    invariant every hint in found { words[..at].has(hint.word) and has_cause(hint, entries) }
    invariant every earlier in words[..at] {
      every entry in entries {
        if has_part_of(earlier, entry.name) {
          any hint in found { hint.word == earlier }
        }
      }
    }

    if variety_in(word, varieties) is some(variety) { found.push(Hint { word, variety }) }
  }

  found
}

pub fn in_notes(notes: [Note], entries: [Entry]) -> List<NoteHint> {
  claim every hint in result {
    notes.has(hint.note)
      and has_part_of(hint.note.text, hint.variety)
      and any entry in entries { entry.name == hint.variety }
  }

  claim every note in notes {
    every entry in entries {
      if has_part_of(note.text, entry.name) {
        any hint in result { hint.note == note }
      }
    }
  }

  if notes.is_empty() { return [] }
  varieties = varieties_by_clue(entries)
  var found = List<NoteHint>()
  for note in notes {
    if variety_in(note.text, varieties) is some(variety) { found.push(NoteHint { note, variety }) }
  }

  found
}

fn words_sent(stages: [Stage]) -> List<Word> {
  claim result.all_distinct(word => word)
  claim every word: Word { result.has(word) == is_sent(word, stages) }

  var words = Set<Word>()
  for stage in stages {
    words.add(stage.name)
    words.extend(stage.measurements)
  }

  words.keys()
}

fn varieties_by_clue(entries: [Entry]) -> Map<Clue, Variety> {
  claim every entry in entries {
    every clue in clues_to(entry.name) { result.has(clue) }
  }

  claim every clue, variety in result {
    clues_to(variety).has(clue) and any entry in entries { entry.name == variety }
  }

  var varieties = Map<Clue, Variety>()
  for entry in entries {
    for clue in clues_to(entry.name) { varieties[clue] = entry.name }
  }

  varieties
}

fn variety_in(text: Str, varieties: Map<Clue, Variety>) -> Variety? {
  claim match result {
    some(variety) => any stretch in stretches_of(text) { varieties.get(stretch) == variety }
    none => every stretch in stretches_of(text) { not varieties.has(stretch) }
  }

  for stretch in stretches_of(text) {
    if varieties.get(stretch) is some(variety) { return variety }
  }

  none
}

// Parts are as they'd be typed in a word, so "KWS Müller" has "muller" and "mueller".
fn clues_to(name: Str) -> List<Clue> {
  telling = parts.written(name).filter(part => letter_count(part) >= min_part_size)
  var clues = telling.flat_map(part => parts.unaccented(part)).map(part => Clue.part(part))
  if digits_between_letters(name) is [digits] and digits.size >= min_part_size {
    clues.push(:number(digits))
  }

  clues
}

// Counts digits too, and a ligature such as "ﬂ" as its two letters.
fn letter_count(part: Str) -> Size {
  unicode.nfkc(part).char_list().count(char => unicode.is_letter(char) or unicode.is_digit(char))
}

// Splits a text at each letter, and keeps just the digits, in ASCII. "19-104 of 2" has "19104", ""
// and "2".
fn digits_between_letters(text: Str) -> List<Text> {
  var numbers: List<Text> = [""]
  for char in parts.written(text).join("").chars {
    if unicode.is_letter(char) { numbers.push("") }
    if unicode.digit_value(char) is some(digit) { numbers[numbers.size - 1].add_int(digit) }
  }

  numbers
}

// Each stretch of a text that could be a clue. "vsElm" has "vsel", "vselm" and "selm".
fn stretches_of(text: Str) -> List<Clue> {
  var found = List<Clue>()
  for part in Set.of(parts.typed(text).join([])) {
    each_stretch(part, stretch => found.push(:part(stretch)))
  }

  for digits in digits_between_letters(text) {
    each_stretch(digits, stretch => found.push(:number(stretch)))
  }

  found
}

fn each_stretch(text: Str, visit: fn(Str)) {
  for start in 0..text.size {
    for end in start + min_part_size..=text.size {
      // There's no slice that cuts a character in two.
      if text.slice(start, end) is some(stretch) { visit(stretch) }
    }
  }
}
