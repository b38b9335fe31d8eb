// A trial's design, as its file gives it.
import json { Json }
import unicode
import ./calendar { Calendar }
import ./field { Row }
import ./note { Note }
import ./word { Word, is_one_line }

// Anyone who guessed the seed could work out the whole layout.
pub type Seed = Text where unicode.grapheme_count(it) >= 16, "must have at least 16 characters"

pub type Variety = Text
  where 1 <= it.size <= 100 and is_one_line(it),
    "must be 1 to 100 bytes on one line, with no space at either end"

pub type Height = short | medium | tall

pub fn Height.clashes_with(self, other: Height) -> Bool {
  (self, other) is (:tall, :short) | (:short, :tall)
}

pub data Entry { name: Variety, height: Height }

pub type Entries = List<Entry> where not it.is_empty(), "can't be empty"

pub type BlockCount = Int where it >= 1

pub data Design is Json {
  name: Word,
  seed: Seed,
  entries: Entries,
  field: List<Row>,
  blocks: BlockCount? = none,  // as many as fit, if it's left out
  stages: Calendar = [],
  notes: List<Note> = [],
  sown: Text? = none,  // the fingerprint of the layout that's in the ground
}
