// A trial's design, as its file gives it.
import json { Json }
import unicode
import ./calendar { Calendar }
import ./field { Row }
import ./word { Word }

// Anyone who guessed the seed could work out the whole layout.
pub type Seed = Text where it.size >= 16, "must have at least 16 characters"

pub type Variety = Text
  where 1 <= it.size <= 100 and is_one_line(it),
    "must be 1 to 100 bytes on one line, with no space at either end"

fn is_one_line(name: Str) -> Bool {
  name == unicode.trim(name) and not name.chars.any(char => char.is_unsafe_to_print())
}

pub type Height = short | medium | tall

pub fn Height.clashes_with(self, other: Height) -> Bool {
  (self, other) is (:tall, :short) | (:short, :tall)
}

pub data Entry { name: Variety, height: Height }

pub type Entries = List<Entry>
  where not it.is_empty(), "can't be empty", has_distinct_names(it), "names a variety twice"

fn has_distinct_names(entries: [Entry]) -> Bool {
  Set.of(entries.map(entry => unicode.name_key(entry.name))).size == entries.size
}

pub type BlockCount = Int where it >= 1

pub data Design is Json {
  name: Word,
  seed: Seed,
  entries: Entries,
  field: List<Row>,
  blocks: BlockCount? = none,  // as many as fit, if it's left out
  stages: Calendar = [],
}
