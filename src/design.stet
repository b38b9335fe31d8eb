// A trial's design, as its file gives it.
import json { Json }
import unicode
import ./calendar { Calendar }
import ./field { Row }
import ./names/spelling
import ./note { Note }
import ./word { Word, is_one_line }

// Anyone who guessed the seed could work out the whole layout.
pub type Seed = Text where unicode.grapheme_count(it) >= 16, "must have at least 16 characters"

pub type Variety = Text
  where 1 <= it.size <= 100 and is_one_line(it),
    "must be 1 to 100 bytes on one line, with no space at either end"

pub type Height = short | medium | tall

pub fn Height.clashes_with(self, other: Height) -> Bool {
  (self, other) is (:tall, :short) | (:short, :tall)
}

pub data Entry { name: Variety, height: Height }

pub type Entries = List<Entry> where not it.is_empty(), "can't be empty"

pub type BlockCount = Int where it >= 1

pub data Design is Json {
  name: Word,
  seed: Seed,
  entries: Entries,
  field: List<Row>,
  blocks: BlockCount? = none,  // as many as fit, if it's left out
  stages: Calendar = [],
  notes: List<Note> = [],
  sown: Text? = none,  // the fingerprint of the layout that's in the ground
}

// Two entries' names for one variety.
pub data Duplicate { first: Variety, again: Variety }

pub Duplicate is Shown {
  fn text(self) -> LogLine { "the entries {@first} and {@again} are one variety" }
}

// Pairs each later spelling of a variety with its first.
pub fn Design.duplicates(self) -> List<Duplicate> { duplicates_by(@entries, spelling.key) }

// Returns a pair that differs at most in case or encoding, if there is one. That's refused even in
// a trial that's sown, so finding more here would stop trials that are in the ground.
pub fn Design.plain_duplicate(self) -> Duplicate? {
  duplicates_by(@entries, unicode.name_key).first()
}

// Pairs each later name that has a key with the first that does.
fn duplicates_by(entries: [Entry], key_of: fn(Str) -> Text) -> List<Duplicate> {
  claim every duplicate in result {
    key_of(duplicate.first) == key_of(duplicate.again) and any later, entry in entries {
      entry.name == duplicate.again
        and any earlier in 0..later { entries[earlier].name == duplicate.first }
    }
  }

  claim every later, entry in entries {
    every earlier in 0..later {
      if key_of(entries[earlier].name) == key_of(entry.name) {
        any duplicate in result { duplicate.again == entry.name }
      }
    }
  }

  var firsts = Map<Text, Variety>(), found = List<Duplicate>()
  for at, entry in entries {
    invariant every earlier in 0..at { firsts.has(key_of(entries[earlier].name)) }
    invariant every key, first in firsts {
      key_of(first) == key and any earlier in 0..at { entries[earlier].name == first }
    }

    key = key_of(entry.name)
    match firsts.get(key) {
      some(first) => found.push(Duplicate { first, again: entry.name })
      none => firsts[key] = entry.name
    }
  }

  found
}
