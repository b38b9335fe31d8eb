// A trial's design, as its file gives it.
import json { Json }
import unicode
import ./calendar { Calendar }
import ./field { Row }
import ./note { Note }
import ./spelling
import ./word { Word, is_one_line }

// Anyone who guessed the seed could work out the whole layout.
pub type Seed = Text where unicode.grapheme_count(it) >= 16, "must have at least 16 characters"

pub type Variety = Text
  where 1 <= it.size <= 100 and is_one_line(it),
    "must be 1 to 100 bytes on one line, with no space at either end"

pub type Height = short | medium | tall

pub fn Height.clashes_with(self, other: Height) -> Bool {
  (self, other) is (:tall, :short) | (:short, :tall)
}

pub data Entry { name: Variety, height: Height }

pub type Entries = List<Entry>
  where not it.is_empty(), "can't be empty", has_distinct_names(it), "names a variety twice"

// This holds even of a trial that's sown, so it has to allow what only `Design.duplicates` finds.
fn has_distinct_names(entries: [Entry]) -> Bool {
  Set.of(entries.map(entry => unicode.name_key(entry.name))).size == entries.size
}

pub type BlockCount = Int where it >= 1

pub data Design is Json {
  name: Word,
  seed: Seed,
  entries: Entries,
  field: List<Row>,
  blocks: BlockCount? = none,  // as many as fit, if it's left out
  stages: Calendar = [],
  notes: List<Note> = [],
  sown: Text? = none,  // the fingerprint of the layout that's in the ground
}

// Two entries' names for one variety.
pub data Duplicate { first: Variety, again: Variety }

pub Duplicate is Shown {
  fn text(self) -> LogLine { "the entries {@first} and {@again} are one variety" }
}

// Pairs each later spelling of a variety with its first.
pub fn Design.duplicates(self) -> List<Duplicate> {
  claim every duplicate in result {
    spelling.key(duplicate.first) == spelling.key(duplicate.again)
      and any later, entry in @entries {
        entry.name == duplicate.again
          and any earlier in 0..later { @entries[earlier].name == duplicate.first }
      }
  }

  claim every later, entry in @entries {
    every earlier in 0..later {
      if spelling.key(@entries[earlier].name) == spelling.key(entry.name) {
        any duplicate in result { duplicate.again == entry.name }
      }
    }
  }

  var firsts = Map<Text, Variety>(), found = List<Duplicate>()
  for at, entry in @entries {
    invariant every earlier in 0..at { firsts.has(spelling.key(@entries[earlier].name)) }
    invariant every key, first in firsts {
      spelling.key(first) == key and any earlier in 0..at { @entries[earlier].name == first }
    }

    key = spelling.key(entry.name)
    match firsts.get(key) {
      some(first) => found.push(Duplicate { first, again: entry.name })
      none => firsts[key] = entry.name
    }
  }

  found
}

// Scorers are sent the names of stages and measurements, so returns one that names a variety, if
// there is one.
pub fn Design.giveaway(self) -> Word? {
  varieties = hidden_names(@entries)
  for stage in @stages {
    for word in [stage.name] + stage.measurements {
      if spelling.names_any(word, varieties) { return word }
    }
  }

  none
}

// Scorers are sent notes too, so returns one that names a variety, wherever that grows.
pub fn Design.giveaway_note(self) -> Note? {
  varieties = hidden_names(@entries)
  @notes.first_where(note => spelling.names_any(note.text, varieties))
}

// A variety that's only a number doesn't count, since stages and notes often have numbers.
fn hidden_names(entries: [Entry]) -> Set<Text> {
  names = entries.flat_map(entry => spelling.unaccented(entry.name))
  Set.of(names.filter(name => name.to_u64() is none))
}
