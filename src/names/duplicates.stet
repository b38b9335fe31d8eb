// Finds the varieties that a trial has entered twice.
import unicode
import ../design { Entry, Variety }
import ./spelling

// Two entries' names for one variety.
pub data Duplicate { first: Variety, again: Variety }

pub Duplicate is Shown {
  fn text(self) -> LogLine { "the entries {@first} and {@again} are one variety" }
}

// Returns a pair that differs at most in case or encoding, if there is one. Finding more here would
// stop trials that are in the ground.
pub fn refused_even_if_sown(entries: [Entry]) -> Duplicate? {
  duplicates_by(entries, unicode.name_key).first()
}

// Pairs each later spelling of a variety with its first. A trial that's sown is warned of these.
pub fn refused_unless_sown(entries: [Entry]) -> List<Duplicate> {
  duplicates_by(entries, spelling.key)
}

// Pairs each later name that has a key with the first that does.
fn duplicates_by(entries: [Entry], key_of: fn(Str) -> Text) -> List<Duplicate> {
  claim every duplicate in result {
    key_of(duplicate.first) == key_of(duplicate.again) and any later, entry in entries {
      entry.name == duplicate.again
        and any earlier in 0..later { entries[earlier].name == duplicate.first }
    }
  }

  claim every later, entry in entries {
    every earlier in 0..later {
      if key_of(entries[earlier].name) == key_of(entry.name) {
        any duplicate in result { duplicate.again == entry.name }
      }
    }
  }

  var firsts = Map<Text, Variety>(), found = List<Duplicate>()
  for at, entry in entries {
    invariant every earlier in 0..at { firsts.has(key_of(entries[earlier].name)) }
    invariant every key, first in firsts {
      key_of(first) == key and any earlier in 0..at { entries[earlier].name == first }
    }

    key = key_of(entry.name)
    match firsts.get(key) {
      some(first) => found.push(Duplicate { first, again: entry.name })
      none => firsts[key] = entry.name
    }
  }

  found
}
