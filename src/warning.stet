// Every warning that the office can get about a trial that's served all the same.
import ./design { Design, Entry, Height }
import ./names/duplicates { Duplicate }
import ./names/hints
import ./names/spelling
import ./sent { Leak }
import ./trial { Trial }
import ./word { Word }

type Warning = same_seed(earlier: Word) | entered_twice(Duplicate) | hinted(Leak) | alone(Entry)

// Only trials that are both sown are let in with one seed.
pub fn log_shared_seeds(given: Design, earlier: Map<Text, Trial>) uses Log {
  for _, other in earlier {
    if other.layout.design.seed == given.seed {
      Log.line(Warning.same_seed(other.id.name).message(given.name))
    }
  }
}

// Logs all the warnings that are about this trial alone.
pub fn log_all(given: Design) uses Log {
  // Each warning is logged once, and nothing else is.
  claim Log.line.calls.map(call => call.args.s) == messages(given)

  for message in messages(given) { Log.line(message) }
}

fn messages(given: Design) -> List<LogLine> {
  claim result.size == warnings_for(given).size
  claim every at, warning in warnings_for(given) { result[at] == warning.message(given.name) }

  warnings_for(given).map(warning => warning.message(given.name))
}

fn warnings_for(given: Design) -> List<Warning> {
  claim every duplicate: Duplicate {
    result.has(:entered_twice(duplicate))
      == duplicates.refused_unless_sown(given.entries).has(duplicate)
  }

  // Each pair that's warned of is two entries for one variety, as `spelling.key` tells them.
  claim every duplicate: Duplicate {
    if result.has(:entered_twice(duplicate)) {
      spelling.key(duplicate.first) == spelling.key(duplicate.again)
        and any later, entry in given.entries {
          entry.name == duplicate.again
            and any earlier in 0..later { given.entries[earlier].name == duplicate.first }
        }
    }
  }

  // Each later spelling of a variety is warned of.
  claim every later, entry in given.entries {
    every earlier in 0..later {
      if spelling.key(given.entries[earlier].name) == spelling.key(entry.name) {
        any warning in result {
          warning is :entered_twice(duplicate) and duplicate.again == entry.name
        }
      }
    }
  }

  claim every hint: Leak {
    result.count_of(:hinted(hint)) == hints.all_in(given).count_of(hint)
  }

  claim every entry: Entry {
    result.count_of(:alone(entry)) == loners(given.entries).count_of(entry)
  }

  duplicates.refused_unless_sown(given.entries).map(duplicate => Warning.entered_twice(duplicate))
    + hints.all_in(given).map(hint => Warning.hinted(hint))
    + loners(given.entries).map(entry => Warning.alone(entry))
}

// The blinding hides a variety only among others of its height.
fn loners(entries: [Entry]) -> List<Entry> {
  claim every entry: Entry {
    is_alone = entries.has(entry) and entries.count(other => other.height == entry.height) == 1
    result.count_of(entry) == if is_alone { 1 } else { 0 }
  }

  var found = List<Entry>()
  for height in Height.all {
    if entries.filter(entry => entry.height == height) is [only] { found.push(only) }
  }

  found
}

fn Warning.message(self, trial: Word) -> LogLine {
  match self {
    :same_seed(earlier) =>
      "{trial} was sown with the same seed as {earlier}, so each unblinds the other"
    :entered_twice(duplicate) =>
      "warning: {trial}: {duplicate}, so it was sown more than once in each block"
    :hinted(Leak { source: :word(word), variety }) =>
      "warning: {trial}: scorers are sent {word}, which has part of the name {variety}"
    :hinted(Leak { source: :note(note), variety }) => "warning: {trial}: scorers are sent the note for {note.place()}, which has part of the name {variety}"
    :alone(Entry { name, height }) =>
      "warning: {trial}: {name} is the only {height.name} variety, so scorers can recognize it"
  }
}
