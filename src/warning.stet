// Every warning that the office can get about a trial that's served all the same.
import ./calendar { Stage }
import ./design { Design, Duplicate, Entry, Height, Variety }
import ./note { Note }
import ./spelling { Clue }
import ./trial { Trial }
import ./word { Word }

// The name of a stage or a measurement, and a variety that it has a part of.
data Hint { word: Word, variety: Variety }

data NoteHint { note: Note, variety: Variety }

type Warning =
  | same_seed(earlier: Word)
  | entered_twice(Duplicate)
  | hinted(Hint)
  | noted(NoteHint)
  | alone(Entry)

// Only trials that are both sown are let in with one seed.
pub fn log_shared_seeds(given: Design, earlier: Map<Text, Trial>) uses Log {
  for _, other in earlier {
    if other.layout.design.seed == given.seed {
      Log.line(Warning.same_seed(other.id.name).message(given.name))
    }
  }
}

// Logs all the warnings that are about this trial alone.
pub fn log_all(given: Design) uses Log {
  // Each warning is logged once, and nothing else is.
  claim Log.line.calls.map(call => call.args.s) == messages(given)

  for message in messages(given) { Log.line(message) }
}

fn messages(given: Design) -> List<LogLine> {
  claim result.size == warnings_for(given).size
  claim every at, warning in warnings_for(given) { result[at] == warning.message(given.name) }

  warnings_for(given).map(warning => warning.message(given.name))
}

fn warnings_for(given: Design) -> List<Warning> {
  claim every duplicate: Duplicate {
    result.has(:entered_twice(duplicate)) == given.duplicates().has(duplicate)
  }

  claim every hint: Hint {
    result.count_of(:hinted(hint)) == hints(given.stages, given.entries).count_of(hint)
  }

  claim every hint: NoteHint {
    result.count_of(:noted(hint)) == note_hints(given.notes, given.entries).count_of(hint)
  }

  claim every entry: Entry {
    result.count_of(:alone(entry)) == loners(given.entries).count_of(entry)
  }

  given.duplicates().map(duplicate => Warning.entered_twice(duplicate))
    + hints(given.stages, given.entries).map(hint => Warning.hinted(hint))
    + note_hints(given.notes, given.entries).map(hint => Warning.noted(hint))
    + loners(given.entries).map(entry => Warning.alone(entry))
}

// The blinding hides a variety only among others of its height.
fn loners(entries: [Entry]) -> List<Entry> {
  claim every entry: Entry {
    is_alone = entries.has(entry) and entries.count(other => other.height == entry.height) == 1
    result.count_of(entry) == if is_alone { 1 } else { 0 }
  }

  var found = List<Entry>()
  for height in Height.all {
    if entries.filter(entry => entry.height == height) is [only] { found.push(only) }
  }

  found
}

spec fn is_sent(word: Word, stages: [Stage]) -> Bool {
  any stage in stages { stage.name == word or stage.measurements.has(word) }
}

spec fn has_part_of(text: Str, variety: Variety) -> Bool {
  any fragment in spelling.fragments(text) { spelling.clues_to(variety).has(fragment) }
}

spec fn has_cause(hint: Hint, entries: [Entry]) -> Bool {
  has_part_of(hint.word, hint.variety) and any entry in entries { entry.name == hint.variety }
}

fn hints(stages: [Stage], entries: [Entry]) -> List<Hint> {
  claim result.all_distinct(hint => hint.word)
  claim every hint in result { is_sent(hint.word, stages) and has_cause(hint, entries) }
  claim every word: Word {
    every entry in entries {
      if is_sent(word, stages) and has_part_of(word, entry.name) {
        any hint in result { hint.word == word }
      }
    }
  }

  varieties = varieties_by_clue(entries)
  var found = List<Hint>()
  words = words_sent(stages)
  for at, word in words {
    invariant every hint in found { words[..at].has(hint.word) and has_cause(hint, entries) }
    invariant every earlier in words[..at] {
      every entry in entries {
        if has_part_of(earlier, entry.name) {
          any hint in found { hint.word == earlier }
        }
      }
    }

    if variety_in(word, varieties) is some(variety) { found.push(Hint { word, variety }) }
  }

  found
}

fn note_hints(notes: [Note], entries: [Entry]) -> List<NoteHint> {
  claim every hint in result {
    notes.has(hint.note)
      and has_part_of(hint.note.text, hint.variety)
      and any entry in entries { entry.name == hint.variety }
  }

  claim every note in notes {
    every entry in entries {
      if has_part_of(note.text, entry.name) {
        any hint in result { hint.note == note }
      }
    }
  }

  if notes.is_empty() { return [] }
  varieties = varieties_by_clue(entries)
  var found = List<NoteHint>()
  for note in notes {
    if variety_in(note.text, varieties) is some(variety) { found.push(NoteHint { note, variety }) }
  }

  found
}

fn words_sent(stages: [Stage]) -> List<Word> {
  claim result.all_distinct(word => word)
  claim every word: Word { result.has(word) == is_sent(word, stages) }

  var words = Set<Word>()
  for stage in stages {
    words.add(stage.name)
    words.extend(stage.measurements)
  }

  words.keys()
}

fn varieties_by_clue(entries: [Entry]) -> Map<Clue, Variety> {
  claim every entry in entries {
    every clue in spelling.clues_to(entry.name) { result.has(clue) }
  }

  claim every clue, variety in result {
    spelling.clues_to(variety).has(clue) and any entry in entries { entry.name == variety }
  }

  var varieties = Map<Clue, Variety>()
  for entry in entries {
    for clue in spelling.clues_to(entry.name) { varieties[clue] = entry.name }
  }

  varieties
}

fn variety_in(text: Str, varieties: Map<Clue, Variety>) -> Variety? {
  claim match result {
    some(variety) => any fragment in spelling.fragments(text) { varieties.get(fragment) == variety }
    none => every fragment in spelling.fragments(text) { not varieties.has(fragment) }
  }

  for fragment in spelling.fragments(text) {
    if varieties.get(fragment) is some(variety) { return variety }
  }

  none
}

fn Warning.message(self, trial: Word) -> LogLine {
  match self {
    :same_seed(earlier) =>
      "{trial} was sown with the same seed as {earlier}, so each unblinds the other"
    :entered_twice(duplicate) =>
      "warning: {trial}: {duplicate}, so it was sown more than once in each block"
    :hinted(Hint { word, variety }) =>
      "warning: {trial}: scorers are sent {word}, which has part of the name {variety}"
    :noted(NoteHint { note, variety }) => "warning: {trial}: scorers are sent the note for {note.place()}, which has part of the name {variety}"
    :alone(Entry { name, height }) =>
      "warning: {trial}: {name} is the only {height.name} variety, so scorers can recognize it"
  }
}
