// The texts in a trial's file that scorers are sent, and so that could give a variety away.
import ./calendar { Stage }
import ./design { Design, Variety }
import ./note { Note }
import ./word { Word }

// A word is the name of a stage or a measurement.
pub type Sent = word(Word) | note(Note)

pub fn Sent.text(self) -> Str {
  // The claims about hints rest on this.
  claim if self is :word(word) { result == word }
  claim if self is :note(note) { result == note.text }

  match self {
    :word(word) => word
    :note(note) => note.text
  }
}

// A text, and a variety that it names or hints at.
pub data Leak { source: Sent, variety: Variety }

spec fn has_word(stages: [Stage], word: Word) -> Bool {
  any stage in stages { stage.name == word or stage.measurements.has(word) }
}

pub spec fn is_sent(source: Sent, given: Design) -> Bool {
  match source {
    :word(word) => has_word(given.stages, word)
    :note(note) => given.notes.has(note)
  }
}

// Lists each once, in the order of the file, but with all the words before the notes.
pub fn texts_of(given: Design) -> List<Sent> {
  claim result.all_distinct(source => source)
  claim every source: Sent { result.has(source) == is_sent(source, given) }

  words_of(given.stages).keys().map(word => Sent.word(word))
    + Set.of(given.notes).keys().map(note => Sent.note(note))
}

fn words_of(stages: [Stage]) -> Set<Word> {
  claim every word: Word { result.has(word) == has_word(stages, word) }

  var words = Set<Word>()
  for stage in stages {
    words.add(stage.name)
    words.extend(stage.measurements)
  }

  words
}
