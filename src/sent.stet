// The texts in a trial's file that scorers are sent, and so that could give a variety away.
import ./design { Design, Variety }
import ./note { Note }
import ./word { Word }

// A word is the name of a stage or a measurement.
pub type Sent = word(Word) | note(Note)

pub fn Sent.text(self) -> Str {
  match self {
    :word(word) => word
    :note(note) => note.text
  }
}

// A text, and a variety that it names or hints at.
pub data Leak { source: Sent, variety: Variety }

pub spec fn is_sent(source: Sent, given: Design) -> Bool {
  match source {
    :word(word) => any stage in given.stages { stage.name == word or stage.measurements.has(word) }
    :note(note) => given.notes.has(note)
  }
}

// Lists each once, in the order of the file, but with all the words before the notes.
pub fn texts_of(given: Design) -> List<Sent> {
  claim result.all_distinct(source => source)
  claim every source: Sent { result.has(source) == is_sent(source, given) }

  var found = Set<Sent>()
  for stage in given.stages {
    found.add(:word(stage.name))
    found.extend(stage.measurements.map(measurement => Sent.word(measurement)))
  }

  found.extend(given.notes.map(note => Sent.note(note)))
  found.keys()
}
