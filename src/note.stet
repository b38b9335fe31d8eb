// What the manager has written down about single plots.
import ./field { Plot }
import ./route { Route }
import ./word

// A reply puts it between double quotes, with no escapes.
pub type NoteText = Text
  where 1 <= it.size <= 100 and word.is_one_line(it) and not it.has('"'),
    "must be 1 to 100 bytes on one line, with no double quote, no control character and no space at either end"

// The row and column may be any numbers, so that a refusal can give them.
pub data Note { row: Int, column: Int, text: NoteText }

pub fn Note.place(self) -> LogLine { "{@row},{@column}" }

fn Note.plot(self) -> Plot? {
  Plot { row: try Size.of(@row), column: try Size.of(@column) }
}

pub type Problem = not_planted(Note) | repeated(Note)

pub Problem is Shown {
  fn text(self) -> LogLine {
    match self {
      :not_planted(note) => "the plot {note.place()} has a note, but isn't planted"
      :repeated(note) => "the plot {note.place()} has more than one note"
    }
  }
}

spec fn Note.is_for(self, plot: Plot) -> Bool { @row == plot.row and @column == plot.column }

// Says that `shown` is the text that was written for the plot, or none if it has no note.
pub spec fn is_written_for(shown: NoteText?, plot: Plot, notes: [Note]) -> Bool {
  (shown is none or any note in notes { note.is_for(plot) }) and every note in notes {
    if note.is_for(plot) { shown == note.text }
  }
}

// Says that each note is for a planted plot, and that no two are for the same one.
pub spec fn all_fit(notes: [Note], planted: [Plot]) -> Bool {
  every later, note in notes {
    (any plot in planted { note.is_for(plot) }) and every earlier in 0..later {
      notes[earlier].row != note.row or notes[earlier].column != note.column
    }
  }
}

pub fn by_plot(notes: [Note], planted: Route) -> Map<Plot, NoteText> fails Problem {
  claim succeeds == all_fit(notes, planted.plots)
  claim if succeeds {
    every plot: Plot { is_written_for(result.get(plot), plot, notes) }
  }

  var texts = Map<Plot, NoteText>()
  for note in notes {
    plot = note.plot() else fail :not_planted(note)
    if not planted.has(plot) { fail :not_planted(note) }
    if texts.has(plot) { fail :repeated(note) }
    texts[plot] = note.text
  }

  texts
}
