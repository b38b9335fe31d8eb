// The scores that stand, and which score may replace one.
import bytes { Bytes }
import ./calendar { Assessment }
import ./field { Plot }
import ./word { Word }

// A value is kept as it was written, so "92.50" and "92.5" differ.
pub type Value = Text where it == "NA" or is_number(it)

fn is_number(written: Str) -> Bool {
  (whole, fraction) = written.trim_prefix("-").cut('.')
  is_digits(whole, 9) and (fraction is not some(digits) or is_digits(digits, 6))
}

fn is_digits(written: Str, max_size: Size) -> Bool {
  1 <= written.size <= max_size and written.bytes.all(byte => byte.is_digit())
}

pub type Revision = u32 where it >= 1

pub data Score { revision: Revision, value: Value }

pub type Verdict = next | repeat | conflict

// A datagram may be late or repeated, so a score has to follow on from the one that it replaces.
pub fn Score.against(self, standing: Score?) -> Verdict {
  claim (result is :next) == (@revision == Int(standing?.revision else 0) + 1)
  claim (result is :repeat) == (standing == self)

  if standing == self { return :repeat }
  if @revision - 1 == (standing?.revision else 0) { :next } else { :conflict }
}

// One trial's standing scores.
pub type Sheet { pub readonly scores: Map<Assessment, Map<Plot, Score>> = Map() }
  claim every _, by_plot in @scores { not by_plot.is_empty() }

pub fn Sheet.standing(self, assessment: Assessment, plot: Plot) -> Score? {
  (try @scores.get(assessment)).get(plot)
}

pub fn Sheet.lacks(self, assessment: Assessment, plot: Plot) -> Bool {
  @standing(assessment, plot) is none
}

// Scores are only of use beside the layout that they were given in.
pub data TrialId { name: Word, fingerprint: Text }

// What a score is given for.
pub data Cell { trial: TrialId, assessment: Assessment, plot: Plot }

pub data Record { cell: Cell, score: Score }
pub Record is Bytes { is_saved = true }

// Every trial's standing scores, whether or not it's served.
pub type Book { pub readonly sheets: Map<TrialId, Sheet> = Map() }
  claim every _, sheet in @sheets { not sheet.scores.is_empty() }

pub fn Book.new() -> Book { Book {} }

const blank_sheet = Sheet {}

pub fn Book.sheet(self, trial: TrialId) -> read Sheet { @sheets.get(trial) else blank_sheet }

pub fn Book.standing(self, cell: Cell) -> Score? {
  @sheet(cell.trial).standing(cell.assessment, cell.plot)
}

// Returns another layout that has scores under the trial's name, if there is one.
pub fn Book.rival_of(self, trial: TrialId) -> TrialId? {
  claim match result {
    some(rival) => @sheets.has(rival) and rival.name == trial.name and rival != trial
    none => every scored, _ in @sheets { scored.name != trial.name or scored == trial }
  }

  @sheets.keys().first_where(scored => scored.name == trial.name and scored != trial)
}

pub fn Book.put(edit self, record: Record) {
  claim @standing(record.cell) == record.score
  claim every other: Cell {
    other == record.cell or @standing(other) == (old self).standing(other)
  }

  Cell { trial, assessment, plot } = record.cell
  edit sheet = @sheets.get_or_insert(trial, Sheet {})
  sheet.scores.get_or_insert(assessment, Map()).put(plot, record.score)
}
