// The text of requests and replies. Each is one line in one datagram.
part proofs/protocol

import ./access { Role }
import ./calendar { Assessment }
import ./design { Variety }
import ./field { Plot }
import ./note { NoteText }
import ./route { Direction }
import ./score { Revision, Score, Value }
import ./word { Word }

pub data Request { trial: Text, role: Role, key: Text, action: Action }

pub type Action = next(Step) | missed(Step) | score(Mark)

// `from` is none at the start of a walk, and `stage` is none to go by the trial's calendar.
pub data Step { from: Plot?, direction: Direction, stage: Text? = none }

pub data Mark { plot: Plot, stage: Text, measurement: Text, score: Score }

pub table Refusal | code: Str {
  bad_request     | "bad-request"
  denied          | "denied"
  unknown_trial   | "unknown-trial"
  not_recording   | "not-recording"
  unknown_stage   | "unknown-stage"
  not_planted     | "not-planted"
  not_due         | "not-due"
  try_again       | "try-again"
}

// Both count from 1, and `number` runs through the whole trial, so no two plots share one.
pub data Label { block: Int, number: Int }

pub fn Label.written(self) -> Text { "B{@block}-{@number.zero_pad(3)}" }

// Before the first stage, `stage` is none and nothing is due.
pub data Stop {
  plot: Plot,
  label: Label,
  stage: Word?,
  due: List<Assessment>,
  note: NoteText?,
  variety: Variety?,
}

pub type Reply = plot(Stop) | end | saved | conflict(standing: Score?) | refused(Refusal)

// The id comes back in the reply, so that a handheld can tell it from a late or repeated one.
pub data Envelope { id: u32, request: Request? }

// The id of a datagram that begins with a verb and a number below 2^32, whatever bytes follow.
pub spec fn id_of(datagram: [u8]) -> u32? {
  words = datagram.word_list()
  if words.size < 2 or not (words[0] == "NEXT" or words[0] == "MISSED" or words[0] == "SCORE") {
    return none
  }

  u32.of(try words[1].parse_digits(10))
}

// Returns none unless the datagram begins with a verb and an id. Nothing else gets a reply, or two
// servers could keep answering each other's errors.
pub fn parse(datagram: [u8]) -> Envelope? {
  claim result?.id == id_of(datagram)

  words = datagram.words().list()
  [verb, id, ..] = words[..] else return none
  request = match verb {
    "NEXT" => parse_step(words[2..], step => :next(step))
    "MISSED" => parse_step(words[2..], step => :missed(step))
    "SCORE" => parse_mark(words[2..])
    else => return none
  }

  Envelope { id: try u32.of(try id.parse_digits(10)), request }
}

fn parse_step(words: [[u8]], action_for: fn(Step) -> Action) -> Request? {
  [trial, from, direction, role, key, ..] = words else return none
  if words.size > 6 { return none }
  step = Step {
    from: if from == "start" { none } else { try parse_plot(from) },
    direction: try Direction.from_name(try direction.utf8()),
    stage: if words.get(5) is some(stage) { try stage.utf8() } else { none },
  }

  request_of(trial, role, key, action_for(step))
}

fn parse_mark(words: [[u8]]) -> Request? {
  [trial, plot, role, key, stage, measurement, revision, value] = words else return none
  mark = Mark {
    plot: try parse_plot(plot),
    stage: try stage.utf8(),
    measurement: try measurement.utf8(),
    score: Score {
      revision: try Revision.of(try revision.parse_digits(10)),
      value: try Value.of(try value.utf8()),
    },
  }

  request_of(trial, role, key, :score(mark))
}

fn request_of(trial: [u8], role: [u8], key: [u8], take action: Action) -> Request? {
  Request {
    trial: try trial.utf8(),
    role: try Role.from_name(try role.utf8()),
    key: try key.utf8(),
    action,
  }
}

fn parse_plot(word: [u8]) -> Plot? {
  (row, column) = word.cut(',')
  Plot {
    row: try Size.of(try row.parse_digits(10)),
    column: try Size.of(try (try column).parse_digits(10)),
  }
}

pub fn Reply.line(self, id: u32) -> Text {
  claim never panics

  match self {
    :plot(stop) => "PLOT {id} {stop.fields()}\n"
    :end => "END {id}\n"
    :saved => "SAVED {id}\n"
    :conflict(some(score)) => "CONFLICT {id} revision={score.revision} value={score.value}\n"
    :conflict(none) => "CONFLICT {id} revision=0 value=\n"
    :refused(refusal) => "ERROR {id} {refusal.code}\n"
  }
}

// The variety comes last, because its name may have spaces.
fn Stop.fields(self) -> Text {
  measurements = @due.map(assessment => assessment.measurement[..])
  task = "stage={@stage else ""} due={measurements.join(",")}"
  remark = if @note is some(text) { " note=\"{text}\"" } else { "" }
  blind = "plot={@plot.row},{@plot.column} label={@label.written()} {task}{remark}"
  if @variety is some(name) { "{blind} variety={name}" } else { blind }
}
