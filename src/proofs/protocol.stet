// Proves that a walk survives being written as text.
part of protocol

// A handheld that copies what follows "plot=" in a reply into its next request is understood to be
// in the plot that it was sent to.
pub proof fn a_plot_reads_back(
  stop: Stop,
  id: u32,
  copied: Str,
  next_id: u32,
  next: Request,
  datagram: Str,
) {
  require Reply.plot(stop).line(id).word_list().get(2) == some("plot=" + copied.bytes)
  require plot_in(next.action) == stop.plot
  require datagram.word_list() == request_words(next_id, next, copied)
  claim parse(datagram) == Envelope { id: next_id, request: next }

  a_reply_gives_its_plot_and_label(stop, id)
  a_request_reads_back(next, next_id, datagram)
}

// Every well-formed request is accepted, and read as it was meant, however it's spaced.
pub proof fn a_request_reads_back(request: Request, id: u32, datagram: Str) {
  require datagram.word_list() == request_words(id, request, from_word(plot_in(request.action)))
  claim parse(datagram) == Envelope { id, request }

  number_reads_back(id, 0)
  if request.action is :score(mark) { number_reads_back(mark.score.revision, 0) }
  if plot_in(request.action) is some(plot) {
    number_reads_back(plot.row, 0)
    number_reads_back(plot.column, 0)
    cut_join(decimal(plot.row), ',', decimal(plot.column))
  }
}

pub proof fn a_reply_gives_its_plot_and_label(stop: Stop, id: u32) {
  claim [
    "PLOT",
    decimal(id),
    "plot=" + plot_word(stop.plot),
    "label=" + label_word(stop.label),
  ].is_prefix_of(Reply.plot(stop).line(id).word_list())

  line = Reply.plot(stop).line(id).bytes
  plot = "plot=" + plot_word(stop.plot)
  label = "label=" + label_word(stop.label)
  start = "PLOT " + decimal(id) + " " + plot + " " + label + " "
  prove start.is_prefix_of(line)
  rest = line[start.size..]
  prove line == "PLOT" + " " + (decimal(id) + " " + (plot + " " + (label + " " + rest)))

  // Each of the four words is followed by a space, so it's split off whole.
  prove line.word_list() == ["PLOT", decimal(id), plot, label] + rest.word_list() by {
    first_word("PLOT", decimal(id) + " " + (plot + " " + (label + " " + rest)))
    first_word(decimal(id), plot + " " + (label + " " + rest))
    first_word(plot, label + " " + rest)
    first_word(label, rest)
  }
}

// The words of a request as README.md gives them, with `from` as its PLOT.
spec fn request_words(id: u32, request: Request, from: [u8]) -> [[u8]] {
  Request { trial, role, key, action } = request
  match action {
    :next(step) => ["NEXT", decimal(id), trial.bytes, from] + step_words(step, role, key)
    :missed(step) => ["MISSED", decimal(id), trial.bytes, from] + step_words(step, role, key)
    :score(mark) => ["SCORE", decimal(id), trial.bytes, from] + mark_words(mark, role, key)
  }
}

spec fn step_words(step: Step, role: Role, key: Str) -> [[u8]] {
  [step.direction.name.bytes, role.name.bytes, key.bytes]
    + if step.stage is some(name) { [name.bytes] } else { [] }
}

spec fn mark_words(mark: Mark, role: Role, key: Str) -> [[u8]] {
  Mark { stage, measurement, score: Score { revision, value }, .. } = mark
  [role.name.bytes, key.bytes, stage.bytes, measurement.bytes, decimal(revision), value.bytes]
}

spec fn plot_in(action: Action) -> Plot? {
  match action {
    :next(step) | :missed(step) => step.from
    :score(mark) => mark.plot
  }
}

spec fn from_word(from: Plot?) -> [u8] {
  if from is some(plot) { plot_word(plot) } else { "start" }
}

spec fn plot_word(plot: Plot) -> [u8] { decimal(plot.row) + "," + decimal(plot.column) }

spec fn label_word(label: Label) -> [u8] {
  "B" + signed_decimal(label.block) + "-" + zero_padded(label.number, 3)
}

proof fn first_word(word: [u8], rest: [u8]) {
  require word.size > 0, every byte in word { byte > ' ' }
  claim (word + " " + rest).word_list() == [word] + rest.word_list()
}
