// What the office should hear about a trial that's served all the same.
import ./design { Design, Duplicate }
import ./word { Word }

type Warning = entered_twice(Duplicate)

pub fn log_all(given: Design) uses Log {
  // Each warning is logged once, and nothing else is.
  claim Log.line.calls.map(call => call.args.s) == messages(given)

  for message in messages(given) { Log.line(message) }
}

fn messages(given: Design) -> List<LogLine> {
  warnings_for(given).map(warning => warning.message(given.name))
}

fn warnings_for(given: Design) -> List<Warning> {
  claim every duplicate: Duplicate {
    result.has(:entered_twice(duplicate)) == given.duplicates().has(duplicate)
  }

  given.duplicates().map(duplicate => Warning.entered_twice(duplicate))
}

fn Warning.message(self, trial: Word) -> LogLine {
  match self {
    :entered_twice(duplicate) =>
      "warning: {trial}: {duplicate}, so it was sown more than once in each block"
  }
}
