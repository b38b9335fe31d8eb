test "a value is NA, or a number of up to nine digits and six places" {
  expect Value.of(each("NA", "0", "-0", "007", "92.50", "-123456789.123456")) is not none
}

test "nothing else is a value" {
  written = each(
    "",
    "-",
    "--1",
    "+1",
    "2,5",
    ".5",
    "-.5",
    "2.",
    "1.2.3",
    "1.-2",
    "1e3",
    "na",
    "-NA",
    "٣",
    "1234567890",
    "0.1234567",
  )
  expect Value.of(written) is none
}

test "only the next revision replaces a score, and only the same text repeats it" {
  standing = Score { revision: 2, value: "3" }
  expect Score { revision: 3, value: "3" }.against(standing) == :next
  expect standing.against(standing) == :repeat
  expect Score { revision: 2, value: "3.0" }.against(standing) == :conflict
  expect Score { revision: 1, value: "3" }.against(standing) == :conflict
  expect Score { revision: 4, value: "3" }.against(standing) == :conflict
  expect Score { revision: 1, value: "3" }.against(none) == :next
  expect standing.against(none) == :conflict
}

test "nothing follows the last revision" {
  last = Score { revision: 4_294_967_295, value: "3" }
  expect last.against(Score { revision: 4_294_967_294, value: "1" }) == :next
  expect Score { revision: 1, value: "3" }.against(last) == :conflict
}

test "a score belongs to its trial's name and fingerprint, its stage, measurement and plot" {
  cell = Cell {
    trial: TrialId { name: "wheat", fingerprint: "a" },
    assessment: Assessment { stage: "heading", measurement: "rust" },
    plot: Plot { row: 1, column: 2 },
  }

  score = Score { revision: 1, value: "3" }
  var book = Book()
  book.put(Record { cell, score })
  expect book.standing(cell) == score
  for other in [
    Cell { ..cell, trial: TrialId { name: "barley", fingerprint: "a" } },
    Cell { ..cell, trial: TrialId { name: "wheat", fingerprint: "b" } },
    Cell { ..cell, assessment: Assessment { stage: "tillering", measurement: "rust" } },
    Cell { ..cell, assessment: Assessment { stage: "heading", measurement: "height" } },
    Cell { ..cell, plot: Plot { row: 2, column: 1 } },
  ] {
    expect book.standing(other) is none
  }
}
