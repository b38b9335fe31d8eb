import system { FakeDisk }
import ./calendar { Assessment }
import ./field { Plot }
import ./score { Revision, TrialId, Value }

with Fs, Disk, FileInfo, FileControl = FakeDisk.new()

const cell = Cell {
  trial: TrialId { name: "wheat", fingerprint: "8242c079b874316e" },
  assessment: Assessment { stage: "heading", measurement: "rust" },
  plot: Plot { row: 1, column: 2 },
}

fn record(revision: Revision, value: Value) -> Record {
  Record { cell, score: Score { revision, value } }
}

test "a correction outlasts a power cut, and a late datagram doesn't undo it" {
  var ledger = open("scores")
  expect ledger.submit(record(1, "3")) == :saved
  expect ledger.submit(record(2, "4")) == :saved
  wal.ended(ledger.log)
  Disk.restart(each(0..10))

  var reopened = open("scores")
  expect reopened.submit(record(1, "3")) == :conflict(record(2, "4").score)
  expect reopened.submit(record(2, "4")) == :saved
}

test "a score that can't be saved doesn't stand" {
  var ledger = open("scores")
  Disk.sync.answer_next(:failed(:other))
  expect ledger.submit(record(1, "3")) == :try_again
  expect ledger.book.standing(cell) is none
  expect ledger.submit(record(1, "5")) == :saved
  wal.ended(ledger.log)
  expect open("scores").book.standing(cell) == record(1, "5").score
}

test "a log that holds something other than scores isn't opened" {
  var log = wal.open_blocking("scores", log_name, _ => true)
  log.append("not a score")
  wal.ended(log)
  expect open("scores") fails e and e.exit_code() == 1
}

test "a score that isn't known to be on disk isn't tallied" {
  var log = wal.open("scores", log_name, _ => true)
  with wal.Wal = edit log { _ = wal.write(bytes.encode(record(1, "3"))) }
  wal.crashed(log)

  // There's no room for the copy that would make it safe, but by the stop there's room for a tally.
  Disk.free_bytes = 0
  ledger = open("scores")
  expect not ledger.log.is_ok()
  Disk.free_bytes = 1_000_000
  expect ledger.close() fails e and e.exit_code() == 1
  expect tally.load("scores") is none
}
