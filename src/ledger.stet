// The scores' folder, which holds a log of every score that was saved. Each start replays it.
import backoff
import bytes
import error
import io
import server/config
import server/wal
import ./score { Book, Cell, Record, Score }
import ./tally { Tally }

const log_name = "scores"

// The book and the tally are of what the log holds, since a score goes in them only after it's on
// disk. The folder is held open, so that the tally is saved beside this log even if that's moved.
pub unique type Ledger {
  pub readonly book: Book,
  tally: Tally,
  log: wal.BlockingLog,
  folder: io.Folder,
}

pub type Outcome = saved | conflict(standing: Score?) | try_again

// Creates the folder if necessary, and keeps other servers out of it until the program ends.
pub fn open(folder: Path) -> Ledger {
  // No log is opened until it has been checked against the folder's tally, if there is one.
  claim before wal.open_blocking(_, _, _) {
    any tally.load(_) returned left {
      left is none or any read_whole(_, stopped, _) returned _ { left == stopped }
    }
  }

  var book = Book(), held = tally.empty
  log = {
    // Opening a log may rewrite it, and a damaged one should stay as it is.
    if tally.load(folder) is some(stopped) { read_whole(folder, stopped, _ => true) }
    wal.open_blocking(folder, log_name, saved => {
      held.add(saved)
      replay(edit book, saved)
    })
  } catch e {
    fail config.exit_error(1, "can't keep scores in {folder}: {e.detail()}")
  }

  opened = io.Folder.open_to_edit(folder) catch e { fail e.error() }
  Ledger { book, tally: held, log, folder: opened }
}

// Returns every score that was acknowledged before the call, even while a server has the folder.
pub fn read(folder: Path) -> Book {
  // The tally is read first, or a server that stopped meanwhile could tally scores that weren't
  // read.
  claim before read_whole(_, stopped, _) {
    any tally.load(_) returned left { stopped == (left else tally.empty) }
  }

  if io.stat(folder) is none { fail config.exit_error(2, "there's no folder {folder}") }
  stopped = tally.load(folder) else tally.empty

  // A server that starts, or takes back a failed write, changes the file that's being read.
  backoff.retry(
    () => {
      var book = Book()
      read_whole(folder, stopped, saved => replay(edit book, saved))
      book
    },
    should_retry: e => e.cause is :busy,
    max_attempts: 8,
  ) catch e {
    fail config.exit_error(1, "can't read the scores in {folder}: {e.detail()}")
  }
}

// Reads the log without changing it, and fails unless it begins with the records that were tallied.
fn read_whole(folder: Path, stopped: Tally, visit: fn([u8]) -> Bool) {
  var found = tally.empty
  if has_log(folder) {
    wal.read(folder, log_name, saved => {
      if found.scores < stopped.scores { found.add(saved) }
      visit(saved)
    })
  }

  if found != stopped {
    fail config.exit_error(
      1,
      "the folder is damaged: its log has lost some of the scores that it had when the server last stopped",
    )
  }
}

// `wal.read` also calls a log missing if one of its two files is, though the other may have scores.
fn has_log(folder: Path) -> Bool {
  entries = io.list(folder) catch e { fail e.error() }
  entries.any(entry => {
    (entry.name == "{log_name}.0" or entry.name == "{log_name}.1") and entry.stat.size > 0
  })
}

fn replay(edit book: Book, saved: [u8]) -> Bool {
  book.put(bytes.try_decode<Record>(saved) else return false)
  true
}

// The sync holds up every other task, so nothing can come between judging a score and saving it.
pub fn Ledger.submit(edit self, record: Record) -> Outcome {
  spec standing = (old @book).standing(record.cell)
  spec verdict = record.score.against(standing)

  claim (result is :conflict(_)) == (verdict is :conflict)
  claim if result is :conflict(told) { told == standing }

  // What's acknowledged stands, and a new score is on disk first.
  claim if result is :saved { @book.standing(record.cell) == record.score }
  claim if result is :saved and verdict is :next {
    any wal.BlockingLog.append(_, saved) returned _ { bytes.try_decode<Record>(saved) == record }
  }

  // A score that stands is only ever replaced by its next revision.
  claim before wal.BlockingLog.append(_, saved) {
    verdict is :next and bytes.try_decode<Record>(saved) == record
  }

  claim every cell: Cell {
    @book.standing(cell) == (old @book).standing(cell)
      or (cell == record.cell and verdict is :next and result is :saved)
  }

  // The tally counts each score that's acknowledged, and none that failed.
  claim @tally.scores
    == (old @tally).scores + if result is :saved and verdict is :next { 1 } else { 0 }

  match record.score.against(@book.standing(record.cell)) {
    :conflict => :conflict(@book.standing(record.cell))
    // What was replayed after a crash isn't known to be on disk until the log has been copied.
    :repeat => if @log.is_ok() { :saved } else { :try_again }
    :next => {
      encoded = bytes.encode(record)
      @log.append(encoded) catch e {
        Log.line("couldn't save a score for {record.cell.trial.name}: {e.detail()}")
        return :try_again
      }

      @book.put(record)
      @tally.add(encoded)
      :saved
    }
  }
}

// Call this about once a second, so that saving works again once a full or failing disk does.
pub fn Ledger.repair(edit self) { _ = @log.repair() }

// Leaves a tally in the folder, so that losing any of these scores is noticed from now on.
pub fn Ledger.close(take self) {
  claim if succeeds { io.Folder.save returned _ }
  claim before io.Folder.save(_, _, _, _, _) { last wal.BlockingLog.repair(_) returned true }

  // A power cut could still take back a record that isn't known to be on disk.
  if not @log.repair() { fail unclean_stop("the log can't be written") }
  @tally.save(@folder) catch e { fail unclean_stop("{e}") }
}

fn unclean_stop(cause: LogLine) -> error.Error {
  config.exit_error(
    1,
    "couldn't tally the scores, so start and stop the server again before you back them up: {cause}",
  )
}
