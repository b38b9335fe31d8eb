// The scores' folder, which holds a log of every score that was saved. Each start replays it.
import backoff
import bytes
import io
import server/config
import server/wal
import ./score { Book, Cell, Record, Score }

const log_name = "scores"

// The book is what the log holds, since a score goes in it only after it's on disk.
pub unique type Ledger { pub readonly book: Book, log: wal.BlockingLog }

pub type Outcome = saved | conflict(standing: Score?) | try_again

// Creates the folder if necessary, and keeps other servers out of it until the program ends.
pub fn open(folder: Path) -> Ledger {
  var book = Book()
  log = wal.open_blocking(folder, log_name, saved => replay(edit book, saved)) catch e {
    fail config.exit_error(1, "can't keep scores in {folder}: {e.detail()}")
  }

  Ledger { book, log }
}

// Returns every score that was acknowledged before the call, even while a server has the folder.
pub fn read(folder: Path) -> Book {
  if io.stat(folder) is none { fail config.exit_error(2, "there's no folder {folder}") }
  if not has_log(folder) { return Book() }

  // A server that starts, or takes back a failed write, changes the file that's being read.
  backoff.retry(
    () => read_log(folder),
    should_retry: e => e.cause is :busy,
    max_attempts: 8,
  ) catch e {
    fail config.exit_error(1, "can't read the scores in {folder}: {e.detail()}")
  }
}

// `wal.read` also calls a log missing if one of its two files is, though the other may have scores.
fn has_log(folder: Path) -> Bool {
  io.list(folder).any(entry => {
    (entry.name == "{log_name}.0" or entry.name == "{log_name}.1") and entry.stat.size > 0
  })
}

fn read_log(folder: Path) -> Book {
  var book = Book()
  wal.read(folder, log_name, saved => replay(edit book, saved))
  book
}

fn replay(edit book: Book, saved: [u8]) -> Bool {
  book.put(bytes.try_decode<Record>(saved) else return false)
  true
}

// The sync holds up every other task, so nothing can come between judging a score and saving it.
pub fn Ledger.submit(edit self, record: Record) -> Outcome {
  spec standing = (old @book).standing(record.cell)
  spec verdict = record.score.against(standing)

  claim (result is :conflict(_)) == (verdict is :conflict)
  claim if result is :conflict(told) { told == standing }

  // What's acknowledged stands, and a new score is on disk first.
  claim if result is :saved { @book.standing(record.cell) == record.score }
  claim if result is :saved and verdict is :next {
    any wal.BlockingLog.append(_, saved) returned _ { bytes.try_decode<Record>(saved) == record }
  }

  // A score that stands is only ever replaced by its next revision.
  claim before wal.BlockingLog.append(_, saved) {
    verdict is :next and bytes.try_decode<Record>(saved) == record
  }

  claim every cell: Cell {
    @book.standing(cell) == (old @book).standing(cell)
      or (cell == record.cell and verdict is :next and result is :saved)
  }

  match record.score.against(@book.standing(record.cell)) {
    :conflict => :conflict(@book.standing(record.cell))
    // What was replayed after a crash isn't known to be on disk until the log has been copied.
    :repeat => if @log.is_ok() { :saved } else { :try_again }
    :next => {
      @log.append(bytes.encode(record)) catch e {
        Log.line("couldn't save a score for {record.cell.trial.name}: {e.detail()}")
        return :try_again
      }

      @book.put(record)
      :saved
    }
  }
}

// Call this about once a second, so that saving works again once a full or failing disk does.
pub fn Ledger.repair(edit self) { _ = @log.repair() }
