// What the log held when its server last stopped cleanly. A log that has lost its end looks just
// like one that a crash cut off, so that has to be kept outside it.
import crc
import io
import json { Json }
import server/config

// It sorts before the log's files, so a copy that goes by name gets it first.
const file_name = "last-stop.json"

// Sums up a log's first records. The log only ever grows, so a tally stays true of it.
pub data Tally { scores: Int, checksum: u32 }
pub Tally is Json { is_saved = true }

pub const empty = Tally { scores: 0, checksum: 0 }

pub fn Tally.add(edit self, record: [u8]) {
  @scores += 1
  @checksum = crc.crc32(@checksum, record)
}

// Returns none if no server has left one in the folder.
pub fn load(folder: Path) -> Tally? {
  saved = io.read("{folder}/{file_name}") catch e {
    if e.reason is :missing { return none }
    fail config.exit_error(1, "{e}")
  }

  json.decode_saved<Tally>(saved) catch _ {
    fail config.exit_error(1, "{file_name} in {folder} is damaged")
  }
}

pub fn Tally.save(self, folder: io.Folder) {
  folder.save(file_name, "{json.encode(self)}\n", mode: 0o600)
}
