// The file that remembers the week. It has the week's bytes, and then their checksum.
import bytes
import crc
import io
import ./week { Week, supersedes }

// A finished week takes under 20 KB, so a file that's this large can't be a save.
const max_bytes = 1 << 20

// How long to wait while another game writes the same file. The screen is frozen meanwhile.
const max_wait = 1s

pub type Failure = file_error(io.Error) | not_a_save

// The line for standard error if the save can't be loaded. It has the program's name in it, since a
// LogLine would put quotes around a file's name that came first.
pub fn Failure.load_error(self, file: Path) -> LogLine {
  match self {
    :file_error(error) => "mosaic: can't read the save: {error}"
    :not_a_save => "mosaic: {file.display()} isn't a whole save"
  }
}

// The reason if it can't be stored. This leaves out the file, so as to fit on the screen.
pub fn Failure.why_unsaved(self) -> Text {
  match self {
    :file_error(error) => "{error.reason}"
    :not_a_save => "the file isn't a whole save"
  }
}

fn encode(week: Week) -> List<u8> {
  claim decode(result) == week

  var contents = bytes.encode(week)
  contents.put_be32(crc.crc32(0, contents))
  contents
}

fn decode(contents: [u8]) -> Week? {
  checksum = try contents.be32(contents.size - 4)
  body = contents[..contents.size - 4]
  if crc.crc32(0, body) == checksum { bytes.try_decode<Week>(body) } else { none }
}

pub fn load(file: Path) -> Week {
  contents = io.read(file, max_bytes) catch error {
    if error.reason is :missing { return Week.first() }
    fail Failure.file_error(error)
  }

  decode(contents) else fail Failure.not_a_save
}

// The file is replaced all at once, so a kill leaves either the old save or the new.
pub fn store(file: Path, week: Week) {
  io.update(file, max_bytes, max_wait, contents => updated(contents, week)) catch io.Error(error) {
    fail Failure.file_error(error)
  }
}

// Another game may have saved since this one began, so what the file has now is kept too.
fn updated(contents: [u8]?, week: Week) -> List<u8> {
  claim succeeds == (contents is none or (contents is some(had) and decode(had) is not none))
  claim if succeeds {
    decode(result) is some(after)
      and supersedes(after, week)
      and if contents is some(had) and decode(had) is some(before) { supersedes(after, before) }
  }

  had = contents else return encode(week)
  saved = decode(had) else fail Failure.not_a_save
  encode(saved.merged_with(week))
}
