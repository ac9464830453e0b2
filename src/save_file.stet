// The file that a season is kept in, which a game in another window may be using too.
import io

// A game that's stopped in the middle of a save keeps its turn, and mustn't freeze this one.
const wait_for_turn = 2s

pub type SaveFile {
  path: Path,
  // What the file held when this game last read or wrote it.
  seen: List<u8>? = none,
  // A save can fail once its bytes are in place, and they mustn't pass for another game's.
  attempted: List<u8>? = none,
}

pub fn SaveFile.new(path: Path) -> SaveFile { SaveFile { path } }

// Returns none if there's no file.
pub fn SaveFile.read(edit self) -> List<u8>? {
  @seen = io.read(@path) catch io.Error { reason: :missing, .. } { return none }
  @seen
}

// Fails with `changed`, and leaves the file alone, if it holds what this game hasn't seen.
pub fn SaveFile.write(edit self, contents: [u8]) {
  io.update(@path, wait: wait_for_turn, f: found => {
    if found is some(held) {
      if @seen != held and @attempted != held { fail io.error(@path, :changed) }
      @seen = held
    }

    @attempted = contents
    copy contents
  })

  @seen = contents
  @attempted = none
}
