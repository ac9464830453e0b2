// What's in a save file. It holds the moves and not the shops, so whatever is loaded is a game that
// the rules have led to. A change to the rules would change the seasons that are already saved.
import bytes { Bytes }
import crc
import ./market { Percent }
import ./moves { Move }

// `beats` is how long the last phase had lasted. `price` and `has_bid` have defaults for the saves
// that were written before the player could leave a bid.
pub data Save {
  seed: Int,
  moves: List<Move>,
  beats: Size,
  price: Percent = 100,
  has_bid: Bool = false,
}

pub Save is Bytes { is_saved = true }

const checksum_size = 4

// The save's bytes, and then their checksum.
pub fn Save.to_file(self) -> List<u8> {
  var file = bytes.encode(self)
  file.put_le32(crc.crc32(0, file))
  file
}

// Returns none unless this is a whole, undamaged save.
pub fn Save.from_file(file: [u8]) -> Save? {
  end = try Size.of(file.size - checksum_size)
  if file.le32(end) != crc.crc32(0, file[..end]) { return none }
  bytes.try_decode<Save>(file[..end])
}

pub proof fn reads_back(save: Save) { claim Save.from_file(save.to_file()) == save }

test "a save reads back" (save: Save) { expect Save.from_file(save.to_file()) == save }

test "a save that's cut short, added to or changed in any one byte is refused" {
  file = Save { seed: 179, moves: [:advance, :advance, :tick, :buy, :fill(1)], beats: 3 }.to_file()
  expect Save.from_file(file + [0]) is none and Save.from_file(file + file) is none
  for at in 0..file.size {
    expect Save.from_file(file[..at]) is none
    for flipped in 1..=255 {
      var damaged = copy file
      damaged[at] ^= u8(flipped)
      expect Save.from_file(damaged) is none
    }
  }
}

test "other files are refused" (file: List<u8>) { expect Save.from_file(file) is none }
