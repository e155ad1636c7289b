// What a .worm file holds: a signature, the game, and a checksum of both.
import bytes { Bytes }
import crc
import ./game { Game, Progress }

pub const signature = "The Pet Bookworm\n"
const checksum_bytes = 4

// The page is set again from the text, by the rules of the edition that the progress names.
data Saved { text: Text, progress: Progress }

Saved is Bytes { is_saved = true }

// A game, and the text that it hatched on.
pub data Worm { text: Text, state: Game }

pub fn encode(worm: Worm) -> List<u8> {
  seal(bytes.encode(Saved { text: worm.text, progress: worm.state.progress() }))
}

// Returns none unless this is the whole of a saved game, undamaged.
pub fn decode(contents: [u8]) -> Worm? {
  Saved { text, progress } = try bytes.try_decode<Saved>(try unseal(contents))
  Worm { state: try game.resume(text, progress), text }
}

fn seal(payload: [u8]) -> List<u8> {
  var contents = concat([signature, payload])
  contents.put_be32(crc.crc32c(0, contents))
  contents
}

fn unseal(contents: [u8]) -> [u8]? {
  end = try Size.of(contents.size - checksum_bytes)
  if contents.be32(end) != crc.crc32c(0, contents[..end]) { return none }
  contents[..end].strip_prefix(signature)
}
