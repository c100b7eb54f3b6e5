// A puzzle as a link carries it, in letters that need no escaping, with a checksum after a dot.
// Without that, a slip in copying could give a friend some other dance.
import bytes
import codec
import crc
import ./puzzle { Puzzle }

pub fn write(sent: Puzzle) -> Text {
  body = codec.base64_with(bytes.encode(sent), codec.base64_url_safe)
  "{body}.{crc.crc32(0, body)}"
}

// Returns none if the text is damaged. The puzzle may still break a limit, or have no answer.
pub fn read(text: Str) -> Puzzle? {
  (body, checksum) = text.cut('.')
  if checksum != "{crc.crc32(0, body)}" { return none }
  bytes.try_decode<Puzzle>(try codec.from_base64_exact(body, codec.base64_url_safe))
}

pub proof fn reads_back(sent: Puzzle) { claim read(write(sent)) == sent }
