// A puzzle as a link carries it, in letters that need no escaping, with a checksum after a dot.
// Without that, a slip in copying could give a friend some other dance. A finish has a check too.
import bytes
import codec
import crc
import ./puzzle { Puzzle }

pub fn write(sent: Puzzle) -> Text {
  body = codec.base64_with(bytes.encode(sent), codec.base64_url_safe)
  "{body}.{crc.crc32(0, body)}"
}

// Returns none if the text is damaged. The puzzle may still break a limit, or have no answer.
pub fn read(text: Str) -> Puzzle? {
  (body, checksum) = text.cut('.')
  if checksum != "{crc.crc32(0, body)}" { return none }
  bytes.try_decode<Puzzle>(try codec.from_base64_exact(body, codec.base64_url_safe))
}

pub proof fn reads_back(sent: Puzzle) { claim read(write(sent)) == sent }

// What a result link says of its written calls: how many there are, and their checksum.
pub fn check_of(letters: Str) -> Text { "{letters.size}.{crc.crc32(0, letters)}" }

// Calls that are lost, added or cut short leave another number of them.
pub proof fn check_shows_another_count(sent: Str, received: Str) {
  claim if received.size != sent.size { check_of(received) != check_of(sent) }
}

pub proof fn check_shows_a_changed_call(sent: Str, received: Str, at: Int, letter: u8) {
  require 0 <= at < sent.size and letter != sent[at]
  require received.bytes == sent.bytes.with_item_at(at, letter)

  claim check_of(received) != check_of(sent)

  crc.crc32_shows_change(0, sent.bytes, at, letter)
}
