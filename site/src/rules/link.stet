// The form of a link: how one is written, and what one that arrives is found to hold.
//
//     ?dance=trunkles&check=…&calls=HHLHHL    A result link, for one of the twelve.
//     ?puzzle=…&check=…&calls=HLRHL           A result link, for one of the player's own.
//     ?puzzle=…                               A puzzle link, which has no answer.
import bytes
import codec
import crc
import ./calls { Call }
import ./dance { Dance }
import ./finishes
import ./programme { Piece }
import ./puzzle { Puzzle }

pub fn puzzle_query(piece: Piece) -> Text {
  if piece.is_own() { "puzzle={write_puzzle(puzzle.of(piece))}" } else { "dance={piece.id}" }
}

// The check comes first, or a link that's cut short would pass for an older one, which has none.
pub fn result_query(piece: Piece, history: [Call]) -> Text {
  letters = calls.write(history)
  "{puzzle_query(piece)}&check={check_of(letters)}&calls={letters}"
}

// A link as it arrives. Any of it may be damaged.
pub data Link { subject: Subject, check: Text?, letters: Text? }
pub type Subject = named(id: Text) | written(puzzle: Text)

// `parameter` looks up a name in an address's query. Returns none if the address isn't a link.
pub fn in_address(parameter: fn(Str) -> Text?) -> Link? {
  subject: Subject = match parameter("puzzle") {
    some(text) => :written(text)
    none => :named(try parameter("dance"))
  }

  Link { subject, check: parameter("check"), letters: parameter("calls") }
}

// A puzzle that passes here may still have no answer, which takes a search to find out.
pub type Contents =
  | named_result(piece: Piece, finish: Dance)
  | puzzle_result(puzzle: Puzzle, finish: Dance)
  | puzzle_alone(Puzzle)

// A link with several faults is refused for the first of these.
pub table Refusal | sentence: Str {
  damaged         | "That link is damaged. Ask for it to be sent again."
  out_of_bounds   | "That link’s dance breaks the rules for making one."
  unfinished      | "That link doesn’t hold a finished dance."
}

pub fn Link.contents(self) -> Contents {
  letters = @checked_letters()
  match @subject {
    :named(id) => {
      piece = programme.find(id) else fail Refusal.unfinished
      finish = finishes.finished_dance(piece, letters else "") else fail Refusal.unfinished
      :named_result(piece, finish)
    }
    :written(text) => {
      sent = read_puzzle(text) else fail Refusal.damaged
      figure = sent.figure() else fail Refusal.out_of_bounds
      if not puzzle.is_title(sent.title) { fail Refusal.out_of_bounds }
      answer = letters else return :puzzle_alone(sent)
      :puzzle_result(sent, finishes.finish_of(figure, answer) else fail Refusal.unfinished)
    }
  }
}

// An older link has no check, and its calls are taken on trust.
fn Link.checked_letters(self) -> Text? {
  if @check is some(check) and check != check_of(@letters else "") { fail Refusal.damaged }
  @letters
}

// A puzzle is written in letters that need no escaping, with a checksum after a dot. Without that,
// a slip in copying could give a friend some other dance.
pub fn write_puzzle(sent: Puzzle) -> Text {
  body = codec.base64_with(bytes.encode(sent), codec.base64_url_safe)
  "{body}.{crc.crc32(0, body)}"
}

// Returns none if the text is damaged. The puzzle may still break a limit, or have no answer.
fn read_puzzle(text: Str) -> Puzzle? {
  (body, checksum) = text.cut('.')
  if checksum != "{crc.crc32(0, body)}" { return none }
  bytes.try_decode<Puzzle>(try codec.from_base64_exact(body, codec.base64_url_safe))
}

pub proof fn reads_back(sent: Puzzle) { claim read_puzzle(write_puzzle(sent)) == sent }

// What a result link says of its written calls: how many there are, and their checksum.
fn check_of(letters: Str) -> Text { "{letters.size}.{crc.crc32(0, letters)}" }

// Calls that are lost, added or cut short leave another number of them.
pub proof fn check_shows_another_count(sent: Str, received: Str) {
  claim if received.size != sent.size { check_of(received) != check_of(sent) }
}

pub proof fn check_shows_a_changed_call(sent: Str, received: Str, at: Int, letter: u8) {
  require 0 <= at < sent.size and letter != sent[at]
  require received.bytes == sent.bytes.with_item_at(at, letter)

  claim check_of(received) != check_of(sent)

  crc.crc32_shows_change(0, sent.bytes, at, letter)
}
