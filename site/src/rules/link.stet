// A duel as text, to go after the # of the page's address. Links outlive the page that made them,
// so any change to how they're written spoils those that people have sent.
import codec
import crc
import ./deal
import ./game { Move }
import ./opponent { Level }
import ./puzzles
import ./record { Record, Setup }
import ./sketch
import ./squares { square_count }

// Between these is hex: the seed, the opener, the rival, a byte for each move, and a checksum.
// The last character comes nowhere else, so a link that's cut short is never another link.
const opening = "duel-"
const closing = "z"

const setup_size = 6
const checksum_size = 4

const rivals: List<Level?> = [none, Level.gossip, Level.skeptic, Level.inquisitor]

// Returns none for a puzzle.
pub fn link_to(record: Record) -> Text? {
  claim never panics
  claim (result is none) == (record.setup is :puzzle(_))
  claim if result is some(text) { "#".size + text.size <= 100 }

  :duel(seed, opener, rival) = record.setup else return none
  var bytes = List<u8>()
  bytes.put_be32(seed)
  bytes.push(if opener == :blue { 0 } else { 1 })
  bytes.push(u8(rivals.find(rival) else panic("every rival is listed")))
  bytes.append(record.moves.map(byte_for))
  bytes.put_be32(crc.crc32(0, bytes))
  opening + codec.hex(bytes) + closing
}

// Returns none unless the text is just what `link_to` writes for a legal duel.
pub fn read_link(text: Str) -> Record? {
  // The first places any deal's stones. The others set out a puzzle, which no link leads to.
  claim never panics except [
    deal.scatter_stones,
    puzzles.Puzzle.start,
    sketch.sketch_board,
    sketch.sketch_cell,
    sketch.sketch_statement,
  ]
  claim if result is some(duel) { duel.setup is :duel(_, _, _) and link_to(duel) == text }

  bytes = try codec.from_hex(try (try text.strip_prefix(opening)).strip_suffix(closing))
  if bytes.size < setup_size + checksum_size { return none }
  setup = Setup.duel(
    try bytes.be32(0),
    if bytes[4] == 0 { :blue } else { :gold },
    try rivals.get(bytes[5]),
  )
  duel = try Record.if_legal(setup, bytes[setup_size..bytes.size - checksum_size].map(move_for))

  // This tests the checksum too.
  if link_to(duel) == text { duel } else { none }
}

pub proof fn a_link_opens_what_it_was_copied_from(duel: Record) {
  claim if link_to(duel) is some(text) { read_link(text) == duel }
}

pub proof fn a_link_that_is_cut_short_opens_nothing(duel: Record, kept: Size) {
  claim if link_to(duel) is some(text) and kept < text.size { read_link(text[..kept]) is none }
}

// Flips come first, and then the lays from each slot in turn.
fn byte_for(move: Move) -> u8 {
  match move {
    :flip(square) => u8(square)
    :lay(slot, square) => u8((slot + 1) * square_count + square)
  }
}

fn move_for(byte: u8) -> Move {
  square = Int(byte) % square_count
  if byte < square_count { :flip(square) } else { :lay(Int(byte) / square_count - 1, square) }
}
