import ../helpers { lost_game, played_out }
import ./cards { Player }

fn written(duel: Record) -> Text { link_to(duel) else panic("a duel has a link") }

// These bytes with a good checksum, as someone who knows the format might write them.
fn forged(bytes: [u8]) -> Text {
  var whole: List<u8> = bytes
  whole.put_be32(crc.crc32(0, bytes))
  "duel-{codec.hex(whole)}z"
}

// These were worked out apart from the code.
test "a link that has been sent still means the same duel" {
  (text, duel) = each(
    ("duel-000000050002261c243c2a3b19601a3725401d411f0b491b2f202c2d114a833faaa5z", lost_game),
    ("duel-ffffffff0100e6e4cebez", Record { setup: :duel(0xffff_ffff, :gold, none) }),
    ("duel-01020304000162e516c2z", Record { setup: :duel(0x0102_0304, :blue, Level.gossip) }),
    ("duel-00000000010331d0c158z", Record { setup: :duel(0, :gold, Level.inquisitor) }),
  )
  expect written(duel) == text and read_link(text) == duel
}

test "every position of a duel reads back from its link" (
  seed: u32,
  opener: Player,
  rival: Level?,
  choices: [u8; 26],
  count: u8,
) {
  duel = played_out(:duel(seed, opener, rival), choices[..count % 27])
  expect read_link(written(duel)) == duel
}

test "the longest duel's link fits in 100 characters, with its #" {
  // A flip is listed before any lay, so all four are used.
  duel = played_out(:duel(0xffff_ffff, :gold, Level.inquisitor), [0; 30])
  expect duel.moves.size == 26 and written(duel).size < 100 and read_link(written(duel)) == duel
}

test "a puzzle has no link" { expect link_to(Record { setup: :puzzle(0) }) is none }

test "a link that's cut short anywhere can't be read" {
  text = written(lost_game.up_to(each(0, 1, 19, 24)))
  for size in 0..text.size { expect read_link(text[..size]) is none }
}

test "a link with one character changed, lost or added can't be read" {
  text = written(lost_game.up_to(3))
  for at in 0..text.size {
    (before, after) = (text[..at], text[at + 1..])
    for stray in [
      "",
      "0",
      "1",
      "7",
      "f",
      "F",
      "z",
      "-",
      "é",
      " ",
      "00",
      text[at..at + 1].repeat(2),
    ] {
      damaged = "{before}{stray}{after}"
      expect damaged == text or read_link(damaged) is none
    }
  }
}

test "a good checksum doesn't let in an illegal duel" {
  expect read_link(forged([0, 0, 0, 5, 0, 2, 38, 13])) is not none
  bytes: List<u8> = each(
    [0, 0, 0, 5, 0],                    // There's no rival.
    [0, 0, 0, 5, 0, 4],                 // There's no such rival.
    [0, 0, 0, 5, 2, 2],                 // There's no such opener.
    [0, 0, 0, 5, 0, 2, 33],             // It lays on a stone.
    [0, 0, 0, 5, 0, 2, 38, 38],         // It lays on a card.
    [0, 0, 0, 5, 0, 2, 125],            // It lays a fifth card.
    [0, 0, 0, 5, 0, 2, 13],             // It flips an empty square.
    [0, 0, 0, 5, 0, 2, 38, 28, 13, 3],  // It flips twice in a turn.
  )
  expect read_link(forged(bytes)) is none
}

test "whatever follows a duel's moves, the link is read just if that's a legal move" (
  count: u8,
  extra: u8,
) {
  duel = lost_game.up_to(count % 25)
  found = read_link(forged(concat([[0, 0, 0, 5, 0, 2], duel.moves.map(byte_for), [extra]])))
  expect found == duel.game()
    .moves()
    .first_where(move => byte_for(move) == extra)
    .map(move => duel.after(move))
}

test "no text makes reading panic" (text: Text, bytes: List<u8>) {
  for link in [text, "duel-{text}z", forged(bytes)] { _ = read_link(link) }
}
