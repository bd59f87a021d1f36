import json
import ../helpers { played_out }

const fresh = Record { setup: :duel(1, :blue, Level.skeptic) }

test "a record reads back, unless one of its moves is against the rules" {
  move = fresh.game().lays()[0]
  saved = json.encode(fresh.after(move))
  expect json.try_decode<Record>(saved) == fresh.after(move)

  once = json.encode(move)
  expect json.try_decode<Record>(saved.replace(once, "{once},{once}")) is none
}

test "the changes in a game's events add up to its score" (choices: [u8; 22], player: Player) {
  record = played_out(fresh.setup, choices)
  own = record.events().flat_map(event => event.changes).filter(change => change.owner == player)
  gained = own.sum(change => Int(change.to == :truthful) - Int(change.from == :truthful))
  expect gained == record.game().board.score(player)
}

test "Undo goes back to a person's last move, and never further" (
  seed: u32,
  opener: Player,
  rival: Level?,
  choices: [u8; 12],
) {
  record = played_out(:duel(seed, opener, rival), choices)
  var last_chance: Record? = none
  for count in 0..choices.size {
    before = record.up_to(count)
    if before.game().player == :blue or rival is none { last_chance = before }
    expect record.up_to(count + 1).taken_back() == last_chance
  }
}

test "a game has passed each of its earlier positions, and no other" (choices: [u8; 8]) {
  record = played_out(fresh.setup, choices)
  for count in 0..choices.size {
    past = played_out(fresh.setup, choices[..count])
    expect record.up_to(count) == past and record.has_passed(past) and not past.has_passed(record)
  }

  expect not record.has_passed(record)
  expect not record.has_passed(Record { setup: :duel(2, :blue, Level.skeptic) })
}
