import json

const fresh = Record { setup: :duel(1, :blue, Level.skeptic) }

test "a record reads back, unless one of its moves is against the rules" {
  move = fresh.game().lays()[0]
  saved = json.encode(fresh.after(move))
  expect json.try_decode<Record>(saved) == fresh.after(move)

  once = json.encode(move)
  expect json.try_decode<Record>(saved.replace(once, "{once},{once}")) is none
}

test "the changes in a game's events add up to its score" (choices: [u8; 22], player: Player) {
  var record = fresh
  for choice in choices {
    moves = record.game().moves()
    record = record.after(moves[choice % moves.size])
  }

  own = record.events().flat_map(event => event.changes).filter(change => change.owner == player)
  gained = own.sum(change => Int(change.to == :truthful) - Int(change.from == :truthful))
  expect gained == record.game().board.score(player)
}

test "Undo goes back to a person's last move, and never further" (
  seed: u32,
  opener: Player,
  rival: Level?,
  choices: [u8; 12],
) {
  var record = Record { setup: :duel(seed, opener, rival) }
  var last_chance: Record? = none
  for choice in choices {
    game = record.game()
    if game.player == :blue or rival is none { last_chance = record }
    moves = game.moves()
    record = record.after(moves[choice % moves.size])
    expect record.taken_back() == last_chance
  }
}

test "a game has passed each of its earlier positions, and no other" (choices: [u8; 8]) {
  var record = fresh, earlier = List<Record>()
  for choice in choices {
    earlier.push(record)
    moves = record.game().moves()
    record = record.after(moves[choice % moves.size])
  }

  for count, past in earlier {
    expect record.up_to(count) == past and record.has_passed(past) and not past.has_passed(record)
  }

  expect not record.has_passed(record)
  expect not record.has_passed(Record { setup: :duel(2, :blue, Level.skeptic) })
}
