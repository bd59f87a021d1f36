import json

const fresh = Record { setup: :duel(1, :blue, Level.skeptic) }

test "a record reads back, unless one of its moves is against the rules" {
  move = fresh.game().lays()[0]
  saved = json.encode(fresh.after(move))
  expect json.try_decode<Record>(saved) == fresh.after(move)

  once = json.encode(move)
  expect json.try_decode<Record>(saved.replace(once, "{once},{once}")) is none
}

test "the changes in a game's events add up to its score" (choices: [u8; 22], player: Player) {
  var record = fresh
  for choice in choices {
    moves = record.game().moves()
    record = record.after(moves[choice % moves.size])
  }

  own = record.events().flat_map(event => event.changes).filter(change => change.owner == player)
  gained = own.sum(change => Int(change.to == :truthful) - Int(change.from == :truthful))
  expect gained == record.game().board.score(player)
}
