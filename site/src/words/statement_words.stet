// Statements, in English.
import ../rules/squares { Side }
import ../rules/statements { Pair, Stance, Statement }

// What's printed on a card.
pub fn sentence(statement: Statement) -> Text {
  match statement {
    :one(side, stance) => "The card {place(side)} is {truth(stance)}"
    :both(:beside, stance) => "Both cards beside me are {truth(stance)}"
    :both(:above_and_below, stance) => "Above and below are both {truth(stance)}"
    :either(:beside, stance) => "A card beside me is {truth(stance)}"
    :either(:above_and_below, stance) => "A card above or below is {truth(stance)}"
    :agree(pair) => "The cards {places(pair)} agree"
    :disagree(pair) => "The cards {places(pair)} disagree"
  }
}

// The same, for where there's little room. The card's arrows show which neighbors are meant.
pub fn gist(statement: Statement) -> Text {
  match statement {
    :one(side, stance) => "{side.name} is {truth(stance)}"
    :both(_, stance) => "both are {truth(stance)}"
    :either(_, stance) => "either is {truth(stance)}"
    :agree(_) => "these agree"
    :disagree(_) => "these disagree"
  }
}

table place(side: Side) -> Str {
  :above => "above"
  :below => "below"
  :left  => "on my left"
  :right => "on my right"
}

table places(pair: Pair) -> Str {
  :beside          => "beside me"
  :above_and_below => "above and below"
}

table truth(stance: Stance) -> Str {
  :vouches => "true"
  :accuses => "false"
}
