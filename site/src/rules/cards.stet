// The things that can lie on a square.
import json { Json }
import ./statements { Statement }

pub type Player = blue | gold
Player is Json

pub fn Player.other(self) -> Player {
  claim result != self

  if self == :blue { :gold } else { :blue }
}

pub data Card { front: Statement, back: Statement }

pub data Laid { owner: Player, card: Card, is_flipped: Bool = false }

pub fn Laid.showing(self) -> Statement {
  if @is_flipped { @card.back } else { @card.front }
}

pub fn Laid.underside(self) -> Statement {
  if @is_flipped { @card.front } else { @card.back }
}

// A stone is a fixed fact, which needs no reason.
pub type Cell = empty | stone(is_true: Bool) | card(Laid)
