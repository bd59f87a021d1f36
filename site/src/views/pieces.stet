// How a card and a stone look.
import ../rules/cards { Player }
import ../rules/squares { Side }
import ../rules/statements { Statement, Verdict }
import ../state/shown
import ../words/statement_words { gist, sentence }

// The symbol on a card's arrows.
table Symbol | path: Str {
  vouch      | "M-3.4 0.2 -1 2.6 3.4 -2.4"
  accuse     | "M-2.6 -2.4 2.6 2.8 M2.6 -2.4 -2.6 2.8"
  equate     | "M-3.2 -1.2 H3.2 M-3.2 2 H3.2"
  contrast   | "M-3.4 -1 H3.4 M-3.4 2 H3.4 M1.6 -3.4 -1.6 4"
}

table symbol_of(statement: Statement) -> Symbol {
  :one(_, :vouches) or :both(_, :vouches) or :either(_, :vouches) => :vouch
  :agree(_)    => :equate
  :disagree(_) => :contrast
  _            => :accuse
}

// A card that isn't on the board has no verdict.
pub view Face(
  statement: Statement,
  owner: Player,
  verdict: Verdict? = none,
  is_small: Bool = false,
) {
  (first, second) = statement.sides()

  <span class="face {owner.name}" class.miniature={is_small} data-verdict={verdict?.word}>
    <span class="sentence">{sentence(statement)}</span>
    <span class="gist">{gist(statement)}</span>
    if verdict is some(shown) { <span class="stamp" key={shown.name}>{shown.word}</span> }
    <svg class="arrows" viewBox="-50 -50 100 100" aria-hidden="true">
      <Arrow side={first} symbol={symbol_of(statement)}/>
      if second != first { <Arrow side={second} symbol={symbol_of(statement)}/> }
    </svg>
  </span>
}

// An arrow sits off center, so that two cards can point at each other.
view Arrow(side: Side, symbol: Symbol) {
  degrees = Int(side) * 90

  <g class="arrow {symbol.name}" transform="rotate({degrees}) translate(-15 -51)">
    <path class="head" d="M-9 6 V-2 L0 -10 9 -2 V6 Z"/>
    <path class="symbol" d={symbol.path} transform="rotate({-degrees})"/>
  </g>
}

pub view Stone(is_true: Bool) {
  <span class="stone" data-verdict={if is_true { "true" } else { "false" }}>
    <svg viewBox="0 0 100 100" aria-hidden="true">
      <path class="flank" d="M24 1 74 0 99 24 100 74 77 100 25 99 0 76 1 26 Z"/>
      <path class="sunlit" d="M24 1 74 0 99 24 50 50 0 76 1 26 Z"/>
      <path class="top" d="M28 9 70 8 90 28 91 68 72 88 29 88 9 70 10 29 Z"/>
    </svg>
    <small>"fact"</small>
    <b>
      if is_true { "true" } else { "false" }
    </b>
  </span>
}
