// One square of the board, with whatever is on it.
import icons { Icon }
import ../rules/board { Board }
import ../rules/cards { Laid }
import ../rules/squares { Square, square_name }
import ../rules/statements { Statement, Verdict }
import ../state/cascade
import ../state/coach
import ../state/selection
import ../state/session
import ../state/shown
import ../words/game_words { player_name, possessive }
import ../words/statement_words { sentence }
import ./pieces { Face, Stone }

pub view SquareView(square: Square, is_cursor: Bool, on.reach) {
  board = shown.game.board

  <button
    class="plain square"
    class.faded={
      selection.inspected is not none
        and selection.chain.all(inference => inference.square != square)
    }
    id="square-{square}"
    tabindex={if is_cursor { 0 } else { -1 }}
    aria-label="{square_name(square)}: {describe(board, square)}"
    on.click={session.press(square)}
    on.pointerenter={selection.consider(selection.lay_on(square))}
    on.pointerleave={selection.consider(none)}
    on.focus={
      on.reach()
      selection.consider(selection.lay_on(square))
    }
    on.blur={selection.consider(none)}
  >
    <span class="name" class.latest={shown.record.moves.last()?.square() == square}>
      {square_name(square)}
    </span>
    match board.cells[square] {
      :empty => <Vacancy square={square}/>
      :stone(is_true) => <Stone is_true={is_true}/>
      :card(laid) => <LaidCard square={square} laid={laid}/>
    }
    if coach.advised is some(turn) and (turn.flip == square or turn.square == square) {
      <span class="advised">
        <b>
          if turn.flip == square { "flip" } else { "lay" }
        </b>
      </span>
    }
  </button>
}

// While a card is held, each empty square shows the verdict that it would get there.
view Vacancy(square: Square) {
  game = shown.game
  move = selection.lay_on(square)
  verdict = selection.forecast(square)

  <span class="vacancy" data-forecast={verdict?.word}>
    if move is some(:lay(slot, _)) and selection.preview == move {
      <span class="phantom">
        <Face
          statement={game.seat(game.player).hand[slot].front}
          owner={game.player}
          verdict={verdict}
        />
      </span>
    } else if verdict is some(forecast) {
      if forecast == :undecided { "?" } else { {forecast.word} }
    }
  </span>
}

view LaidCard(square: Square, laid: Laid) {
  changes = cascade.changes
  place = changes.find_where(change => change.square == square)
  is_exposed = place is some(at) and changes[at].from == :truthful and changes[at].to == :lying
  is_rechecking = selection.attention is :rechecking(_)
  wait = if is_rechecking { 0s } else { cascade.step * (place else 0) }
  (statement, verdict) = face_of(square, laid)

  <span
    class="laid"
    class.flipped={laid.is_flipped}
    class.at-rest={place is none and not is_rechecking}
    style.--wait="{wait.ms()}ms"
  >
    // Without the key, a peek could fade in from the front's colors, or wait for a cascade.
    <Face statement={statement} owner={laid.owner} verdict={verdict} key={selection.is_peeking}/>
    if laid.is_flipped { <span class="lock"><Icon name={icons.lock}/></span> }
    if is_exposed { <span class="shout">"Liar!"</span> }
    if selection.foreseen.first_where(change => change.square == square) is some(change) {
      <span class="omen" data-verdict={change.to.word}>"→ {change.to.word}"</span>
    }
  </span>
}

// What a card shows now, both in its drawing and to a screen reader. Only a back has no verdict.
fn face_of(square: Square, laid: Laid) -> (Statement, Verdict?) {
  match selection.attention {
    :peeking => (laid.underside(), none)
    :rechecking(recheck) => (laid.showing(), recheck.verdict(square))
    else => (laid.showing(), shown.game.board.verdict(square))
  }
}

fn describe(board: Board, square: Square) -> Text {
  match board.cells[square] {
    :empty if selection.forecast(square) is some(verdict) =>
      "empty, and your card would be {verdict.word} here"
    :empty => "empty"
    :stone(_) => "a fixed fact, {board.verdict(square).word}"
    :card(laid) => {
      (statement, verdict) = face_of(square, laid)
      words = "“{sentence(statement)}”"
      if verdict is some(known) {
        "{player_name(shown.setup, laid.owner)} said {words}, which is {known.word}"
      } else {
        "{possessive(shown.setup, laid.owner)} card, with {words} on its back"
      }
    }
  }
}
