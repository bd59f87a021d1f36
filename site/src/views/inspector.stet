// The chain of reasons for the square that was clicked.
import icons { Icon }
import ../rules/reasons { Link }
import ../rules/squares { Square, square_name }
import ../state/scrolling
import ../state/selection
import ../state/shown
import ../words/reason_words { chain_summary, link_sentence }
import ../words/statement_words { sentence }

pub view Inspector(square: Square) {
  // A key would do this too, but a screen reader wouldn't then announce the new heading.
  task show_from_the_top {
    restart on square

    scrolling.show_the_top_of_the_reasons()
  }

  board = shown.game.board
  word = board.verdict(square).word

  <section id="reasons" class="note inspector" aria-label="Reasons">
    <header>
      <h2 aria-live="polite">
        "Why {square_name(square)} is " <em data-verdict={word}>{word}</em>
      </h2>
      <button class="ghost icon small" aria-label="Close the reasons" on.click={selection.clear()}>
        <Icon name={icons.x}/>
      </button>
    </header>
    <p class="summary">{chain_summary(board, selection.links)}</p>
    <ol>
      for link in selection.links { <Reason link={link}/> }
    </ol>
  </section>
}

view Reason(link: Link) {
  board = shown.game.board

  <li
    data-verdict={board.verdict(link.square).word}
    class.ground={board.cells[link.square] is :stone(_)}
  >
    <b>{square_name(link.square)}</b>
    <div>
      <p class="says">
        match board.cells[link.square] {
          :empty => "An empty square."
          :stone(_) => "A fixed fact."
          :card(laid) => "“{sentence(laid.showing())}.”"
        }
      </p>
      <p class="because">{link_sentence(board, link)}</p>
    </div>
  </li>
}
