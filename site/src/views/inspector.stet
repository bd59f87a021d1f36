// The chain of reasons for the square that was clicked.
import icons { Icon }
import ../rules/reasons { Inference }
import ../rules/squares { Square, square_name }
import ../state/scrolling
import ../state/selection
import ../state/shown
import ../words/reason_words { chain_summary, inference_sentence }
import ../words/statement_words { sentence }

pub view Inspector(square: Square) {
  // A key would do this too, but a screen reader wouldn't then announce the new heading.
  task show_from_the_top {
    restart on square

    scrolling.show_the_top_of_the_reasons()
  }

  board = shown.game.board
  word = board.verdict(square).word

  <section id="reasons" class="note inspector" aria-label="Reasons">
    <header>
      <h2 aria-live="polite">
        "Why {square_name(square)} is " <em data-verdict={word}>{word}</em>
      </h2>
      <button class="ghost icon small" aria-label="Close the reasons" on.click={selection.clear()}>
        <Icon name={icons.x}/>
      </button>
    </header>
    <p class="summary">{chain_summary(board, selection.chain)}</p>
    <ol>
      for inference in selection.chain { <Reason inference={inference}/> }
    </ol>
  </section>
}

view Reason(inference: Inference) {
  board = shown.game.board

  <li
    data-verdict={board.verdict(inference.square).word}
    class.ground={board.cells[inference.square] is :stone(_)}
  >
    <b>{square_name(inference.square)}</b>
    <div>
      <p class="says">
        match board.cells[inference.square] {
          :empty => "An empty square."
          :stone(_) => "A fixed fact."
          :card(laid) => "“{sentence(laid.showing())}.”"
        }
      </p>
      <p class="because">{inference_sentence(board, inference)}</p>
    </div>
  </li>
}
