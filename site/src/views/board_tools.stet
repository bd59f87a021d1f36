// Two other ways to look at the board.
import icons { Icon }
import ../rules/squares { all_squares, square_name }
import ../state/selection
import ../state/shown

pub view BoardTools() {
  if all_squares.all(square => shown.game.board.card_at(square) is none) { return }

  <section class="note tools" aria-label="Look closer">
    <div>
      <button class="small" aria-pressed={selection.is_peeking} on.click={selection.peek()}>
        <Icon name={icons.eye}/>
        "Peek at backs"
      </button>
      <button class="small" on.click={selection.check_again()}>
        <Icon name={icons.shuffle}/>
        "Check again"
      </button>
    </div>
    if selection.attention is :rechecking(recheck) {
      <p class="order">"In a shuffled order: {recheck.decided().map(square_name).join(", ")}"</p>
    }
  </section>
}
