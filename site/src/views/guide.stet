// How to play: a few words for the first screen, and the whole rules in a dialog.
import widgets/dialog
import widgets/shortcuts
import ../state/keys
import ./pieces { Face, Stone }

pub view Welcome() {
  <section class="note welcome" aria-label="Welcome">
    <h2>"Say who's lying"</h2>
    <p>
      "Each card makes a claim about its neighbors. Have the most true cards when the board is full."
    </p>
    <Chain/>
    <Circle/>
    <p>"Twice in the game you can flip any card, and bring down all that rests on it."</p>
  </section>
}

view Chain() {
  <figure>
    <div aria-hidden="true">
      <Stone is_true={true}/>
      <Face statement={:one(:left, :accuses)} owner={:gold} verdict={some(:lying)}/>
      <Face statement={:one(:left, :accuses)} owner={:blue} verdict={some(:truthful)}/>
    </div>
    <figcaption>
      "Truth spreads from the stones. Gold lies about this one, so Blue is right to call it out."
    </figcaption>
  </figure>
}

view Circle() {
  <figure>
    <div aria-hidden="true">
      <Face statement={:one(:right, :vouches)} owner={:blue} verdict={some(:undecided)}/>
      <Face statement={:one(:left, :vouches)} owner={:blue} verdict={some(:undecided)}/>
    </div>
    <figcaption>
      "Cards that only vouch for each other prove nothing, and score nothing."
    </figcaption>
  </figure>
}

pub view Rules(on.close) {
  <dialog.Dialog class="rules" aria-label="The rules" on.close={on.close()}>
    <h2 tabindex="-1" autofocus>"The rules"</h2>
    <div class="halves">
      <ol>
        <li>
          <b>"Lay a card"</b> " on any empty square, and draw another. You both have the same deck."
        </li>
        <li>
          <b>"Flip first, if you like."</b>
          " You have two flips, and can use one in a turn. Flip anyone's card, and it keeps its owner but says what's on its back. It's then locked."
        </li>
        <li>
          <b>"Verdicts need reasons."</b>
          " A card is true or false only if that follows from the stones. An empty square and the edge of the board are undecided."
        </li>
        <li>
          <b>"One neighbor can be enough."</b>
          " “A card beside me is true” holds as soon as one is, and “Both cards beside me are true” fails as soon as one is false."
        </li>
        <li><b>"The most true cards wins"</b> " when the board is full."</li>
      </ol>
      <div>
        <Chain/>
        <Circle/>
        <p>"The arrow keys move over the board, and 1 to 4 pick up a card."</p>
        <shortcuts.Sheet commands={keys.commands}/>
      </div>
    </div>
    <Learning/>
    <Sending/>
    <button class="primary" on.click={on.close()}>"Back to the table"</button>
  </dialog.Dialog>
}

view Learning() {
  <h3>"Learning from a game"</h3>
  <ul class="halves">
    <li>
      <b>"Look back"</b>
      " by clicking a move in the list, or with Start, Back and Forward. You see the table as it stood then, and can't lay, flip, undo or get a hint until you return to the game. Your opponent plays on meanwhile."
    </li>
    <li>
      <b>"Play from here"</b>
      " makes the position that you're seeing the present, with the same cards still to be drawn. The later moves are dropped for good, but a solved puzzle stays solved."
    </li>
    <li>
      <b>"A turn's worth"</b>
      " is its player's lead in true cards after the other's best answer, flip included, or at the end if the board is full. A turn is a lay, with any flip before it."
    </li>
    <li>
      <b>"Hint"</b>
      " advises the turn that the Inquisitor would play in your seat in a duel. So it keeps a flip until that gains three, or until its last turns. It can't see the cards still to be drawn."
    </li>
    <li>
      <b>"Review the game"</b>
      " once a duel is over. A turn's cost is the advised turn's worth less its own, and never below zero. Each of yours that cost something gets a mark, which you can choose to see what was better. It looks only one answer ahead."
    </li>
  </ul>
}

view Sending() {
  <h3>"Sending a position"</h3>
  <div class="halves links">
    <p>
      <b>"Copy link"</b>
      " copies a link to the position on the table in a duel, even one that you're looking back at. It holds the moves up to there, and no later ones, review marks or puzzles."
    </p>
    <p>
      <b>"Opening a link"</b>
      " makes that position the present of your duel, with the same opponent and the same cards still to be drawn. If your own duel would lose a move, even once it's over, you're asked first. A link that's cut short opens nothing."
    </p>
  </div>
}
