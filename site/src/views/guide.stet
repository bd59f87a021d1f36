// How to play: a few words for the first screen, and the whole rules in a dialog.
import widgets/dialog
import widgets/shortcuts
import ../state/keys
import ./pieces { Face, Stone }

pub view Welcome() {
  <section class="note welcome" aria-label="Welcome">
    <h2>"Say who's lying"</h2>
    <p>
      "Each card makes a claim about its neighbors. Have the most true cards when the board is full."
    </p>
    <Chain/>
    <Circle/>
    <p>"Twice in the game you can flip any card, and bring down all that rests on it."</p>
  </section>
}

view Chain() {
  <figure>
    <div aria-hidden="true">
      <Stone is_true={true}/>
      <Face statement={:one(:left, :accuses)} owner={:gold} verdict={some(:lying)}/>
      <Face statement={:one(:left, :accuses)} owner={:blue} verdict={some(:truthful)}/>
    </div>
    <figcaption>
      "Truth spreads from the stones. Gold lies about this one, so Blue is right to call it out."
    </figcaption>
  </figure>
}

view Circle() {
  <figure>
    <div aria-hidden="true">
      <Face statement={:one(:right, :vouches)} owner={:blue} verdict={some(:undecided)}/>
      <Face statement={:one(:left, :vouches)} owner={:blue} verdict={some(:undecided)}/>
    </div>
    <figcaption>
      "Cards that only vouch for each other prove nothing, and score nothing."
    </figcaption>
  </figure>
}

pub view Rules(on.close) {
  <dialog.Dialog class="rules" aria-label="The rules" on.close={on.close()}>
    <h2 tabindex="-1" autofocus>"The rules"</h2>
    <div class="halves">
      <ol>
        <li>
          <b>"Lay a card"</b> " on any empty square, and draw another. You both have the same deck."
        </li>
        <li>
          <b>"Flip first, if you like."</b>
          " You have two flips, and can use one in a turn. Flip anyone's card, and it keeps its owner but says what's on its back. It's then locked."
        </li>
        <li>
          <b>"Verdicts need reasons."</b>
          " A card is true or false only if that follows from the stones. An empty square and the edge of the board are undecided."
        </li>
        <li>
          <b>"One neighbor can be enough."</b>
          " “A card beside me is true” holds as soon as one is, and “Both cards beside me are true” fails as soon as one is false."
        </li>
        <li><b>"The most true cards wins"</b> " when the board is full."</li>
      </ol>
      <div>
        <Chain/>
        <Circle/>
        <p>"The arrow keys move over the board, and 1 to 4 pick up a card."</p>
        <shortcuts.Sheet commands={keys.commands}/>
      </div>
    </div>
    <button class="primary" on.click={on.close()}>"Back to the table"</button>
  </dialog.Dialog>
}
