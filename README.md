# Cards That Call Liar

This is a card game for people who like logic, and it's played in a web page. Each card makes a claim about its neighbors, such as "The card above is false". Truth spreads outward from three stones, which are fixed facts, and whoever has the most true cards when the board is full wins. You can play a duel against one of three opponents or a friend on the same screen, or try nine puzzles. The game is saved in your browser.

## Starting it

The page is written in Stet, whose pages are experimental, and it has only been tried in Chromium. You need `stet` and Node 22.15 or later. Run this in the project's folder, and then open http://127.0.0.1:8080.

    stet run --watch

## Your first turn

Everyone's first duel is the same deal. You play Blue, and the Skeptic plays Gold. The board starts with true stones on D2 and D4, and a false one on B4.

1. Click the first card in your hand, "The card above is true". Each empty square now shows the verdict that the card would get there. It would be true on D3 or D5, false on B5, and undecided anywhere else.
2. Click D3. The stone above it is true, so your card is true, and you lead by 1 to 0.
3. Wait a moment. The Skeptic lays "The card below is true" on D1, which is true too, and it's 1 each.
4. Click your card on D3. The page gives its chain of reasons, which begins "D2 is true, so it's true." It also shows that the back says "The card above is false", so a flip would turn the card false.

The board now looks like this.

         A      B      C      D      E
    1    .      .      .      Gold   .
    2    .      .      .      TRUE   .
    3    .      .      .      Blue   .
    4    .      FALSE  .      TRUE   .
    5    .      .      .      .      .

As the game goes on, the page can help you in these ways.

- **Your weak spots** lists the worst cascades that could be set off against you. A cascade is all the verdicts that one move changes.
- **Peek at backs** shows the other side of every card. **Check again** works out the board afresh in a shuffled order, while you watch.
- You can **look back** by clicking a move in the list, or with the buttons under the board, whose keys are S, B, F and R. **Play from here** tries again from that position.
- **Hint** gives the turn that the Inquisitor, who is the strongest opponent, would play. **Review the game** marks the turns of a finished duel that cost you something.
- **Copy link** gives a link to a duel's position, which a friend can open and play on from.

## The rules

### The brief's three

These come from SPEC.md.

1. Every card is exactly one of true, false or undecided, whatever order the board is checked in. A card is true or false only when verdicts that were reached earlier force it to be. Otherwise it's undecided, as an empty square and the edge of the board are. One neighbor can be enough: "A card beside me is true" holds as soon as one is.
2. A circle of cards can never prove itself.
3. The opponent counts only grounded true cards, and judges a board by its own less yours. The Gossip and the Skeptic look to the end of their turn, and the Inquisitor to the end of yours. The Skeptic and the Inquisitor keep a flip until it gains three points, or until they'd otherwise lose it.

### Playing

4. The board is five by five. Both players have the same deck, shuffled separately, and an open hand of four. They take turns to lay a card on any empty square, so each lays eleven.
5. Each player may flip two cards in a game, at most one in a turn, before laying their card. Anyone's card can be flipped, but only once, and it keeps its owner. After your flip, the line above the board says how that card came out, except while you hold a card or look closer.
6. A true card is a point for its owner. Equal scores are a draw, which doesn't solve a puzzle.
7. When either neighbor alone would force a card's verdict, its chain gives the one that's nearer to solid ground. A stone is at distance 0. A true or false card is one further than its reason, or than the further of the two if it needs both. At equal distances, the left or upper one is given.
8. A cascade plays only when its move is made, by you or the opponent, in this tab or another. Its verdicts land one after another, and each card that turns from true to false shouts "Liar!". After Undo, a reload, a change of mode or opening a link, every verdict shows at once and nobody shouts. Making the move again plays it again. The next move cuts a cascade short, and so does Check again, the end of a peek or looking back. With reduced motion there's no animation, and so no "Liar!".

### Keeping your games

9. While the save can be read, a move is lost only when you ask for that. Looking at a game never loses a move or a solved puzzle, and looking back, hints and reviews never change the game or its save. These are the ways to lose moves.
   - Undo takes back your last move, and the opponent's since. One press of a key makes at most one Undo, however long it's held, in a duel or a puzzle.
   - "Play from here" first asks, and says how many moves will be dropped for good. A solved puzzle stays solved.
   - A new deal ends the duel, which can't be dealt again. So while it has a move and isn't over, the New game dialog warns of that.
   - A link first asks, unless it has all of the saved duel's moves, whether or not that duel is over. The question calls a duel "under way" only while it is. Cancel leaves the page as it would be without the link.
   - In a puzzle, Start over, Try again and the other puzzles' numbers start afresh at once. Clicking the open puzzle's own number changes nothing, even once it's finished.
10. When a saved duel, puzzle or list of solved puzzles is there but can't be read, it starts afresh, and one notice names just the parts that were lost. A part that's missing isn't named, even if the save holds only an unreadable duel, but a save that isn't a JSON object has lost all three. The notice is in either mode and every tab, and covers nothing. It stays, even through a reload, until you close it, lay a card or flip one.

### Looking back

11. In a duel or a puzzle, the moves are numbered, and clicking one shows the table exactly as it stood just after it. Start, Back, Forward and "Return to the game" step through them, and holding B or F runs through them. The last move is the present. Chains, weak spots, Peek at backs and Check again speak of the position that's shown. While you look back, verdicts show at once, nobody shouts, and laying, flipping, Undo and Hint are off.
12. The opponent, or another tab, plays on in the real game without moving your view. A reload, a change of mode, a new game, opening a link, or another tab taking back the shown move returns you to the present. So does its taking back all the later moves, since the shown one is then the last. "Play from here" makes the shown position the present, with the same cards still to be drawn.

### Hints and reviews

13. A turn is a lay, with any flip before it. Its worth is its player's lead after the other's best answering turn, flip included, or at the end if the board is full. The advised turn is what the Inquisitor would play in that seat, even among equals. It never depends on the opponent, on cards still to be drawn or on later moves. A puzzle has no advised turn and no review.
14. On a person's turn in a duel, Hint names the advised turn and its worth, and highlights its card and squares. After a flip it advises just the lay. It goes when the position on the table changes, which includes looking back.
15. Once a duel is over, it can be reviewed. A turn's cost is the advised turn's worth less its own, and never below zero. Each turn of a person's that cost something gets a mark, beside its lay. Choosing the mark shows the position before the turn, and so before its flip. However you come to that position, it highlights the advised turn, and gives both turns and their worths in words.
16. A review ends by opening the costliest turn, or the earliest of equals, unless you're looking back or have gone to the puzzles. It shows its progress, and thinks in a worker, so that it doesn't freeze the page. If the worker can't be loaded, the page does the work itself, one turn at a time. Each then takes about as long as a turn of the Inquisitor's, once the worker has failed (see [Limits](#limits)). Any change to the duel's moves stops a review and clears its marks, and so does a reload.

### Links

17. In a duel, "Copy link" copies a link to the position on the table, past or present, and says so. If the browser refuses, the page shows the link, to be copied by hand. It's the page's address, without any query, and at most 100 more characters. It holds the deal, the opponent and the moves up to that position, and nothing else. A puzzle has no link.
18. Opening a link makes its position the present of the saved duel, and keeps the puzzles as they were. From there it's a duel like any other. The link then leaves the address, so a reload doesn't go back to it. Other tabs follow, and if the link adds just one move to their duel, they show it as a move that's been made.
19. Whatever follows the `#` in the address is taken for a link. One that's cut short, is otherwise damaged or doesn't hold a legal duel opens no game and saves nothing. A notice that covers nothing says so, in that tab alone, until you close it, lay or flip a card, open a good link or reload.

### Seeing the table

20. The page scrolls to show your move or its advice. Where there isn't room for everything, the board comes first, and the buttons for looking back stay in sight with it.
    - When you flip or lay a card, the whole board and the line above it come into sight at once, and your hand too wherever it fits with them. If there isn't room for the board, the part with your move is shown. The page doesn't scroll if all that fits is in sight already, or for the opponent's move or another tab's.
    - Hint, choosing a mark and the end of a review bring the board and the advice into sight. The last two also show "Play from here", wherever it fits with them. On a short phone, the advice's last line can be cut off (see [Limits](#limits)).
21. In high contrast, dark or light, Blue's cards are filled in and Gold's are open, whatever their verdicts and during a peek. A small card of the same kind stands beside each player's score.
22. A screen reader is given each card on the board as it's drawn: its square, owner, words and verdict. During a peek that's its hidden side, named as the back, with no verdict. During Check again it's the verdict that has been reached so far.

## Limits

The first two are bugs that haven't been mended.

- A worker that's slow to fail is waited for again on every turn of a review. If it takes 10 seconds to fail, a review of 11 turns, such as that of the tests' lost game, takes about 111.
- On a short phone, going from one mark to another can cut off the advice's last line. At 375 by 667, going from mark 7 to mark 13 of the lost game leaves it 9 pixels too low.
- The browser has no lock on its storage. So in spite of rule 9, a move can be lost if two tabs save within a few milliseconds, or if the browser is killed within a minute of it.

## What's proved

A proof covers every input, while a test tries only some. The proofs are about the code in rules/. None of them says what the page draws, or what it does when you click or open a link. They rule out wrong answers, but not a crash, except where that's said. The compiler also checks that the code which shows a past position, gives a hint, runs a review or copies a link never reaches the browser's storage.

**Verdicts,** on every board:

- Every card has exactly one of the three verdicts, and it's the same in whatever order the squares are checked. The checking always finishes.
- A stone is what it says. A card is true just when the statement that's face up would hold however its undecided neighbors turned out, and false just when it would fail. The board doesn't wrap round. That a card's English matches its statement is only tested.
- A circle never proves itself. If no card in a group can be decided from the verdicts outside it, they all stay undecided. That includes any cards that speak only of each other.
- Laying a card never overturns a verdict.
- A score is the number of the player's cards that are true, with every verdict grounded and up to date. The higher score wins.
- A cascade lists just the cards whose verdicts change, with the right verdicts. Its order is only tested.
- There's a cascade to play only when the game on the table has gained exactly one move, and it's that move's cascade. That the page plays just this one, and which of its cards shout, are only tested.

**Reasons:**

- The neighbors that are given as a true or false card's reasons are ones that it names, are enough to force its verdict, and are nearer to solid ground, so a chain never goes through its own card. Only a stone has no reasons.
- If a neighbor would do alone, just one is given, and it's the one that rule 7 says.
- An undecided card waits on just those of the neighbors that it names that are undecided. Saying whether they end in a circle, a gap or the edge is only tested.
- A chain begins at the square that was asked about, and has its reasons, their reasons and so on, each once, and nothing else. Their order is only tested.
- A true or false card would have the same verdict whatever lay on the squares outside its chain.

**Turns and flips:**

- A deal has three stones and 22 empty squares. Each player gets the same deck, a hand of four and two flips. The shuffling, what the stones say and where they go are only tested.
- A move is allowed just when the rules above allow it. It changes only its own square, where it lays the chosen card face up or turns over the one that's there. So no move changes a stone, removes a card or changes its owner.
- Nobody flips twice in a turn, or more than twice in a game, and no card is flipped twice. A flip keeps the turn.
- In a duel, the turn passes with each card that's laid, and whoever is to play has four cards to choose from. The game ends just when the board is full.
- A puzzle is marked as solved just when you've finished it ahead, and opening another game doesn't unmark it.

**The opponent:**

- It judges a board by its own true cards less yours. Two boards with the same true cards look the same to it, whatever lies or circles they have.
- It always arrives at a legal move, short of running out of stack or memory. Within the turns that rule 3 says it looks ahead, no other move makes sure of a larger lead, except a flip that it's keeping.
- It flips just when that gains at least three points, or one for the Gossip and in its last turns. Which turns are its last is only tested.
- The move that's worked out for the page is that of the opponent which the game was dealt with, and there's none on a person's turn. That the dialog deals in the one you picked, and that the page then makes this move, are only tested.

**Weak spots:**

- The search lists every flip that would discredit one of a player's true cards, once, and no harmless or locked card. Each names exactly the cards that it would cost, and those that cost the most come first. That the page shows the first three, for the right player, is only tested.
- Once your opponent in a duel is judged unable to flip again, they never do. Your true cards then stay true, unless you flip something yourself. That the page tells you so, as early as it could, is only tested.

**Looking back and advice:**

- Going back to a move gives just the game that stood then, whatever has been played since. That the page draws that game, and when it returns to the present, are only tested.
- There's advice just in a duel that isn't over. It's legal, and its worth is exact.
- The advice is to flip just when that gains at least three points, or one in your last turns. No turn is worth more than the advised one, except by a flip that gains too little.
- The search for advice can't see the cards still to be drawn. That it breaks ties as the Inquisitor does, and without regard to those cards, is only tested.
- A reviewed turn is the one that was played, with its flip, and its worth is exact. It's set beside the advice for the game as it stood before that turn, so later moves don't come into it.
- A turn's cost is as rule 15 says, and one that's played wholly as advised costs nothing. A reviewed turn is marked just when it's worth less than the advised one, and the costliest is the earliest of equals. That each turn of a person's is reviewed, and no other, is only tested.

**Links:**

- Every duel has a link, which adds at most 100 characters to the address, and no puzzle has one. Reading it gives back just that duel, with the same deal, opponent and moves. That the page copies the position that's shown, and draws the duel that it reads, are only tested.
- A link that has lost any number of characters from its end gives no duel. That other damage is noticed, by a checksum, is only tested.
- No link, however damaged, crashes the code that reads it. Placing the deal's three stones is left out of this, and is only tested.
- The check before a link opens holds it back just when the saved duel would lose a move, finished or not. A link that it lets through leaves the puzzles as they were. That the page makes this check, asks you and does as you answer is only tested.

**Scrolling after your move,** given where things are on the screen:

- The distance that's worked out shows the whole board, clear of the buttons under it, whenever any distance would. The same goes for the board with the line above it, and for those with your hand.
- With the board in sight, the distance is zero unless scrolling brings in the line, or the line and the hand together. Measuring the page, scrolling it, and what's shown when the board doesn't fit are only tested.

## What's checked as it runs

- A game's moves are replayed against the rules whenever one is added or taken back, and when a save or a link is read. A saved game that fails starts afresh, but the other game and the solved puzzles are kept, which is only tested. It's this check that keeps a link from opening an illegal game. The proofs about the page's move, solved puzzles and links rely on it.
- A link is opened only if writing its duel out again gives the very same text.

## What's only tested

Besides the things named above, these are tested and not proved.

- A saved game replays, its moves are listed, and Undo takes back the right ones. One deal is written out in full, so that a change which would spoil people's saves is noticed.
- Links that have been sent keep their meaning. Four are written out in full.
- A link reaches a real clipboard, or is shown when the browser refuses, and a damaged one gives its notice.
- Each puzzle can be won, and needs all of its flips.
- All that the page shows and does is only tested. That includes the first turn above, its words and drawings, that it shows the whole of a chain, saving, the notice, the warning before a deal, that looking loses nothing, the keyboard, held keys, and how it fits and scrolls on screens of each size.
- "Play from here" asks its question, and the words, highlights and marks of a hint or a review come and go as the rules say. Worths are also compared with a slow model.
- A review thinks in a worker, and finishes without one. How long it takes was only measured by hand: a review of 22 turns took about 1.5 seconds, and a hint under 0.2.
- High contrast and a screen reader give each card's owner, words and verdict. The tests read pictures of Chromium with forced colors emulated, and the squares' accessible names. No real screen reader has been tried.
- A cascade's shouts and verdicts are seen, in order, and aren't played again. No test checks the other animations.
- One tab doesn't save over what was done in another, even while it's thinking, apart from the limit above.

## The code

These commands check it and build it.

    stet test --scripts    # runs the tests, which need Chromium and Python 3
    stet prove             # proves the claims
    stet release           # writes the site to site/dist

The code is all in site/src, apart from the scripts in test/, which check two real tabs, a cascade's animations, a review's worker, a real clipboard and high contrast. Their tools are in test/browser.py. The other tests are filed by subject, either beside the code that they test or at the top of site/src, and share the steps in helpers.tests.

| Where | What it has |
|-|-|
| rules/ | This is the game, with no vars or views. Begin with truth.stet and theorems.stet. fair_play.stet has what holds over a whole game, advice.stet and review.stet judge turns, link.stet writes and reads links, and framing.stet works out how far to scroll. |
| words/ | These put cards, moves, reasons and advice into English. |
| state/ | saved.stet has the real game, and shown.stet has the position that's on the table. session.stet, looking_back.stet, sharing.stet and pages_turn.stet change those, and then endings.stet decides what ends in selection.stet, coach.stet and cascade.stet. scrolling.stet does all the scrolling, and keys.stet has the shortcuts. None of them imports another in a cycle. |
| views/, app.stet | These draw the page, with a style sheet beside each file of views. |

The page uses Stet's look, icons, dialogs, tabs and shortcuts. It leaves three parts that might have fitted.

- extra/tree_view isn't used for the reasons, since they aren't a tree. Branches join and circles come back, and each card should be listed once.
- extra/undo isn't used, since a game is saved as its list of moves. Undo just shortens that, and so it still works after a reload.
- widgets/toasts isn't used for the page's moves, the notices or "Link copied.", since a toast would cover the hand on a phone.
