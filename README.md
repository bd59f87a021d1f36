# Cards That Call Liar

A card game of logic, in a web page. Each card makes a claim about its neighbors, such as "The card above is false". Truth spreads outward from three stones, which are fixed facts, and whoever has the most true cards when the board is full wins.

- **Lay a card** by picking it from your hand and then clicking a square. Each empty square shows the verdict that it would get there.
- **Click any card** on the board for its chain of reasons, what's on its back, and what flipping it would do.
- **Play** one of three opponents, a friend on the same screen, or nine puzzles. The game is saved in your browser.
- **Your weak spots** lists the worst cascades that could be set off against you. **Check again** works out the board afresh in a shuffled order, while you watch.

It's written in Stet, whose pages are experimental, and it has only been tried in Chromium. Running it takes Node 22.15 or later.

    stet run --watch    # serves it at http://127.0.0.1:8080
    stet test           # runs the tests
    stet prove          # proves the claims
    stet release        # writes the site to site/dist

## The rules

1. The board is five by five. Both players have the same deck, shuffled separately, and an open hand of four. They take turns to lay a card on any empty square, so each lays eleven.
2. A card is true or false only when verdicts that were reached earlier force it to be. Otherwise it's undecided, as an empty square and the edge of the board are. One neighbor can be enough: "A card beside me is true" holds as soon as one is.
3. Each player may flip two cards in a game, at most one in a turn, before laying their card. Anyone's card can be flipped, but only once, and it keeps its owner.
4. A true card is a point for its owner. Equal scores are a draw, which doesn't solve a puzzle.
5. The opponent judges a board only by its own true cards, less yours. The Gossip and the Skeptic look to the end of their turn, and the Inquisitor to the end of yours. The Skeptic and the Inquisitor keep a flip until it gains three points, or until they'd otherwise lose it.

## What's proved

These hold for every board.

- Every card has exactly one of the three verdicts, and it's the same in whatever order the squares are checked. The checking always finishes.
- A circle never proves itself. If no card in a group can be decided from the verdicts outside it, they all stay undecided. That includes any cards that speak only of each other.
- Laying a card never overturns a verdict.
- The neighbors that are given as a true or false card's reasons are enough to force its verdict, and were decided before it. Only a stone has no reasons. Joining them into a chain, and explaining an undecided card, are only tested.
- A score is the number of the player's cards that are true, with every verdict grounded and up to date.
- Each flip uses up one of its player's two, and none is given back by a move. No move changes a stone, removes a card or changes its owner.
- The opponent's move is legal. Within the turns that it looks ahead, no other move makes sure of a larger lead in true cards, except a flip that gains too little to be spent yet. How much is too little, and that it always arrives at a move, are only tested.
- The search for weak spots misses no flip that would discredit one of your true cards. Their order, and the cards listed for each, are only tested.

## What's only tested

- The proofs take for granted what each statement means, and which squares are neighbors. Tests compare those with a slow model that tries every case in everyday logic.
- The deal, the order of turns, the limits of one flip to a turn and to a card, and the order in which a cascade is shown.
- That each puzzle can be won, and needs all of its flips.
- All that the page shows and does: its words and drawings, Undo, saving, two tabs at once, the keyboard and a phone's screen. No test checks the animations.

## The code

It's all in site/src.

| Where | What it has |
|-|-|
| rules/ | The game, with no vars or views. Begin with truth.stet and theorems.stet |
| words/ | Cards, moves and reasons, in English |
| state/ | The saved game, what the person is holding, and the shortcuts |
| views/, app.stet | The page, with a style sheet beside each file of views |

The page uses Stet's look, icons, dialogs, tabs and shortcuts. It leaves three parts that might have fitted.

- extra/tree_view isn't used for the reasons, since they aren't a tree. Branches join and circles come back, and each card should be listed once.
- extra/undo isn't used, since a game is saved as its list of moves. Undo just shortens that, and so it still works after a reload.
- widgets/toasts isn't used for the page's moves, since a toast would cover the hand on a phone.
