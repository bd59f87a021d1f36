# Reviews

## 2027-01-08, at f952957

A second review of the same code, which looked where the one below didn't. It found three bugs: one on a bad network, and two for people who use a screen reader or high contrast. No verdict, score or chain was wrong.

"Move 19" is the link that ends `#duel-000000050002261c243c2a3b19601a3725401d411f0b491b2f57624b35z`. The lost game's link is in the review below.

### Bugs

**1. When the worker is slow to fail to load, a review takes minutes where two seconds would do.**

- **Input:** serve the built page so that a request for `assets/worker-jobs-*.js` waits ten seconds and then gets a 504, as it might on a bad connection. Open the lost game, and press "Review the game".
- **Right answer:** about 12 seconds, which is one failure and then the work. README.md's rule 17 says that if the worker can't be loaded, the page does the work itself, and each turn "takes about as long as a turn of the Inquisitor's". With an immediate 404, the whole review does take 2 seconds.
- **What it did:** it asked for the worker 11 times, and every turn took 10 seconds, or 112 in all. The same moves between two friends took 22 requests and 223 seconds. Where the server hung up after 40 seconds with no answer, it still said "Reviewing turn 1 of 11…" after 50.

**2. In high contrast, the board doesn't show whose any card is.**

- **Input:** turn on forced colors, which is what Windows' contrast themes do, and open move 19.
- **Right answer:** your true card on D3 can be told from the Skeptic's on E3. The score depends on who owns each card, and so does the choice of a flip.
- **What it did:** both have the same text color, background and border, as do any two cards with the same verdict. Nothing on a card names its owner, and nor does its chain of reasons. You have to work it out from the list of moves, which leaves out the cards that a puzzle starts with.

**3. "Peek at backs" gives a screen reader the fronts, and calls them the backs.**

- **Input:** open move 19, press "Peek at backs", and read E3 in the browser's accessibility tree.
- **Right answer:** "The card on my right is true", which is E3's back, and is what's drawn.
- **What it did:** the status line says "These are the backs of the cards.", but the square's name is still "E3: The Skeptic said “The card on my left is true”, which is true". B3 is the same.

### For the owner to decide

No rule forbids these. The three in the review below still stand.

1. **Holding Ctrl+Z erases a whole duel for good.** Open the lost game, and hold the keys. Ten repeats later, which took 0.4 seconds, all 24 moves are gone from the save, and there's no redo. "Play from here" asks before it drops even one. Should Undo ignore a held key?
2. **On a phone, a puzzle with a flip can end with its result out of sight.** At 390 by 800, open puzzle 5, tap B3, scroll just far enough to reach "Flip B3", press it, and lay the card on A2. "You win, 2 to 1.", "Next puzzle" and both scores are above the top of the screen, and the only sign of the win is that the 5 turns green. A cascade can be missed in the same way: at 375 by 667, flip A3 at move 19, and its one "Liar!" is off the screen. Should a flip bring the board and the line above it back into sight?

### What was tried

All of it was on the built page, in Chromium, with phones, high contrast and keyboard layouts emulated.

- Every line of play in all nine puzzles, in a separate model. Their stories and hints hold, and puzzle 7 does have just one winning board. Each was then lost, drawn where it can be, and won, by mouse and by touch. Only the wins were marked as solved.
- About 4,200 random clicks, taps, keys and reloads, in two tabs and both modes. After each, the model checked the verdicts, the scores, the empty squares' forecasts, the facts in an open chain and a flip's preview. Looking never lost a move or a solved puzzle, and nothing threw an error.
- Laying, Undo, a review and "Play from here" by keyboard alone, and where the focus goes. Caps Lock, the number pad, and French and Russian layouts. In the Russian one Ctrl+Z works, but the B key doesn't.
- A worker that's missing, cut short or answered with HTML. Each review finished in 2 seconds, with the ticket's marks.
- Eight saves with one part missing, damaged or odd, each through a reload, and a tab that was frozen while another played.
- A double click on a chain's close button, which has puzzle 9's button under it. It loses nothing.
- Reduced motion, a light system theme, large text, a phone on its side, and every card's chain at every mark of the lost game in short laptop windows. At 1280 by 551, or with large text, a mark's advice can squeeze the chain to little more than its heading, though it still scrolls.

## 2027-01-08, at 7048f47

One small bug, in scrolling on a phone. No verdict, score, hint or link was wrong.

### Bugs

**1. On a short phone, choosing a mark can cut off the advice's last line, though there's room for it.**

- **Input:** at 375 by 667, open the ticket's lost game and review it. Choose the mark on move 7, and then the one on move 13. The game's link ends `#duel-000000050002261c243c2a3b19601a3725401d411f0b491b2f202c2d114a833faaa5z`.
- **Right answer:** the whole board and the whole advice are in sight, by README.md's rule 17. They fit: choosing the same mark again puts the board at 15 to 374 pixels from the top, and the advice at 627 to 667.
- **What it did:** the board is at 24 to 383, and the advice at 636 to 676. So the line that gives the square and the worth, "on A4, which is worth −2.", is sliced through by the bottom of the screen until you scroll.
- It's the same when going from mark 7 to 18 or 22, from 13 to 15, and from 9 to 22. It happens at 390 by 664 too, and by 3 pixels at 412 by 732. The ticket's 390 by 800 is fine.

### For the owner to decide

README.md names each of these, so they aren't bugs. Each was seen to lose moves.

1. **A link replaces a finished duel without asking, even your own link to that duel** (rule 20). Review the lost game, which opens at move 19. Press "Copy link", and open the link in the same browser, as you might to check it before sending. Moves 20 to 24 and the review are gone, and neither Undo nor the browser's Back returns them. "Play from here" drops the same five moves, but asks first. A friend's link to another duel likewise takes the whole game. Should a link ask whenever any duel would lose a move?
2. **A killed browser forgets its latest moves, with no notice.** Two cards were laid, and Chromium was killed three seconds later. The duel came back with 2 moves of its 4.
3. **Two tabs that move in the same millisecond keep one move.** Each showed its own card, and then one card vanished. It took a script to do this, so it's unlikely to hurt anyone.

### What was tried

All of it was on the built page, in Chromium, with phones emulated.

- 61 whole duels between friends, on random deals and the extreme seeds, against a separate model that reads the cards' English. Every verdict, score, flip's shouts, hint's worth and review mark agreed, as did the losses in the weak spots and a sample of chains. Every past position, and ten links from each duel, gave the table as it had stood. The slowest hint took 0.2 seconds, and the slowest review 1.1.
- 25 positions, each opened by link against all three opponents. The Gossip and the Skeptic reached the model's lead, and the Inquisitor flipped and laid where Hint had said.
- Damaged links: cut short, in capitals, with text added, and with a good checksum but an illegal move, opener or opponent, or 100,000 moves. Each gave the notice. Good links opened with a query, at /index.html and with a character percent-encoded. A link that's cut back to its `#` opens nothing and gives no notice.
- A link pasted over Rules, New game and another link's question, opened from a solved puzzle, and opened in two tabs at once. The browser's Back and Forward, and a page restored from its cache.
- Storage that's blocked or full, and a save that's cut short. Double clicks on laying, flipping, dealing, copying, reviewing and both questions. Shortcuts while a dialog is open.
- Choosing marks on 14 sizes of screen, from 320 by 568 up.
