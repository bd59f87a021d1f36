# Reviews

## 2027-01-08, at 7048f47

One small bug, in scrolling on a phone. No verdict, score, hint or link was wrong.

### Bugs

**1. On a short phone, choosing a mark can cut off the advice's last line, though there's room for it.**

- **Input:** at 375 by 667, open the ticket's lost game and review it. Choose the mark on move 7, and then the one on move 13. The game's link ends `#duel-000000050002261c243c2a3b19601a3725401d411f0b491b2f202c2d114a833faaa5z`.
- **Right answer:** the whole board and the whole advice are in sight, by README.md's rule 17. They fit: choosing the same mark again puts the board at 15 to 374 pixels from the top, and the advice at 627 to 667.
- **What it did:** the board is at 24 to 383, and the advice at 636 to 676. So the line that gives the square and the worth, "on A4, which is worth −2.", is sliced through by the bottom of the screen until you scroll.
- It's the same when going from mark 7 to 18 or 22, from 13 to 15, and from 9 to 22. It happens at 390 by 664 too, and by 3 pixels at 412 by 732. The ticket's 390 by 800 is fine.

### For the owner to decide

README.md names each of these, so they aren't bugs. Each was seen to lose moves.

1. **A link replaces a finished duel without asking, even your own link to that duel** (rule 20). Review the lost game, which opens at move 19. Press "Copy link", and open the link in the same browser, as you might to check it before sending. Moves 20 to 24 and the review are gone, and neither Undo nor the browser's Back returns them. "Play from here" drops the same five moves, but asks first. A friend's link to another duel likewise takes the whole game. Should a link ask whenever any duel would lose a move?
2. **A killed browser forgets its latest moves, with no notice.** Two cards were laid, and Chromium was killed three seconds later. The duel came back with 2 moves of its 4.
3. **Two tabs that move in the same millisecond keep one move.** Each showed its own card, and then one card vanished. It took a script to do this, so it's unlikely to hurt anyone.

### What was tried

All of it was on the built page, in Chromium, with phones emulated.

- 61 whole duels between friends, on random deals and the extreme seeds, against a separate model that reads the cards' English. Every verdict, score, flip's shouts, hint's worth and review mark agreed, as did the losses in the weak spots and a sample of chains. Every past position, and ten links from each duel, gave the table as it had stood. The slowest hint took 0.2 seconds, and the slowest review 1.1.
- 25 positions, each opened by link against all three opponents. The Gossip and the Skeptic reached the model's lead, and the Inquisitor flipped and laid where Hint had said.
- Damaged links: cut short, in capitals, with text added, and with a good checksum but an illegal move, opener or opponent, or 100,000 moves. Each gave the notice. Good links opened with a query, at /index.html and with a character percent-encoded. A link that's cut back to its `#` opens nothing and gives no notice.
- A link pasted over Rules, New game and another link's question, opened from a solved puzzle, and opened in two tabs at once. The browser's Back and Forward, and a page restored from its cache.
- Storage that's blocked or full, and a save that's cut short. Double clicks on laying, flipping, dealing, copying, reviewing and both questions. Shortcuts while a dialog is open.
- Choosing marks on 14 sizes of screen, from 320 by 568 up.
