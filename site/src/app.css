.page {
  --board: clamp(400px, min(100dvh - 164px, 100vw - 650px), 820px);
  --seat: clamp(228px, var(--board) * .41, 320px);
  width: fit-content;
  max-width: 100%;
  margin: 0 auto;
  padding: 0 16px 8px;
  background: none;
}

.tabletop {
  display: grid;
  grid-template: "gold middle notes" auto "blue middle notes" 1fr / minmax(0, var(--seat)) var(--board) 310px;
  gap: 10px 18px;
}

.middle { grid-area: middle }
.notes { grid-area: notes; display: flex; flex-direction: column; gap: 10px; max-height: calc(var(--board) + 84px); overflow-y: auto }

/* In the past the list comes first. Weak spots change with each step, and would move it about. */
@media (min-width: 1061px) {
  .past > :global(.weak-spots) { order: 1 }
  .past > :global(.moves:has(li:nth-child(7))) { min-height: 15rem }
}

/* On a narrow screen the reasons come straight after the board, while they're showing.
   `wide_screen` in state/scrolling.stet has to agree with this width. */
@media (max-width: 1060px) {
  .page { width: auto; max-width: clamp(420px, 100dvh - 366px, 680px); padding-inline: 8px }

  .tabletop {
    grid-template: "blue gold" "middle middle" "hand hand" "notes notes" "other other" / minmax(0, 1fr) minmax(0, 1fr);
    gap: 6px 8px;
  }

  .tabletop:has(:global(.inspector)) { grid-template-areas: "blue gold" "middle middle" "notes notes" "hand hand" "other other" }
  .notes { max-height: none }

  /* During play the other hand is below the list, so there's no room to spare. */
  .tabletop:has(:global(.hand:not(.own))) .notes:not(.past) :global(.history) { max-height: 13rem }

  /* When the board is scrolled into sight, the scores above it come too. */
  .middle { scroll-margin-top: 80px }
}
