.page {
  --board: clamp(400px, min(100dvh - 128px, 100vw - 650px), 820px);
  --seat: clamp(228px, var(--board) * .41, 320px);
  width: fit-content;
  margin: 0 auto;
  padding: 0 16px 8px;
  background: none;
}

.tabletop {
  display: grid;
  grid-template: "gold middle notes" auto "blue middle notes" 1fr / var(--seat) var(--board) 310px;
  gap: 10px 18px;
}

.middle { grid-area: middle }
.notes { grid-area: notes; display: flex; flex-direction: column; gap: 10px; max-height: calc(var(--board) + 48px); overflow-y: auto }

@media (max-width: 1020px) {
  .page { width: auto; max-width: 620px; padding-inline: 8px }
  .tabletop { grid-template: "middle" "blue" "notes" "gold" / minmax(0, 1fr) }
  .notes { max-height: none }
}
