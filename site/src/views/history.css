/* The list takes the room that the other notes leave, and scrolls once that's full. */
.moves { grid-template-rows: auto minmax(0, 1fr) }
.moves:has(li:nth-child(4)) { min-height: 9rem }
ol { margin: 0 -8px; padding: 0; overflow-y: auto; list-style: none }
li { display: flex; align-items: start; gap: 4px; margin: 0 }

.move {
  display: grid;
  grid-template-columns: 1.4rem 1fr;
  align-items: baseline;
  gap: 6px;
  flex: 1;
  min-width: 0;
  padding: 3px 6px;
  border-radius: 8px;
  color: var(--muted-foreground);
  text-align: start;
  white-space: normal;
  outline-offset: -2px;
}

.move:hover { background: #ffffff10 }
.move[aria-current] { background: #ffffff1c; color: var(--foreground) }

.cost {
  flex: none;
  margin: 1px 2px 1px 0;
  padding: 2px 8px;
  border-radius: 99px;
  background: color-mix(in srgb, var(--advice) 16%, transparent);
  color: var(--advice);
  font-weight: 600;
  outline-offset: -2px;
}

.cost:hover, .cost[aria-pressed="true"] { background: var(--advice); color: var(--night) }
.ordinal { font-variant-numeric: tabular-nums; text-align: end }
b { color: var(--owner); font-weight: 600 }
em { color: var(--foreground) }

/* The look exempts the shown move from high contrast, where its own colors may not be readable. */
@media (forced-colors: active) {
  .move[aria-current] { background: Highlight; color: HighlightText }
  .move[aria-current] :is(b, em) { color: inherit }
}
