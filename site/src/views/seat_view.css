.seat {
  padding: 12px 16px 14px;
  border: 1px solid #ffffff14;
  border-radius: 16px;
  background: var(--panel);
  transition: border-color .3s, box-shadow .3s;
}

.seat.gold { grid-area: gold; align-self: start }
.seat.blue { grid-area: blue; align-self: start }
.active { border-color: var(--owner); box-shadow: 0 0 24px -8px var(--owner) }

header { display: grid; grid-template-columns: 1fr auto; align-items: center; gap: 4px 8px }
h2 { margin: 0; color: var(--owner); font: 600 1.25rem/1.2 var(--font-heading) }
p { margin: 0 }
.tally { color: var(--muted-foreground); font-size: .75rem }
.points { display: flex; align-items: baseline; gap: 4px }
.score { color: var(--owner); font: 700 2.3rem/1 var(--font-sans); animation: swell .5s }

/* In high contrast the score has no color, so a small card beside it shows which are this player's. */
.swatch { display: none; width: 18px; height: 18px; border: 1px solid CanvasText; border-radius: 3px; background: var(--owner-fill); forced-color-adjust: none }

@media (forced-colors: active) {
  .swatch { display: block }
  .slot[aria-pressed="true"] .back { color: CanvasText }
}

.flips { display: flex; align-items: center; gap: 5px; min-height: 18px; color: var(--muted-foreground); font-size: .75rem }
.token { display: grid; place-items: center; width: 18px; height: 18px; border-radius: 50%; background: var(--owner); color: var(--ink); font-size: 10px }

@keyframes swell { from { scale: 1.7 } }

.hand { display: grid; grid-template-columns: repeat(4, minmax(0, 1fr)); gap: 7px; margin: 12px -4px 0 }
.own { grid-template-columns: repeat(2, minmax(0, 1fr)); gap: 14px 18px; margin: 16px 0 0 }
.slot { display: block; align-self: start; padding: 0; border-radius: 10px; background: none; transition: translate .15s, filter .15s }
.slot:disabled { --paper: #202838; --ink: var(--owner); opacity: .85; cursor: default }
.slot:enabled:hover { translate: 0 -3px }
.slot:enabled[aria-pressed="true"] { translate: 0 -6px }
.slot[aria-pressed="true"] .drawn { rotate: -3deg; box-shadow: 0 0 0 3px white, 0 0 22px 4px var(--owner) }
.drawn { display: block; border-radius: 10%; transition: rotate .15s, box-shadow .15s; animation: draw .4s ease-out }
.advised .drawn { outline: 3px solid var(--advice); outline-offset: 3px }
.back { display: block; margin: 12px -8px 0; color: var(--muted-foreground); font-size: .7rem; line-height: 1.1; text-align: center }

@keyframes draw { from { opacity: 0; translate: 0 16px } }

/* On a narrow screen a seat comes apart, with its score above the board and its hand below. */
@media (max-width: 1060px) {
  .seat { display: contents }
  header { gap: 2px; padding: 6px 10px; border: 1px solid #ffffff14; border-radius: 12px; background: var(--panel) }
  .active header { border-color: var(--owner) }
  .gold header { grid-area: gold }
  .blue header { grid-area: blue }
  h2 { font-size: 1.05rem }
  .tally, .flips { font-size: .68rem }
  .score { font-size: 1.8rem }
  .points small { display: none }
  .hand { grid-area: other; gap: 14px; margin: 10px 15% }

  /* The browser would hold a hand still as reasons open above it, and so push the board out of sight. */
  .hand:not(:focus-within) { overflow-anchor: none }

  .own { grid-area: hand; grid-template-columns: repeat(4, minmax(0, 1fr)); gap: 16px; margin: 12px 10px 6px }
  .back { margin-inline: -6px; font-size: .62rem }
}
