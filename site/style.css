@import "stet/look";

@palette { color: #8ec9ff; gray: cool; buttons: ink }

:root {
  --font-heading: "Iowan Old Style", "Palatino Linotype", Palatino, Georgia, "Liberation Serif", serif;
  --night: #0b111b;
  --felt: #152031;
  --panel: #121b29;
  --paper: #f6efdf;
  --ink: #161a24;
  --true: #62e0a4;
  --false: #ff7a78;
  --undecided: #b9c2d3;
  --advice: #f9a8f0;
}

body { min-height: 100dvh; background: var(--night) radial-gradient(ellipse at 50% 0, #17233a, var(--night) 70%) no-repeat }

/* Whatever belongs to a player takes its color from `--owner`. */
.blue { --owner: #8ec9ff }
.gold { --owner: #f7c566 }

/* High contrast has just two colors to spare, so Blue's cards are filled in and Gold's are open. */
@media (forced-colors: active) {
  .blue { --owner-fill: CanvasText; --owner-ink: Canvas }
  .gold { --owner-fill: Canvas; --owner-ink: CanvasText }
}

[data-verdict="true"] { --verdict: var(--true) }
[data-verdict="false"] { --verdict: var(--false) }
[data-verdict="undecided"] { --verdict: var(--undecided) }

dialog { border: 1px solid #ffffff20; border-radius: 18px; background: var(--panel) }
dialog h2 { font: 600 1.6rem/1.2 var(--font-heading) }

/* A note is one of the panels beside the board. */
.note {
  display: grid;
  gap: 8px;
  padding: 14px 16px;
  border: 1px solid #ffffff14;
  border-radius: 16px;
  background: var(--panel);
  font-size: .875rem;
  line-height: 1.4;
}

.note h2 { margin: 0; font: 600 1.2rem/1.2 var(--font-heading) }
.note p { margin: 0; color: var(--undecided) }

@media (prefers-reduced-motion: reduce) {
  *, ::before, ::after { animation: none !important; transition: none !important }
}
