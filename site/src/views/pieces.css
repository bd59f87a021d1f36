/* A piece is a square that fills its parent, and all that's on it is sized by that square. */
.face, .stone {
  container-type: inline-size;
  position: relative;
  display: flex;
  flex-direction: column;
  align-items: center;
  justify-content: center;
  width: 100%;
  aspect-ratio: 1;
  white-space: normal;
  text-align: center;
}

/* `--wait` holds a card back until a cascade reaches it. */
.face {
  border-radius: 10%;
  background-color: var(--paper);
  color: var(--ink);
  box-shadow: inset 0 0 0 3px var(--owner), 0 3px 8px #0007;
  transition: background-color .35s, color .35s, box-shadow .35s;
  transition-delay: var(--wait, 0s);
}

.face[data-verdict="true"] {
  background-color: var(--owner);
  box-shadow: inset 0 0 0 3px #fff6, 0 0 20px color-mix(in srgb, var(--owner) 40%, transparent);
}

.face[data-verdict="false"] {
  background-color: #1d0f16;
  color: var(--owner);
  box-shadow: inset 0 0 0 2px color-mix(in srgb, var(--owner) 75%, black), 0 3px 8px #0007;
}

.face[data-verdict="undecided"] {
  background-color: color-mix(in srgb, var(--owner) 13%, var(--felt));
  color: color-mix(in srgb, var(--owner) 70%, white);
  box-shadow: none;
  outline: 2px dashed color-mix(in srgb, var(--owner) 70%, transparent);
  outline-offset: -2px;
}

.sentence, .gist {
  padding: 0 9cqw;
  font: 500 14.5cqw/1.1 var(--font-heading);
  text-wrap: balance;
}

.gist { display: none; font-size: 21cqw; line-height: 1 }
.miniature { box-shadow: inset 0 0 0 1px var(--owner) }
.miniature .sentence { display: none }
.miniature .gist { display: block }

.stamp {
  margin-top: 6cqw;
  padding: 2cqw 5cqw;
  border-radius: 3cqw;
  font: 800 10.5cqw/1.1 var(--font-sans);
  letter-spacing: .07em;
  text-transform: uppercase;
  animation: stamp .35s var(--wait, 0s) backwards;
}

[data-verdict="true"] .stamp { background: #0d3b2b; color: var(--true) }
[data-verdict="false"] .stamp { border: 1.6cqw solid; color: var(--false); rotate: -7deg }
[data-verdict="undecided"] .stamp { padding-inline: 0; color: var(--undecided); letter-spacing: 0; text-transform: none }

/* These are the screens on which a card is too small for its whole sentence. */
@media (max-width: 560px), (max-width: 1060px) and (max-height: 860px), (max-height: 600px) {
  .sentence { display: none }
  .gist { display: block }
  .stamp { font-size: 14.5cqw }
}

@media (forced-colors: active) {
  .face, .face[data-verdict] {
    forced-color-adjust: none;
    background-color: var(--owner-fill);
    color: var(--owner-ink);
    box-shadow: inset 0 0 0 1px CanvasText;
  }

  .face[data-verdict="undecided"] { box-shadow: none; outline-color: var(--owner-ink) }
  .face .stamp { background: none; color: inherit }
}

@keyframes stamp { from { opacity: 0; scale: 2.2 } }

svg { position: absolute; inset: 0; width: 100%; height: 100%; overflow: visible; pointer-events: none }

.head { fill: #cdb8ff; stroke: var(--night); stroke-width: 1.6; stroke-linejoin: round }
.vouch .head { fill: var(--true) }
.accuse .head { fill: var(--false) }
.symbol { fill: none; stroke: var(--night); stroke-width: 1.7; stroke-linecap: round; stroke-linejoin: round }

.stone { --rock: #3f7562; color: #d5ffe9; text-shadow: 0 -1px 0 #0009 }
.stone[data-verdict="false"] { --rock: #83454e; color: #ffdedb }
.stone svg { filter: drop-shadow(0 4px 6px #0008) }
.flank { fill: color-mix(in srgb, var(--rock) 58%, black) }
.sunlit { fill: color-mix(in srgb, var(--rock) 76%, white) }
.top { fill: var(--rock) }
.stone small, .stone b { position: relative; color: inherit; text-transform: uppercase }
.stone small { font: 600 max(8px, 10cqw)/1.3 var(--font-sans); letter-spacing: .2em }
.stone b { font: 700 21cqw/1.1 var(--font-heading); letter-spacing: .04em }
