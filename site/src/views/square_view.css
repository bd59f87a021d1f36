.square {
  position: relative;
  display: block;
  width: 100%;
  padding: 8%;
  border-radius: 14%;
  background: none;
  outline-offset: -3px;
  transition: opacity .2s;
}

.faded:not(:hover, :focus-visible, :has(.omen)) { opacity: .35 }

.name {
  position: absolute;
  z-index: 1;
  top: 3%;
  left: 3%;
  padding: 1px 3px;
  border-radius: 5px;
  background: var(--felt);
  color: #93a2b9;
  font: 600 clamp(8px, 1.4vmin, 11px)/1.2 var(--font-sans);
}

.vacancy {
  display: grid;
  place-items: center;
  aspect-ratio: 1;
  border-radius: 10%;
  background: #00000026;
  box-shadow: inset 0 0 0 1px #ffffff12;
  color: #75849b;
  font: italic 1.05rem var(--font-heading);
  transition: background-color .2s, box-shadow .2s;
}

/* What's in a square can be redrawn in the middle of a press, so the button itself takes it. */
.square > * { pointer-events: none }

[data-forecast="true"] { background: #62e0a41f; box-shadow: inset 0 0 0 2px var(--true); color: var(--true) }
[data-forecast="false"] { background: #ff7a7812; box-shadow: inset 0 0 0 1px #ff7a7855; color: var(--false) }

.phantom { width: 100%; opacity: .8 }
.laid { position: relative; display: block; animation: land .35s ease-out }

@keyframes land { from { opacity: 0; scale: 1.35; rotate: -6deg } }

.omen {
  position: absolute;
  z-index: 2;
  bottom: -9%;
  left: 50%;
  translate: -50%;
  padding: 2px 8px;
  border: 2px solid var(--night);
  border-radius: 99px;
  background: var(--verdict);
  color: var(--night);
  font: 700 clamp(9px, 1.7vmin, 13px)/1.3 var(--font-sans);
  white-space: nowrap;
}
