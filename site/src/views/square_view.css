.square {
  position: relative;
  display: block;
  width: 100%;
  padding: 8%;
  border-radius: 14%;
  background: none;
  outline-offset: -3px;
  transition: opacity .2s;
}

.faded:not(:hover, :focus-visible, :has(.omen, .advised)) { opacity: .35 }

.name {
  position: absolute;
  z-index: 1;
  top: 3%;
  left: 3%;
  padding: 1px 3px;
  border-radius: 5px;
  background: var(--felt);
  color: #93a2b9;
  font: 600 clamp(8px, 1.4vmin, 11px)/1.2 var(--font-sans);
}

.vacancy {
  display: grid;
  place-items: center;
  aspect-ratio: 1;
  border-radius: 10%;
  background: #00000026;
  box-shadow: inset 0 0 0 1px #ffffff12;
  color: #75849b;
  font: italic 1.05rem var(--font-heading);
  transition: background-color .2s, box-shadow .2s;
}

/* What's in a square can be redrawn in the middle of a press, so the button itself takes it. */
.square > * { pointer-events: none }

[data-forecast="true"] { background: #62e0a41f; box-shadow: inset 0 0 0 2px var(--true); color: var(--true) }
[data-forecast="false"] { background: #ff7a7812; box-shadow: inset 0 0 0 1px #ff7a7855; color: var(--false) }

.phantom { width: 100%; opacity: .8 }
.laid { position: relative; display: block; animation: land .35s ease-out }

@keyframes land { from { opacity: 0; scale: 1.35; rotate: -6deg } }

/* A change of color that's waiting its turn would otherwise outlast a cascade that's cut short. */
.at-rest > :global(.face) { transition: none }

.omen {
  position: absolute;
  z-index: 2;
  bottom: -9%;
  left: 50%;
  translate: -50%;
  padding: 2px 8px;
  border: 2px solid var(--night);
  border-radius: 99px;
  background: var(--verdict);
  color: var(--night);
  font: 700 clamp(9px, 1.7vmin, 13px)/1.3 var(--font-sans);
  white-space: nowrap;
}

.advised { position: absolute; inset: 2%; border: 3px solid var(--advice); border-radius: 14% }

.advised b {
  position: absolute;
  z-index: 2;
  top: -8px;
  right: 4%;
  padding: 0 6px;
  border-radius: 99px;
  background: var(--advice);
  color: var(--night);
  font: 700 clamp(10px, 1.7vmin, 13px)/1.3 var(--font-sans);
}

.latest { background: white; color: var(--night) }

.flipped { animation: turn-over .55s ease-out }

@keyframes turn-over { from { transform: perspective(400px) rotateY(110deg) scale(1.3) } }

.lock {
  position: absolute;
  right: -7%;
  bottom: -7%;
  display: grid;
  place-items: center;
  width: 23%;
  aspect-ratio: 1;
  border: 1px solid #ffffff70;
  border-radius: 50%;
  background: var(--night);
  font-size: clamp(7px, 1.4vmin, 12px);
}

.shout {
  position: absolute;
  z-index: 3;
  top: -20%;
  right: -6%;
  padding: 2px 10px;
  border-radius: 12px 12px 12px 2px;
  background: #d9323a;
  box-shadow: 0 4px 12px #000a;
  color: white;
  font: italic 700 clamp(13px, 2.8vmin, 24px)/1.2 var(--font-heading);
  opacity: 0;
  rotate: 6deg;
  animation: shout 1.8s var(--wait);
}

@keyframes shout {
  from { scale: .3 }
  10%, 75% { opacity: 1; scale: 1 }
}
