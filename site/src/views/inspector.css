header { display: flex; align-items: center; justify-content: space-between; margin: -4px -6px -4px 0 }
em { color: var(--verdict) }
ol { margin: 4px 0 0; padding: 0; list-style: none }
li { position: relative; display: grid; grid-template-columns: 32px 1fr; gap: 10px; margin: 0; padding-bottom: 10px }
li:last-child { padding-bottom: 0 }

li:not(:last-child, .ground)::before {
  content: "";
  position: absolute;
  inset: 32px auto 0 15px;
  border-left: 2px dotted #ffffff40;
}

b {
  display: grid;
  place-items: center;
  height: 32px;
  border: 2px solid;
  border-radius: 7px;
  color: var(--verdict);
  font-size: .78rem;
}

[data-verdict="undecided"] b { border-style: dashed }

.ground b {
  border: none;
  background: var(--verdict);
  color: var(--night);
  clip-path: polygon(26% 0, 74% 0, 100% 26%, 100% 74%, 74% 100%, 26% 100%, 0 74%, 0 26%);
}

.note p.says { color: var(--paper); font: 1rem/1.2 var(--font-heading) }
.because { font-size: .8rem }

/* A long chain scrolls, so that the offer to flip stays in sight below it. */
.inspector { min-height: 0; overflow-y: auto }
