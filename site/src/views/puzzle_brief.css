nav { display: grid; grid-auto-flow: column; grid-auto-columns: 1fr; gap: 4px; margin-bottom: 2px }
nav button { display: block; height: 28px; border-radius: 7px; background: #ffffff12; font-weight: 600; text-align: center }
nav button:hover { background: #ffffff28 }
nav button.solved { background: #1c5a43; color: #d5ffe9 }
nav button[aria-pressed="true"] { box-shadow: inset 0 0 0 2px white }
b { color: var(--paper) }
details, summary { margin: 0; padding: 0; border: none }

@media (forced-colors: active) {
  nav button[aria-pressed="true"] { background: Highlight; color: HighlightText }
}
