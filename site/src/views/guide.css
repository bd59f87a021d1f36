figure { margin: 6px 0 }
figure div { display: grid; grid-auto-flow: column; grid-auto-columns: 84px; justify-content: center; gap: 12px }
figcaption { margin-top: 10px; color: var(--undecided); font-size: .875rem }

.rules { width: min(50rem, 100vw - 1.5rem); max-width: none }
.rules h2 { margin: 0; outline: none }
.halves { display: grid; grid-template-columns: repeat(auto-fit, minmax(17rem, 1fr)); gap: 8px 32px; margin: 12px 0 }
.halves > div { display: grid; align-content: start; gap: 6px }
.halves p { margin: 0; font-size: .875rem }
ol { margin: 0; padding-left: 1.2em; color: var(--undecided) }
li { margin: 0 0 10px }
b { color: var(--paper) }
h3 { margin: 0; font: 600 1.25rem/1.2 var(--font-heading) }
ul { padding: 0; color: var(--undecided); list-style: none }
.links p { color: var(--undecided); font-size: inherit }
