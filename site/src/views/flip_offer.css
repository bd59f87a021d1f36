.underside { display: grid }
q { color: var(--paper); font: 1.1rem/1.3 var(--font-heading) }
.swing { display: flex; flex-wrap: wrap; gap: 2px 18px; margin: 0; padding: 0; list-style: none }
li { margin: 0; color: var(--owner) }
.obstacle { font-style: italic }
button { width: 100% }
