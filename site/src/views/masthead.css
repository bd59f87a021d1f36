.masthead { display: flex; flex-wrap: wrap; align-items: center; gap: 4px 24px; padding: 12px 0 }
h1 { margin: 0; font: 600 1.7rem/1.2 var(--font-heading) }
h1 em { display: inline-block; color: var(--false); rotate: -4deg }
.commands { display: flex; gap: 4px; margin-left: auto }

@media (max-width: 1060px) {
  .masthead { position: relative; gap: 0; padding: 6px 0 8px }
  h1 { width: 100%; font-size: 1.4rem }
  .commands { gap: 0 }
  .commands button { padding-inline: 8px }
}
