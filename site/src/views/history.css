ol { max-height: 13rem; margin: 0; padding: 0; overflow-y: auto; list-style: none }
li { margin: 0; padding: 3px 0; color: var(--muted-foreground) }
li:first-child { color: var(--foreground) }
b { color: var(--owner); font-weight: 600 }
em { color: var(--foreground) }
