.note.coach { gap: 0; padding: 10px }
button { width: 100% }
[role="status"]:has(p) { display: grid; gap: 4px; padding: 8px 6px 2px }
.note p.advice { color: var(--advice) }
small { color: var(--muted-foreground) }
