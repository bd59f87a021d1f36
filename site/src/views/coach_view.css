.note.coach { gap: 0; padding: 10px; flex: none; align-content: start; outline: none }
button { width: 100% }
[role="status"]:has(p) { display: grid; gap: 4px; padding: 2px 6px }
button + [role="status"]:has(p) { margin-top: 6px }
.note p.advice { color: var(--advice) }
label { padding: 0 6px 4px }
progress { width: 100% }
small { color: var(--muted-foreground) }

/* The list of moves is below, and should stay still from one mark to the next. */
@media (min-width: 1061px) {
  .marked { min-height: 12rem }
}
