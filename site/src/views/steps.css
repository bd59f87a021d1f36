/* These stay in sight even where the window is too short for the whole board. */
.steps {
  position: sticky;
  z-index: 4;
  bottom: 0;
  display: flex;
  gap: 6px;
  padding: 6px 0 2px;
}

button { flex: auto; padding-inline: 4px; background: #222d3e; font-size: .8125rem }
button:hover { background: #2e3b50 }
button[aria-disabled="true"] { background: var(--panel); color: #66748a; opacity: 1 }
