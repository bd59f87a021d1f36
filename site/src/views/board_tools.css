.note.tools { padding: 10px }
div { display: grid; grid-template-columns: 1fr 1fr; gap: 8px }
button { width: 100% }
.order { padding: 0 6px }
