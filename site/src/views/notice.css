.notice { display: flex; align-items: center; justify-content: space-between; gap: 8px; margin: 0 0 8px; padding: 4px 4px 4px 14px }
p { margin: 0; line-height: 1.25 }
button { flex: none }
