form { gap: 10px }
h2, p { margin: 0 }
