.small { flex: none; padding-inline: 8px; font-size: .8125rem }
form { gap: 10px }
h2, p { margin: 0 }
