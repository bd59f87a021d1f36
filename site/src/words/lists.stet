// Gives "A1", "A1 and B2" or "A1, B2 and C3".
pub fn listed(items: [Text]) -> Text {
  if items.size < 2 { return items.join("") }
  "{items[..items.size - 1].join(", ")} and {items[items.size - 1]}"
}

expect listed(["A1"]) == "A1"
expect listed(["A1", "B2", "C3"]) == "A1, B2 and C3"
