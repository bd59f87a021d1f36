fn neighbors_of(name: Str) -> List<Text> {
  Side.all.map(side => neighbor(square_named(name), side).map(square_name) else "edge")
}

expect [square_name(0), square_name(7), square_name(24)] == ["A1", "C2", "E5"]
expect neighbors_of("C3") == ["C2", "D3", "C4", "B3"]

test "the board doesn't wrap round" {
  expect neighbors_of("E1") == ["edge", "edge", "E2", "D1"]
  expect neighbors_of("A5") == ["A4", "B5", "edge", "edge"]
}
