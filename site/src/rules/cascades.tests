import ./sketch { sketch_board }
import ./squares { square_name, square_named }

fn sample() -> Board {
  sketch_board("""
    g->  b+>  b+>     b+>/->  T
    .    .    .       .       .
    .    b+>  g+>     b+>/+<  T
    .    .    .       .       .
    .    .    .       b+>     T
    """)
}

fn cascade_from(name: Str) -> List<Text> {
  origin = square_named(name)
  changes(sample(), sample().with_flip(origin), origin)
    .map(change => "{square_name(change.square)} {change.to.word}")
}

expect cascade_from("D1") == ["D1 false", "C1 false", "B1 false", "A1 true"]
expect cascade_from("D3") == ["D3 undecided", "C3 undecided", "B3 undecided"]
expect cascade_from("D5").is_empty()
