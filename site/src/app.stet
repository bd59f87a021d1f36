import ./rules/sketch { sketch_board }
import ./views/board_view { BoardView }

const sample = sketch_board("""
  T    b+<  g-<  b-<  .
  g+i  .    b+V  .    .
  b+>  g+<  T    g!H  F
  .    .    .    .    b-^
  .    .    .    .    .
  """)

view Page() {
  <main class="dark flow narrow"><BoardView board={sample}/></main>
}
