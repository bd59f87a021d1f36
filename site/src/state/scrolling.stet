// All the scrolling that the page does by itself.
import browser
import page
import ../rules/framing { Layout, Span }
import ../rules/squares { Square }

// Where app.css puts the notes beside the board. layout.tests checks that the two widths agree.
const wide_screen = "(min-width: 1061px)"

// Where there isn't room for all of them, the later ones win.
fn show_in_turn(ids: [Str]) {
  for id in ids { Window.scroll_into_view(id) }
}

pub fn show_the_hint() { show_in_turn(["coach", "board"]) }

// The headline has Play from here.
pub fn show_the_lesson() { show_in_turn(["coach", "headline", "advice", "board"]) }

// The board, with the line above it and the steps below.
pub fn show_the_position() { Window.scroll_into_view("middle") }

pub fn show_the_top_of_the_page() { window.scroll_to(0.0, 0.0) }
pub fn show_the_top_of_the_reasons() { Window.scroll("reasons", 0, 0) }
pub fn show_the_top_of_the_list() { Window.scroll("history", 0, 0) }

pub fn show_in_the_list(move_number: Size) {
  // On a narrow screen the list is below the board, which this would scroll out of sight.
  if Window.matches_media(wide_screen) { Window.scroll_into_view("move-{move_number}") }
}

// A test that measures the page has to run in Chromium, so most of them fake this.
pub port Ruler {
  span_of(selector: Str) -> Span?
}

pub data PageRuler {}

pub PageRuler is Ruler {
  fn span_of(self, selector: Str) -> Span? {
    box = try page.rect(selector)
    Span { top: try box.y.floor().to_int(), bottom: try (box.y + box.height).ceil().to_int() }
  }
}

pub action show_the_move(square: Square) {
  restart if running

  await next_draw()
  layout = measure(square) else return
  window.scroll_by(0, layout.distance_to_scroll())
}

fn measure(square: Square) -> Layout? {
  board = try Ruler.span_of("#board")
  steps = try Ruler.span_of("#steps")
  Layout {
    window_height: Window.size().1,
    // A result grows into its place, so the line's own box may be too small for now.
    line: Span { top: (try Ruler.span_of("#middle")).top, bottom: board.top },
    board,
    square: try Ruler.span_of("#square-{square}"),
    // A finished game has no hand.
    hand: Ruler.span_of(".hand.own") else board,
    steps_height: steps.bottom - steps.top,
  }
}
