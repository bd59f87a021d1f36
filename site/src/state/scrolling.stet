// Bringing a person's move into sight.
import browser
import page
import ../rules/framing { Layout, Span }
import ../rules/squares { Square }

// A test that measures the page has to run in Chromium, so most of them fake this.
pub port Ruler {
  span_of(selector: Str) -> Span?
}

pub data PageRuler {}

pub PageRuler is Ruler {
  fn span_of(self, selector: Str) -> Span? {
    box = try page.rect(selector)
    Span { top: try box.y.floor().to_int(), bottom: try (box.y + box.height).ceil().to_int() }
  }
}

pub action show_the_move(square: Square) {
  restart if running

  await next_draw()
  layout = measure(square) else return
  window.scroll_by(0, layout.distance_to_scroll())
}

fn measure(square: Square) -> Layout? {
  board = try Ruler.span_of("#board")
  steps = try Ruler.span_of("#steps")
  Layout {
    window_height: Window.size().1,
    // A result grows into its place, so the line's own box may be too small for now.
    line: Span { top: (try Ruler.span_of("#middle")).top, bottom: board.top },
    board,
    square: try Ruler.span_of("#square-{square}"),
    // A finished game has no hand.
    hand: Ruler.span_of(".hand.own") else board,
    steps_height: steps.bottom - steps.top,
  }
}
