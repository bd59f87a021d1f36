// How far the page should scroll, for a person to see what their move did.

// Where something is, in pixels down from the top of the window.
pub data Span { top: Int, bottom: Int }

fn Span.joined(self, other: Span) -> Span {
  Span { top: min(@top, other.top), bottom: max(@bottom, other.bottom) }
}

// `line` is the one above the board, and `square` is the one that was played on.
pub data Layout {
  window_height: Int,
  line: Span,
  board: Span,
  square: Span,
  hand: Span,
  steps_height: Int,
}

// The steps stick to the foot of the window, and would cover whatever of the board is there.
fn Layout.with_steps(self, part: Span) -> Span {
  Span { top: part.top, bottom: part.bottom + @steps_height }
}

// Whether all of these are in the window, once the page has scrolled down by `distance`.
spec fn Layout.shows(self, parts: [Span], distance: Int) -> Bool {
  every part in parts {
    part.top >= distance and part.bottom <= distance + @window_height
  }
}

// A distance that's less than zero is upward.
pub fn Layout.distance_to_scroll(self) -> Int {
  // If any distance would show the board, the board and the line, or those and the hand, this does.
  spec board = Span { top: @board.top, bottom: @board.bottom + @steps_height }
  claim every distance: Int {
    every parts in [[board], [board, @line], [board, @line, @hand]] {
      if @shows(parts, distance) { @shows(parts, result) }
    }
  }

  // With the board in sight, it scrolls only to show the line, or the hand with it.
  claim if @shows([board], 0) and result != 0 {
    (@shows([board, @line], result) and not @shows([board, @line], 0))
      or (@shows([board, @line, @hand], result) and not @shows([board, @line, @hand], 0))
  }

  whole_board = @with_steps(@board)
  with_line = whole_board.joined(@line)
  for wanted in [with_line.joined(@hand), with_line, whole_board] {
    if wanted.bottom - wanted.top <= @window_height { return @nearest(wanted, 0) }
  }

  // The board and the steps don't fit, so first the window is filled with them, and nothing else.
  filled = @nearest(whole_board, 0)

  // Then as much of the board as can be is brought into the window, even if the steps cover some.
  most_of_the_board = @nearest(@board, filled)

  // Whatever else is cut off, the move's own square is shown, clear of the steps.
  @nearest(@with_steps(@square), most_of_the_board)
}

// The nearest distance to `start` that shows all of a part, or fills the window with it.
fn Layout.nearest(self, part: Span, start: Int) -> Int {
  to_bottom = part.bottom - @window_height
  start.clamp(min(part.top, to_bottom), max(part.top, to_bottom))
}
