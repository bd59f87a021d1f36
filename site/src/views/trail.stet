// A chain of reasons, drawn on the board as a road that runs under its cards.
import ../rules/reasons { Inference }
import ../rules/squares { Square, column, row }
import ../rules/statements { Verdict }

pub view Trail(chain: [Inference], verdict: Verdict) {
  <svg class="trail" viewBox="-50 -50 500 500" data-verdict={verdict.word} aria-hidden="true">
    for inference in chain {
      <rect
        x={x_of(inference.square) - 45}
        y={y_of(inference.square) - 45}
        width="90"
        height="90"
        rx="11"
      />
      for reason in inference.leans_on {
        <path d={bridge(reason, inference.square)}/>
      }
    }
  </svg>
}

// A square's center, in a drawing where each square is 100 wide.
fn x_of(square: Square) -> Int { column(square) * 100 }
fn y_of(square: Square) -> Int { row(square) * 100 }

// A line across the gap between two neighbors.
fn bridge(from: Square, to: Square) -> Text {
  (right, down) = (column(to) - column(from), row(to) - row(from))
  "M{x_of(from) + right * 44} {y_of(from) + down * 44} l{right * 12} {down * 12}"
}
