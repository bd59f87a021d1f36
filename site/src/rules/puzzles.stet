// Positions in which Blue plays alone, and has to finish ahead of Gold. The first six each teach
// one idea, and the rest come from games that the page played against itself.
import ./game { Flips, Game, Seat }
import ./sketch { sketch_board, sketch_cards }

pub data Puzzle { title: Text, story: Text, hint: Text, board: Text, hand: Text, flips: Flips = 0 }

pub type PuzzleIndex = Int where 0 <= it < puzzles.size

pub fn Puzzle.start(self) -> Game {
  blue = Seat { hand: sketch_cards(@hand), flips_left: @flips }
  Game(sketch_board(@board), blue, Seat { flips_left: 0 }, :blue)
}

pub const puzzles: List<Puzzle> = [
  Puzzle {
    title: "Solid ground",
    story: "A card is true when it agrees with a stone, or with a card that does. Lay both of yours so that they score.",
    hint: "Pick up a card, and look for a green square.",
    board: """
      .       .       .       .       .
      .       g+>/->  T       .       .
      .       .       .       .       .
      .       .       .       F       .
      .       .       .       .       .
      """,
    hand: "+^/-^ +</-<",
  },
  Puzzle {
    title: "Calling liar",
    story: "An accusation is true when its target is false. A false card is as good to build on as a true one.",
    hint: "Gold's C2 is false, and so is the stone on C4.",
    board: """
      .       .       .       .       .
      T       g+</-<  g-</+<  .       .
      .       .       .       .       .
      .       .       F       g-</+<  .
      .       .       .       .       .
      """,
    hand: "-</+< -^/+^ ->/+>",
  },
  Puzzle {
    title: "A useful lie",
    story: "You have one card, and you need three points.",
    hint: "Your other cards are waiting to call somebody a liar.",
    board: """
      .       b-v/+v  .       .       .
      F       .       b-</+<  b+</-<  .
      .       .       .       .       .
      .       .       g+>/->  T       .
      .       .       g+^/-^  .       .
      """,
    hand: "+</-<",
  },
  Puzzle {
    title: "Mutual admiration",
    story: "One card would close your circle, and they'd all agree. But agreeing with each other proves nothing.",
    hint: "Build a bridge from the stone, by way of A3.",
    board: """
      .       .       .       .       .
      .       b+v/-v  b+</-<  .       .
      .       .       b+^/-^  .       .
      T       .       .       .       .
      g+^/-^  g+</-<  g+</-<  g+</-<  g+</-<
      """,
    hand: "+>/-> +</-< +v/-v",
  },
  Puzzle {
    title: "Turncoat",
    story: "Now you have a flip. Click a card to see its back, and use the flip before you lay your card.",
    hint: "The card that you flip doesn't have to be Gold's.",
    board: """
      T       g+</-<  .       .       .
      .       .       .       .       .
      F       b-</+<  g+</-<  g+</-<  b-</+<
      .       g+^/-^  .       g+^/-^  .
      .       g+^/-^  .       .       .
      """,
    hand: "+^/-^",
    flips: 1,
  },
  Puzzle {
    title: "Cut adrift",
    story: "A card needn't be false to be worthless.",
    hint: "One of Gold's cards looks the other way on its back.",
    board: """
      T       g+</-<  g+</-<  g-</+<  g+</-<
      .       .       .       .       .
      b+v/-v  .       .       .       .
      T       g+</+>  g+</-<  g+</-<  g-</+<
      b+^/-^  .       .       .       .
      """,
    hand: "+^/-^",
    flips: 1,
  },
  Puzzle {
    title: "Three good squares",
    story: "This is the middle of a real game, and only one finished board wins it.",
    hint: "D3 is waiting for D2.",
    board: """
      b+>/->  g+i/-h  F       g-</+<  g+</+>
      .       g+>/->  g-^/-v  .       .
      b+H/-h  b+V/-i  b!H/=H  b-^/-v  .
      T       b+h/-H  .       .       .
      b+^/-^  g+^/-^  T       g+h/-H  .
      """,
    hand: "-</+< +</+> -i/+V",
  },
  Puzzle {
    title: "Cross-examination",
    story: "You're three behind, with two cards and a flip.",
    hint: "Look at the back of C2.",
    board: """
      b+V/-i  g->/+>  F       g+v/-v  .
      .       g+>/->  g-^/-v  T       g+</+>
      .       .       b+i/-h  g+h/-H  b-</+<
      .       b+>/->  T       b+H/-h  g-i/+V
      .       .       b+^/-^  b!H/=H  .
      """,
    hand: "->/+> +</+>",
    flips: 1,
  },
  Puzzle {
    title: "Closing argument",
    story: "You have three squares, three cards and two flips. Remember that there's only one flip to a turn.",
    hint: "Try flipping A2, and then look along row 4.",
    board: """
      .       b-i/+V  g+v/-v  b+v/-v  b+</+>
      g+h/-H  b+>/->  b+i/-h  g+</+>  T
      g-v/+v  g+V/-i  T       b+^/-^  b-</+<
      g+>/->  g-i/+V  g+i/-h  .       .
      g->/+>  F       g-</+<  b->/+>  b-^/-v
      """,
    hand: "+h/-H -v/+v !H/=H",
    flips: 2,
  },
]
