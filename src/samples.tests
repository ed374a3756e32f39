// A small puzzle that several modules' tests play.
import ./family { Card, Family }
import ./game { Birth, Move, Puzzle }

// 0 has the child 1, who has the child 2 after the first move. The targets are the shares for the
// nicenesses 0, 3 and 2.
pub fn puzzle() -> Puzzle {
  var founders = Family.new()
  founders.add_child(0)
  Puzzle {
    founders,
    births: [Birth { after_move: 1, parent: 1 }],
    hand: [
      Card { reach: :one, steps: 1 },
      Card { reach: :one, steps: 2 },
      Card { reach: :branch, steps: 4 },
    ],
    move_limit: 2,
    targets: [464, 239, 297],
  }
}

pub fn solution() -> List<Move> { [Move { card: 1, worker: 1 }, Move { card: 0, worker: 1 }] }
