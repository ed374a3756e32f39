// What it means to solve a puzzle, written for claims. It works from the puzzle and the list of
// moves alone. Keep it apart from the code in Game, which is proved to agree with it.
import ./family { WorkerId }
import ./game { Birth, Move, Puzzle }
import ./weights { weight }

// Children are numbered after the founders, in the order of their births.
pub spec fn birth_of(puzzle: Puzzle, id: Int) -> Birth? {
  puzzle.births.get(id - puzzle.founders.workers.size)
}

pub spec fn is_alive(puzzle: Puzzle, moves_made: Int, id: Int) -> Bool {
  id < puzzle.founders.workers.size
    or (birth_of(puzzle, id) is some(birth) and birth.after_move <= moves_made)
}

pub spec fn parent_of(puzzle: Puzzle, id: Int) -> WorkerId? {
  if puzzle.founders.workers.get(id) is some(founder) { return founder.ancestors.last() }
  birth_of(puzzle, id)?.parent
}

pub spec fn descends_from(puzzle: Puzzle, id: Int, elder: WorkerId) -> Bool {
  decreases id

  if puzzle.founders.workers.get(id) is some(founder) { return founder.ancestors.has(elder) }
  birth = birth_of(puzzle, id) else return false
  birth.parent == elder or descends_from(puzzle, birth.parent, elder)
}

// The niceness of a worker who's alive after these moves.
pub spec fn niceness(puzzle: Puzzle, moves: [Move], id: Int) -> Int {
  claim 0 <= result <= 19

  move = moves.last() else return 0
  card = puzzle.hand.get(move.card) else return 0

  // A child who's born after this move has whatever the move left its parent with.
  subject = match birth_of(puzzle, id) {
    some(birth) if birth.after_move == moves.size => Int(birth.parent)
    else => id
  }

  before = niceness(puzzle, moves[..moves.size - 1], subject)
  is_reached = subject == move.worker
    or (card.reach is :branch and descends_from(puzzle, subject, move.worker))
  if is_reached { min(before + card.steps, 19) } else { before }
}

pub spec fn weights_after(puzzle: Puzzle, moves: [Move]) -> [Int] {
  range_list(0, puzzle.targets.size).map(id => weight(niceness(puzzle, moves, id)))
}

// `part` out of `total`, to the nearest tenth of a percent, is within half a point of the target.
pub spec fn is_near(part: Int, total: Int, target: Int) -> Bool {
  (2 * (target - 5) - 1) * total <= 2000 * part < (2 * (target + 5) + 1) * total
}

// Everyone is born, and has a share that's near their target.
pub spec fn is_won_after(puzzle: Puzzle, moves: [Move]) -> Bool {
  weights = weights_after(puzzle, moves)
  puzzle.births.all(birth => birth.after_move <= moves.size)
    and every id, target in puzzle.targets { is_near(weights[id], weights.sum(), target) }
}

// The move can follow the earlier ones: the game isn't over, the card is still in the hand, and the
// worker has been born.
pub spec fn is_allowed(puzzle: Puzzle, earlier: [Move], move: Move) -> Bool {
  not is_won_after(puzzle, earlier)
    and earlier.size < puzzle.move_limit
    and move.card < puzzle.hand.size
    and earlier.all(each => each.card != move.card)
    and is_alive(puzzle, earlier.size, move.worker)
}

pub spec fn are_allowed(puzzle: Puzzle, moves: [Move]) -> Bool {
  every turn, move in moves { is_allowed(puzzle, moves[..turn], move) }
}

pub spec fn solves(puzzle: Puzzle, moves: [Move]) -> Bool {
  are_allowed(puzzle, moves) and is_won_after(puzzle, moves)
}

// Some line of play wins in this many moves, and none wins in fewer.
pub spec fn is_par(puzzle: Puzzle, count: Int) -> Bool {
  (any line: List<Move> { solves(puzzle, line) and line.size == count })
    and every line: List<Move> {
      if solves(puzzle, line) { count <= line.size }
    }
}
