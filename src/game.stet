// The rules of play. Nothing here can see a process or a clock, so outside load can't change who
// wins.
import ./family { Card, Family, WorkerId, niceness_after }
import ./rulebook
import ./weights { Share, share, weight }

// How far a share may be from its target: half a percentage point. Linux's weights aren't exactly
// geometric, so the same gaps in niceness give slightly different shares at different heights.
const margin = 5

// The board has names for this many, and room for them on 24 rows.
pub const max_workers = 7

// `parent` has a child as soon as `after_move` moves have been made.
pub data Birth { after_move: Size, parent: WorkerId }

pub data Puzzle {
  founders: Family,
  births: List<Birth>,
  hand: List<Card>,
  move_limit: Size,
  targets: List<Share>,
}
  // There's one target for each worker, including those who have yet to be born.
  where targets.size == founders.workers.size + births.size and targets.size <= max_workers,
    // The cards don't run out before the moves do.
    move_limit <= hand.size,
    // The founders' real processes all start at 0.
    founders.workers.all(worker => worker.niceness == 0),
    // Each birth follows a move that can be made, and its parent is alive by then.
    every i, birth in births {
      1 <= birth.after_move <= move_limit and birth.parent < founders.workers.size + i
    },
    // Births are in order, and no two share a move.
    every i, birth in births {
      every j in 0..i { births[j].after_move < birth.after_move }
    }

pub fn Puzzle.parent_after(self, moves: Size) -> WorkerId? {
  claim (result is none) == @births.all(birth => birth.after_move != moves)
  claim if result is some(parent) { @births.has(Birth { after_move: moves, parent }) }

  @births.first_where(birth => birth.after_move == moves)?.parent
}

// `card` is a position in the hand.
pub data Move { card: Size, worker: WorkerId }

pub type Status = playing | won | out_of_moves

pub table Refusal | message: Str {
  already_won     | "This level is already won."
  out_of_moves    | "You have no moves left."
  no_such_card    | "That card isn't in your hand."
  not_born        | "That worker hasn't been born yet."
}

pub type Game {
  pub readonly puzzle: Puzzle,
  pub readonly family: Family,
  pub readonly played: List<Move>,
}
  claim @played.size <= @puzzle.move_limit
  claim rulebook.are_allowed(@puzzle, @played)

  // No card is played twice.
  claim every i, move in @played {
    every j in 0..i { @played[j].card != move.card }
  }

  // The family is the founders, and just those children whose moves have been made.
  claim @puzzle.founders.workers.size <= @family.workers.size <= @puzzle.targets.size
  claim every i, birth in @puzzle.births {
    (@puzzle.founders.workers.size + i < @family.workers.size) == (birth.after_move <= @played.size)
  }

  // It's the family that the rulebook gives for these moves, so nothing else has a say in it.
  claim every id, worker in @family.workers {
    worker.niceness == rulebook.niceness(@puzzle, @played, id)
  }
  claim every id, worker in @family.workers {
    every elder: WorkerId {
      worker.ancestors.has(elder) == rulebook.descends_from(@puzzle, id, elder)
    }
  }
  claim every id, worker in @family.workers { worker.parent() == rulebook.parent_of(@puzzle, id) }

pub fn Game.new(take puzzle: Puzzle) -> Game {
  claim identical(result.puzzle, puzzle) and result.played.is_empty()

  Game { family: puzzle.founders, puzzle, played: [] }
}

pub fn is_on_target(amount: Share, target: Share) -> Bool { (amount - target).abs() <= margin }

proof fn margin_without_division(part: Size, total: Size, target: Share) {
  require part <= total and 0 < total < 1 << 50
  claim is_on_target(share(part, total), target) == rulebook.is_near(part, total, target)
}

pub fn Game.is_won(self) -> Bool uses nothing {
  spec workers = @family.workers
  spec total = workers.map(worker => worker.niceness).sum(niceness => weight(niceness))

  // Everyone is born, and the weight table puts each within half a point of its target.
  claim result
    == (workers.size == @puzzle.targets.size and every id, worker in workers {
      -5 <= share(weight(worker.niceness), total) - @puzzle.targets[id] <= 5
    })

  claim result == rulebook.is_won_after(@puzzle, @played)

  if @family.size() != @puzzle.targets.size { return false }
  spec weights = rulebook.weights_after(@puzzle, @played)
  prove weights == workers.map(worker => worker.niceness).map(niceness => weight(niceness))
  prove weights.sum() == total
  prove every id, target in @puzzle.targets {
    is_on_target(share(weights[id], total), target) == rulebook.is_near(weights[id], total, target)
  } by {
    margin_without_division(weights[id], total, target)
  }

  for id, amount in @family.shares() {
    if not is_on_target(amount, @puzzle.targets[id]) { return false }
  }

  true
}

pub fn Game.moves_left(self) -> Size { @puzzle.move_limit - @played.size }

pub fn Game.status(self) -> Status uses nothing {
  claim (result is :won) == @is_won()
  claim (result is :playing) == (not @is_won() and @played.size < @puzzle.move_limit)

  if @is_won() { :won } else if @moves_left() == 0 { :out_of_moves } else { :playing }
}

pub fn Game.holds(self, card: Size) -> Bool {
  card < @puzzle.hand.size and @played.all(move => move.card != card)
}

pub fn Game.refusal(self, move: Move) -> Refusal? {
  // Until the game is over, any unplayed card may be played on anyone who's been born.
  claim (result is none)
    == (not @is_won()
      and @played.size < @puzzle.move_limit
      and move.card < @puzzle.hand.size
      and move.worker < @family.workers.size
      and every earlier in @played { earlier.card != move.card })

  claim (result is none) == rulebook.is_allowed(@puzzle, @played, move)

  match @status() {
    :won => :already_won
    :out_of_moves => :out_of_moves
    :playing if not @holds(move.card) => :no_such_card
    :playing if move.worker >= @family.size() => :not_born
    :playing => none
  }
}

// Makes a move, and then any birth that's due.
pub fn Game.play(edit self, move: Move) uses nothing {
  spec before = old @family.workers

  // Whatever is played, nobody leaves or becomes less polite.
  claim @family.workers.size >= before.size
  claim every id, worker in before { @family.workers[id].niceness >= worker.niceness }

  // Nor does anyone move to another branch.
  claim every id, worker in before { @family.workers[id].ancestors == worker.ancestors }

  claim never panics
  claim fails == ((old self).refusal(move) is not none)
  claim succeeds == rulebook.is_allowed(@puzzle, old @played, move)
  claim if fails { identical(self, old self) }
  claim identical(@puzzle, old @puzzle)
  claim if succeeds { @played == old @played + [move] }
  claim if succeeds {
    every id, worker in before {
      @family.workers[id].niceness
        == niceness_after(@puzzle.hand[move.card], move.worker, id, worker)
    }
  }

  // A child is born just when the puzzle says so, with the niceness that its parent then has.
  claim if succeeds {
    if @puzzle.parent_after(@played.size) is some(parent) {
      @family.workers.size == before.size + 1
        and @family.workers[before.size].niceness == @family.workers[parent].niceness
        and @family.workers[before.size].ancestors == @family.workers[parent].ancestors + [parent]
    } else {
      @family.workers.size == before.size
    }
  }

  if @refusal(move) is some(reason) { fail reason }
  @family.make_polite(@puzzle.hand[move.card], move.worker)
  @played.push(move)
  if @puzzle.parent_after(@played.size) is some(parent) { @family.add_child(parent) }
}

// The game in which these moves have been made.
pub fn Game.replay(puzzle: Puzzle, moves: [Move]) -> Game {
  proved require rulebook.are_allowed(puzzle, moves)
  claim never panics
  claim identical(result.puzzle, puzzle) and result.played == moves

  var game = Game.new(copy puzzle)
  for turn, move in moves {
    invariant identical(game.puzzle, puzzle) and game.played == moves[..turn]

    game.play(move) catch refusal { panic("{refusal.message}") }
  }

  game
}

// Takes back the last move, if there is one, and returns it. A family can't become less polite or
// lose a child, so the earlier moves are played again from the start.
pub fn Game.undo(edit self) -> Move? uses nothing {
  spec before = old @played
  claim never panics
  claim result == before.last() and identical(@puzzle, old @puzzle)
  claim if result is some(move) { @played + [move] == before } else { identical(self, old self) }

  // The move can be played again.
  claim if result is some(move) { @refusal(move) is none }

  last = try @played.last()
  self = Game.replay(@puzzle, @played[..@played.size - 1])
  last
}

// A game has no memory of how it came by its moves, so one that's taken back leaves no trace.
pub proof fn moves_decide_the_game(a: Game, b: Game) {
  require identical(a.puzzle, b.puzzle) and a.played == b.played
  claim identical(a, b)

  prove a.family.workers.size == b.family.workers.size
  prove every id, worker in a.family.workers { worker.ancestors == b.family.workers[id].ancestors }
}

// Whether these moves are all allowed, and win.
pub fn Puzzle.is_solved_by(self, moves: [Move]) -> Bool {
  claim never panics
  claim result == rulebook.solves(self, moves)
  claim if result { moves.size <= @move_limit }

  var game = Game.new(self)
  for turn, move in moves {
    invariant identical(game.puzzle, self) and game.played == moves[..turn]
    invariant every done in 0..turn { rulebook.is_allowed(self, moves[..done], moves[done]) }

    game.play(move) catch _ { return false }
  }

  game.is_won()
}
