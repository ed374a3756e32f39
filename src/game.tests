import ./samples

fn after(moves: [Move]) -> Game {
  var game = Game.new(samples.puzzle())
  for move in moves { game.play(move) }
  game
}

test "the solution wins, and then no more can be played" {
  var game = after(samples.solution())
  expect game.status() == :won and game.family.shares() == game.puzzle.targets
  expect game.play(Move { card: 2, worker: 0 }) fails :already_won
}

test "the same moves in another order lose, because the child inherits something else" {
  var game = after(samples.solution().reversed())
  expect game.family.workers.map(worker => worker.niceness) == [0, 3, 1]
  expect game.status() == :out_of_moves
  expect game.play(Move { card: 2, worker: 0 }) fails :out_of_moves
}

test "a move needs a card that's in the hand, and a worker who's born" {
  var game = after([])
  expect game.play(Move { card: 0, worker: 2 }) fails :not_born
  expect game.play(Move { card: 3, worker: 0 }) fails :no_such_card
  game.play(Move { card: 0, worker: 0 })
  expect game.play(Move { card: 0, worker: 2 }) fails :no_such_card
  expect game.moves_left() == 1 and game.status() == :playing
}

test "an undo gives the game as it was before the last move, even after a win or a loss" {
  moves = each(samples.solution(), samples.solution().reversed())
  var game = after(moves)
  expect game.undo() == moves[1] and game == after(moves[..1])
  expect game.undo() == moves[0] and game == after([])
  expect game.undo() is none and game == after([])
}

test "a share may miss by half a point, and no more" {
  (target, wins) = each((458, false), (459, true), (469, true), (470, false))
  puzzle = Puzzle { ..samples.puzzle(), targets: [target, 239, 297] }
  expect puzzle.is_solved_by(samples.solution()) == wins
}

test "a level isn't won while a child is still to be born" {
  expect not Game.new(Puzzle { ..samples.puzzle(), targets: [500, 500, 0] }).is_won()
}

test "the check of a solution rejects one that's short, wrong or over the limit" {
  expect samples.puzzle().is_solved_by(samples.solution())
  expect not samples.puzzle().is_solved_by(samples.solution()[..1])
  expect not samples.puzzle().is_solved_by(samples.solution().reversed())
  expect not Puzzle { ..samples.puzzle(), move_limit: 1 }.is_solved_by(samples.solution())
}

test "it also rejects a solution with a refused move before, among or after the winning ones" {
  (at, refused) = each(
    (0, Move { card: 2, worker: 2 }),
    (1, Move { card: 1, worker: 0 }),
    (2, Move { card: 2, worker: 0 }),
  )
  var moves = samples.solution()
  moves.insert(at, refused)
  expect not Puzzle { ..samples.puzzle(), move_limit: 3 }.is_solved_by(moves)
}
