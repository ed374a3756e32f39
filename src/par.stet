// Finds the fewest moves that win a level, by playing every line that could beat its known
// solution.
import ./game { Game, Move }
import ./levels { Level }
import ./rulebook

pub fn of(level: Level) -> Size uses nothing {
  claim rulebook.is_par(level.puzzle, result)

  shortest_win(Game.new(level.puzzle), level.solution).size
}

spec fn wins_from(game: Game, line: [Move]) -> Bool {
  line.starts_with(game.played) and rulebook.solves(game.puzzle, line)
}

// Returns the shortest win that carries on from this game, or `known` if none beats it.
fn shortest_win(game: Game, take known: List<Move>) -> List<Move> {
  proved require rulebook.solves(game.puzzle, known)
  proved require rulebook.are_allowed(game.puzzle, game.played)
  claim rulebook.solves(game.puzzle, result) and result.size <= (old known).size
  claim every line: List<Move> {
    if wins_from(game, line) { result.size <= line.size }
  }

  if game.played.size < known.size and game.is_won() { return game.played }
  if game.played.size + 1 >= known.size { return known }
  spec turn = game.played.size
  for card in 0..game.puzzle.hand.size {
    // Any win that's shorter still has to go on with a move that hasn't been tried yet.
    invariant every line: List<Move> {
      if wins_from(game, line) and line.size < known.size {
        line.size > turn and line[turn].card >= card
      }
    }

    if not game.holds(card) { continue }
    for worker in 0..game.family.size() {
      invariant every line: List<Move> {
        if wins_from(game, line) and line.size < known.size {
          line.size > turn
            and (line[turn].card > card
              or (line[turn].card == card and line[turn].worker >= worker))
        }
      }

      var next = copy game
      next.play(Move { card, worker }) catch refusal { panic("{refusal.message}") }
      known = shortest_win(next, known)
    }
  }

  known
}
