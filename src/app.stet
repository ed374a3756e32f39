// A player's session: the level, the game so far, the move that they're considering, their progress
// and the list of levels. It scores wins, and decides when an action does nothing. It knows nothing
// about the screen, the processes or the disk.
part undo_claims

import ./family { Family, WorkerId }
import ./game { Game, Move }
import ./levels { Level, LevelId, LevelNumber }
import ./par
import ./progress { Progress }
import ./rulebook
import ./stars { Stars, Win }

// `unsaved_openings` has the levels that were opened since the last save that worked, in order.
// `attempt` counts the games that have been started, on any level, and an undo starts one that has
// the earlier moves made. `win` is this attempt's, once it has been scored. `list_selection` is
// none unless the level list is open. While `needs_sync` is true, there's something that the screen
// mustn't show until progress has been shared with the other games.
pub type App {
  pub readonly level: Level,
  pub readonly par: Size,
  pub readonly game: Game,
  pub readonly progress: Progress,
  pub readonly unsaved_openings: List<LevelId>,
  pub readonly attempt: Int = 1,
  pub readonly win: Win? = none,
  pub readonly card: Size = 0,
  pub readonly worker: WorkerId = 0,
  pub readonly list_selection: LevelNumber? = none,
  pub readonly needs_sync: Bool = true,
}
  // The puzzle in play is the one that the level's solution solves.
  claim identical(@game.puzzle, @level.puzzle)
  claim rulebook.is_par(@level.puzzle, @par)

  // Only a game that's won has a score, which is for its own moves.
  claim if @win is some(win) {
    @game.is_won() and win.moves == @game.played.size and win.par == @par
  }

  // Nothing that the player does loses a star or a hint.
  claim every method { @progress.includes(old @progress) }

  // Workers last as long as their attempt, so within one no move is ever taken back.
  claim every method {
    @attempt > old @attempt
      or (@attempt == old @attempt
        and identical(@level, old @level)
        and @game.played.starts_with(old @game.played))
  }

  // Choosing a move, asking for a hint or looking at the list plays nothing.
  claim every method except [play, undo, restart, open, next_level] {
    identical(@game, old @game) and @attempt == old @attempt
  }

pub fn App.new(seed: u32, number: LevelNumber, take progress: Progress = Progress.new()) -> App {
  level = levels.generate(seed, number)
  progress.raise(level.id())
  App {
    game: Game.new(level.puzzle),
    par: par.of(level),
    unsaved_openings: [level.id()],
    level,
    progress,
  }
}

// The first hint gives the nicenesses to aim for, and each later one gives a move.
pub fn App.hints(self) -> Size { @progress.of(@level.id()).hints }

pub fn App.best(self) -> Stars { @progress.of(@level.id()).stars }

pub fn App.restart(edit self) {
  // It's the same level with nothing played, and a new attempt, which is what replaces the workers.
  claim identical(@level, old @level) and identical(@progress, old @progress)
  claim @game.played.is_empty() and @attempt > old @attempt

  @game = Game.new(copy @level.puzzle)
  (@card, @worker) = (0, 0)
  @win = none
  @attempt += 1
}

pub fn App.next_level(edit self) {
  claim @level.seed == old @level.seed
  claim every id: LevelId { @progress.of(id) == (old @progress).of(id) }

  // Only a win leads on to the next level.
  claim if (old @game).is_won() {
    @level.number == (old @level).next_number()
      and @game.played.is_empty()
      and @attempt > old @attempt
  } else {
    identical(self, old self)
  }

  if @game.is_won() { @open(@level.next_number()) }
}

pub fn App.open(edit self, number: LevelNumber) {
  claim @level.seed == old @level.seed and @level.number == number
  claim every id: LevelId { @progress.of(id) == (old @progress).of(id) }
  claim @game.played.is_empty() and @attempt > old @attempt

  unsaved_openings = @unsaved_openings + [LevelId { seed: @level.seed, number }]
  self = App { ..App.new(@level.seed, number, @progress), unsaved_openings, attempt: @attempt + 1 }
}

// An opening is saved just once, so that it can't overtake another game's later one.
pub fn App.forget_openings(edit self) { @unsaved_openings.clear() }

pub fn App.open_list(edit self) {
  @list_selection = @level.number
  @needs_sync = true
}

pub fn App.close_list(edit self) { @list_selection = none }

// Returns the choice that's `step` places on from the selected one, going around the ends.
fn step_around<T: Equal + Copy>(choices: [T], selected: T, step: Int) -> T {
  at = choices.find(selected) else panic("the selection is one of the choices")
  choices[(at + step).floor_mod(choices.size)]
}

// Moves the selection up or down the list.
pub fn App.choose_level(edit self, step: Int) {
  selected = @list_selection else return
  @list_selection = step_around(@progress.listed(@level.seed), selected, step)
}

pub fn App.ask_for_hint(edit self) {
  // Once the game is over, it gives no hint, and so costs no star.
  claim if (old @game).status() is not :playing { identical(self, old self) }

  if @game.status() is not :playing { return }
  if @hints() <= @level.solution.size { @progress.raise(@level.id(), hints: @hints() + 1) }
  @needs_sync = true
}

pub fn App.hinted_moves(self) -> [Move] { @level.solution.first_items(max(@hints() - 1, 0)) }

// Moves the selection up or down the family tree.
pub fn App.choose_worker(edit self, step: Int) {
  @worker = step_around(@game.family.in_tree_order(), @worker, step)
}

// Moves the selection to the next card in that direction that's still in the hand, if there is one.
pub fn App.choose_card(edit self, step: Int) {
  cards = @game.puzzle.hand.size
  for distance in 1..=cards {
    card = (@card + step * distance).floor_mod(cards)
    if @game.holds(card) {
      @card = card
      return
    }
  }
}

pub fn App.selected_move(self) -> Move { Move { card: @card, worker: @worker } }

// The selection is always a move that's allowed, so this does nothing only if the game is over.
pub fn App.play(edit self) {
  // Until the game is over, it plays the selected card on the selected worker.
  spec before = old @game
  claim @attempt == old @attempt
  claim if before.is_won() or before.played.size == before.puzzle.move_limit {
    identical(@game, before)
  } else {
    @game.played == before.played + [Move { card: old @card, worker: old @worker }]
  }

  // A winning move asks for the sync that scores it.
  claim if @game.is_won() and not before.is_won() { @needs_sync and @win is none }

  if @game.status() is not :playing { return }
  @game.play(@selected_move()) catch refusal { panic("{refusal.message}") }
  @choose_card(1)
  if @game.is_won() { @needs_sync = true }
}

pub fn App.can_undo(self) -> Bool { not @game.played.is_empty() }

// Takes back the last move, and selects it. A real worker can't become less polite again, so this
// starts a new attempt, which is what replaces the workers.
pub fn App.undo(edit self) {
  // It takes back just the last move, whether or not the game is over.
  claim if (old @game.played).is_empty() {
    identical(self, old self)
  } else {
    @game.played + [Move { card: @card, worker: @worker }] == old @game.played
      and @win is none
      and @attempt > old @attempt
  }

  // It costs no star.
  claim identical(@level, old @level) and identical(@progress, old @progress) and @par == old @par

  move = @game.undo() else return
  (@card, @worker) = (move.card, move.worker)
  @win = none
  @attempt += 1
}

// Takes in the other games' progress, and only then scores a win, since their hints count too.
pub fn App.catch_up(edit self, others: Progress) {
  claim @progress.includes(others)
  claim @hints() == max((old self).hints(), others.of(@level.id()).hints)

  // A win is scored just once, so a later hint can't change what it earned.
  spec best_so_far = max((old self).best(), others.of((old @level).id()).stars)
  claim if (old @win) is none and @game.is_won() {
    @win is some(win) and win.hints == @hints() and @best() == max(best_so_far, win.stars())
  } else {
    @win == old @win and @best() == best_so_far
  }

  @progress.take_in(others)
  @needs_sync = false
  if @win is not none or not @game.is_won() { return }
  win = Win { moves: @game.played.size, par: @par, hints: @hints() }
  @progress.raise(@level.id(), stars: win.stars())
  @win = win
}

// The family as the selected move would leave it, with any child who's then born.
pub fn App.preview(self) -> Family? {
  var game = copy @game
  game.play(@selected_move()) catch _ { return none }
  game.family
}
