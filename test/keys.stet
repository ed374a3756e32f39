// The keys that tests and scripts type. It's here because a script can't import a .tests file.
import /src/app { App }
import /src/game { Move }

pub const up = "\x1b[A"
pub const down = "\x1b[B"
pub const right = "\x1b[C"
pub const left = "\x1b[D"
pub const ctrl_c = "\x03"
pub const ctrl_l = "\x0c"
pub const ctrl_s = "\x13"
pub const ctrl_z = "\x1a"

// The two ways to go through the cards.
pub table Way | step: Int | key: Str {
  rightward   | 1         | right
  leftward    | -1        | left
}

// Selects a move and plays it, as a player would. Returns the keys that do the same.
pub fn make_move(edit state: App, move: Move, way: Way = :rightward) -> Text {
  var typed = ""
  while state.worker != move.worker {
    state.choose_worker(1)
    typed.add(down)
  }

  while state.card != move.card {
    state.choose_card(way.step)
    typed.add(way.key)
  }

  state.play()
  typed + "\r"
}

// Makes each move of the level's known solution, and returns the keys.
pub fn solve(edit state: App, way: Way = :rightward) -> Text {
  var typed = ""
  for move in copy state.level.solution { typed.add(make_move(edit state, move, way)) }
  typed
}

// Seed 3's level 9: +2 one on Bea, +3 one on Dot, +2 branch on Cy and +3 branch on Flo.
pub const short_way = "{down}{right}\r{down}{down}\r{up}{right}\r{up}\r"

// The same level: +3 one on Dot, +2 one on Cy, +1 one on Bea, +1 branch on Bea and +3 branch on
// Flo.
pub const long_way = "{up}{up}{right}{right}\r{up}{left}\r{up}{left}\r\r{down}{right}\r"

// The same level, lost: the short way's first three moves, +3 branch on Bea and +1 one on Gus.
pub const wrong_way = "{down}{right}\r{down}{down}\r{up}{right}\r{up}{up}\r{down}{down}\r"

// Seed 1's level 1: +4 one on Bea.
pub const level_1 = "{down}{right}\r"

// Its level 2: +1 one on Ada and +4 one on Cy.
pub const level_2 = "\r{up}{right}\r"

// Its level 4: +4 one on Bea and +2 one on Dot.
pub const level_4_first_move = "{down}{right}\r"
pub const level_4 = "{level_4_first_move}{down}\r"
