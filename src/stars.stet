// What a win earns.

// A level that hasn't been won has 0.
pub type Stars = Int where 0 <= it <= 3

// All that a win is judged on. `hints` counts those that were ever asked for on its level.
pub data Win { moves: Size, par: Size, hints: Size }

// The first hint gives the nicenesses to aim for, and each later one shows a move.
pub table most_allowed(hints: Int) -> Stars {
  0    => 3
  1    => 2
  else => 1
}

pub fn Win.stars(self) -> Stars uses nothing {
  claim (result == 3) == (@moves == @par and @hints == 0)
  claim (result == 1) == (@hints >= 2)

  // A win never looks like a level that isn't won, and one in par gets all that the screen offered.
  claim 1 <= result <= most_allowed(@hints)
  claim if @moves == @par { result == most_allowed(@hints) }

  min(most_allowed(@hints), if @moves == @par { 3 } else { 2 })
}

pub fn text(count: Int) -> Text { count.with_noun("star", "stars") }

pub fn best_text(best: Stars) -> Text {
  if best == 0 { "not won" } else { text(best) }
}
