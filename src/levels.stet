// Makes levels. A solution is drawn first, and the shares that it leads to become the targets.
import random { Rng }
import ./family { Card, Family, Reach, Steps }
import ./game { Birth, Game, Move, Puzzle, max_workers }
import ./rulebook

const highest_level = 4_294_967_295

pub type LevelNumber = Int where 1 <= it <= highest_level

pub data LevelId { seed: u32, number: LevelNumber }

pub type Level {
  pub readonly seed: u32,
  pub readonly number: LevelNumber,
  pub readonly puzzle: Puzzle,
  pub readonly solution: List<Move>,
}
  claim @puzzle.is_solved_by(@solution)
  claim rulebook.solves(@puzzle, @solution) and @solution.size <= @puzzle.move_limit

pub fn Level.id(self) -> LevelId { LevelId { seed: @seed, number: @number } }

pub fn Level.next_number(self) -> LevelNumber {
  // Every level leads to one that the player can ask for.
  claim never panics
  claim if @number < highest_level { result == @number + 1 }

  number_after(@number)
}

pub fn number_after(number: LevelNumber) -> LevelNumber {
  if number == highest_level { 1 } else { number + 1 }
}

// `singles` and `branches` count the cards of each kind. There may be more cards than moves.
data Recipe { founders: Size, births: Size, singles: Size, branches: Size, moves: Size }
  where founders >= 1 and founders + births <= max_workers and births < moves,
    singles <= card_steps.size and branches <= card_steps.size and moves <= singles + branches

// Each of the first levels brings in one idea.
table recipe(number: Int) -> Recipe {
  1    => Recipe { founders: 2, births: 0, singles: 2, branches: 0, moves: 1 }
  2    => Recipe { founders: 3, births: 0, singles: 3, branches: 0, moves: 2 }
  3    => Recipe { founders: 4, births: 0, singles: 1, branches: 1, moves: 2 }
  4    => Recipe { founders: 3, births: 1, singles: 2, branches: 0, moves: 2 }
  5    => Recipe { founders: 4, births: 1, singles: 2, branches: 1, moves: 3 }
  6    => Recipe { founders: 5, births: 1, singles: 2, branches: 2, moves: 3 }
  7    => Recipe { founders: 4, births: 2, singles: 3, branches: 1, moves: 4 }
  8    => Recipe { founders: 5, births: 2, singles: 3, branches: 2, moves: 4 }
  else => Recipe { founders: 5, births: 2, singles: 3, branches: 3, moves: 5 }
}

const card_steps: List<Steps> = [1, 2, 3, 4]

// Below 4%, a bar is hard to read, and one step is too near the margin for winning.
const smallest_target = 40

// The same seed and number always give the same level.
pub fn generate(seed: u32, number: LevelNumber) -> Level uses nothing {
  claim result.seed == seed and result.number == number
  claim never panics

  var rng = random.stream(seed, number)
  loop {
    if draft(recipe(number), edit rng) is some((puzzle, solution))
        and puzzle.is_solved_by(solution)
        and is_interesting(puzzle, solution) {
      return Level { seed, number, puzzle, solution }
    }
  }
}

// Plays random moves on a random family. Returns none if that turns out dull along the way.
fn draft(plan: Recipe, edit rng: Rng) -> (Puzzle, List<Move>)? {
  // So every draft meets the rules of a Puzzle, whatever the random numbers are.
  claim never panics

  var founders = Family.new()
  for size in 1..plan.founders {
    invariant founders.workers.size == size
    invariant founders.workers.all(worker => worker.niceness == 0)

    founders.add_child(rng.below(size))
  }

  hand = deal(:one, plan.singles, edit rng) + deal(:branch, plan.branches, edit rng)
  var to_play = List.filled_by(hand.size, card => Size(card))
  rng.shuffle(edit to_play)
  to_play.truncate(plan.moves)

  // No birth follows the last move, since the player could do nothing about it.
  birth_moves = rng.sample(List.filled_by(plan.moves - 1, i => i + 1), plan.births)
  var workers = copy founders, births = List<Birth>(), solution = List<Move>()
  for turn, card in to_play {
    invariant solution.size == turn
    invariant workers.workers.size == founders.workers.size + births.size
    invariant births.size <= birth_moves.count(move => move <= turn)
    invariant every i, birth in births {
      1 <= birth.after_move <= turn and birth.parent < founders.workers.size + i
    }

    invariant every i, birth in births {
      every j in 0..i { births[j].after_move < birth.after_move }
    }

    worker = rng.below(workers.size())
    if hand[card].reach is :branch and not workers.has_children(worker) { return none }
    workers.make_polite(hand[card], worker)
    solution.push(Move { card, worker })
    if birth_moves.has(solution.size) {
      parent = rng.below(workers.size())
      if workers.workers[parent].niceness == 0 { return none }  // There's nothing to inherit.
      workers.add_child(parent)
      births.push(Birth { after_move: solution.size, parent })
    }
  }

  (Puzzle { founders, births, hand, move_limit: plan.moves, targets: workers.shares() }, solution)
}

// The cards are all different, and sorted so that their order gives nothing away.
fn deal(reach: Reach, count: Size, edit rng: Rng) -> List<Card> {
  rng.sample(card_steps, count).sorted().map(steps => Card { reach, steps })
}

fn is_interesting(puzzle: Puzzle, solution: [Move]) -> Bool {
  proved require rulebook.solves(puzzle, solution)

  order_matters = not puzzle.is_solved_by(solution.reversed())

  // If everyone became more polite, some of the moves would only cancel others.
  leaves_someone_at_zero =
    family_after(puzzle, solution).workers.any(worker => worker.niceness == 0)
  leaves_someone_at_zero
    and (order_matters or puzzle.births.is_empty())
    and puzzle.targets.all(target => target >= smallest_target)
}

fn family_after(puzzle: Puzzle, solution: [Move]) -> Family {
  proved require rulebook.solves(puzzle, solution)
  claim never panics

  // Everyone is there, with the niceness that the solution gives them. Hints show these.
  claim result.workers.size == puzzle.targets.size
  claim every id, worker in result.workers {
    worker.niceness == rulebook.niceness(puzzle, solution, id)
  }

  Game.replay(puzzle, solution).family
}

// The whole family, as the known solution leaves it.
pub fn Level.solved_family(self) -> Family { family_after(@puzzle, @solution) }
