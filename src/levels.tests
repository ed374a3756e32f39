// Plays the solution as the spec describes it, with none of the game's code, and returns the shares
// in percent.
fn model_shares(level: Level) -> List<F64> {
  kernel_weights = [
    1024, 820, 655, 526, 423, 335, 272, 215, 172, 137, 110, 87, 70, 56, 45, 36, 29, 23, 18, 15,
  ]
  var parents = level.puzzle.founders.workers.map(worker => worker.ancestors.last())
  var nicenesses = List.filled(parents.size, 0)
  for turn, move in level.solution {
    card = level.puzzle.hand[move.card]
    var reached = Set.of([move.worker])
    for id, parent in parents {
      if card.reach is :branch and parent is some(above) and reached.has(above) { reached.add(id) }
    }

    for id in reached { nicenesses[id] = min(nicenesses[id] + card.steps, 19) }
    for birth in level.puzzle.births.filter(each => each.after_move == turn + 1) {
      parents.push(birth.parent)
      nicenesses.push(nicenesses[birth.parent])
    }
  }

  total = nicenesses.sum(niceness => kernel_weights[niceness])
  nicenesses.map(niceness => 100.0 * F64(kernel_weights[niceness]) / F64(total))
}

fn check(level: Level) {
  expect 1 <= level.solution.size <= level.puzzle.move_limit
  expect Set.of(level.solution.map(move => move.card)).size == level.solution.size
  expect Game.new(level.puzzle).status() == :playing

  reached = model_shares(level)
  expect reached.size == level.puzzle.targets.size
  for id, target in level.puzzle.targets { expect (reached[id] - F64(target) / 10.0).abs() < 0.051 }
}

test "in a plain model, each level's solution reaches its targets within the limit" {
  for seed in 0..30 {
    for number in 1..=10 { check(generate(u32(seed), number)) }
  }
}

test "so does that of any seed" (seed: u32, number: u8) { check(generate(seed, 1 + number % 10)) }

test "levels grow until the ninth, and then stay that size" {
  puzzles = List.filled_by(10, i => generate(1, i + 1).puzzle)
  expect puzzles.map(puzzle => puzzle.targets.size) == [2, 3, 4, 4, 5, 6, 6, 7, 7, 7]
  expect puzzles.map(puzzle => puzzle.move_limit) == [1, 2, 2, 2, 3, 3, 4, 4, 5, 5]
}

test "the largest seed and level number work too" {
  check(generate(u32.max_value(), highest_level))
}

test "a seed repeats its levels, and other seeds and numbers give others" {
  expect generate(7, 9).puzzle == generate(7, 9).puzzle
  expect generate(7, 9).puzzle != generate(8, 9).puzzle
  expect generate(7, 9).puzzle != generate(7, 10).puzzle
}

test "branches come in at level 3, and births at level 4" {
  number = each(1..=4)
  puzzle = generate(1, number).puzzle
  expect puzzle.hand.any(card => card.reach is :branch) == (number == 3)
  expect puzzle.births.is_empty() == (number < 4)
}
