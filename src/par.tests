test "the first ten levels of seed 1 have these pars" {
  expect List.filled_by(10, i => of(levels.generate(1, i + 1))) == [1, 2, 2, 2, 3, 3, 4, 4, 5, 4]
}

test "par may be under the known solution, which stays as it was" {
  level = levels.generate(3, 9)
  expect of(level) == 4 and level.solution.size == 5 and level.puzzle.move_limit == 5
}
