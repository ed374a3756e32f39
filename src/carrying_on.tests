// Which seed and level the game opens, and what it says to carry on with.
import ./main { ends_at, keys_to_win_the_highest_level, run_game }
import /test/keys { down, level_1, level_2, up }

with main

test "quitting says how to carry on" {
  run_as_written()
  (typed, number) = each(("q", 1), ("{level_1}q", 2))
  Stdin.after(1s, typed)
  expect run_game() == 0 and Stdout.out.ends_with("To carry on, pass --seed 1 --level {number}\n")
}

test "the options to carry on with are accepted, even after the highest level" {
  run_as_written()
  Env.arguments = ["--seed=1", "--level=4294967295"]
  Stdin.after(1s, "{keys_to_win_the_highest_level()}q")
  expect run_game() == 0

  printed = Stdout.out.utf8_lossy()
  advice = printed.cut_text("To carry on, pass ").1 else panic("it didn't say")
  Env.arguments = advice.words().map(word => copy word)
  Stdin.after(1s, "q")
  expect run_game() == 0
}

test "it carries on with the seed last opened, at its first unwon level from the one last opened" {
  run_as_written()
  expect ends_at("--seed 1", "{level_1}n{level_2}l{up}\r") == (1, 1)
  expect ends_at("") == (1, 3)

  (other, number) = ends_at("--new")
  expect other != 1 and number == 1
  expect ends_at("--level 6") == (other, 6)
  expect ends_at("--seed 1") == (1, 3)
  expect ends_at("", "l{down}l") == (1, 3)
  expect ends_at("--seed {other}") == (other, 6)
}

test "carrying on goes round from the highest level" {
  run_as_written()
  _ = ends_at("--seed 1", level_1)
  expect ends_at("--level 4294967295", keys_to_win_the_highest_level()) == (1, 1)
  expect ends_at("") == (1, 2)
}

test "--new doesn't take a seed that's been played, even if chance picks one" {
  run_as_written()
  for seed in [7, 8] { _ = ends_at("--seed {seed}") }
  Random.below.answer_next(7)
  expect ends_at("--new --level 2") == (9, 2)
}
