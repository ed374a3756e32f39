// Plays the built program, and checks its stars and the progress that it saves.
import exec
import io
import unix { Process }
import /src/family { Card, Steps, WorkerId }
import /src/levels { LevelNumber }
import ./keys { down, up }
import ./machine { program }
import ./playing {
  Player, ada, bea, check_refused, cy, dot, flo, forget_progress, saved_file, state_home,
  works_here,
}

// This and the long way are for seed 3's level 9.
fn play_the_short_way(edit player: Player) {
  player.play_one(2, bea)
  player.play_one(3, dot)
  player.play(Card { reach: :branch, steps: 2 }, cy)
  player.play(Card { reach: :branch, steps: 3 }, flo)
}

fn play_the_long_way(edit player: Player) {
  player.play_one(3, dot)
  player.play_one(2, cy)
  player.play_one(1, bea)
  player.play(Card { reach: :branch, steps: 1 }, bea)
  player.play(Card { reach: :branch, steps: 3 }, flo)
}

fn stars_follow_par_and_hints() {
  forget_progress()
  var player = Player.start(3, 9)
  player.sees("par 4  5 moves left")
  play_the_long_way(edit player)
  player.sees("You earned 2 stars")
  for (typed, earned) in [("r", "3 stars"), ("rhh", "1 star")] {
    player.state.restart()
    player.replace_family(typed)
    play_the_short_way(edit player)
    player.sees("You earned {earned}")
    player.sees("Best: 3 stars")
  }
}

fn what_was_shown_outlasts_a_kill() {
  forget_progress()
  var player = Player.start(1, 4)
  player.press("h", "aim 4")
  player.kill()

  player = Player.start(1, 4, "{program()}")
  player.sees("aim 4")
  player.play_one(4, bea)
  player.play_one(2, dot)
  player.sees("You earned 2 stars")
  player.kill()

  player = Player.start(1, 5, "{program()}")
  if player.screen().contains("aim") { panic("level 5 has level 4's hint") }
  player.press("l", "Level 4  2 stars")
}

fn it_carries_on_where_it_left_off() {
  forget_progress()
  var player = Player.start(1, 1, "{program()} --seed 1")
  player.play_one(4, bea)
  player.state.next_level()
  player.replace_family("n")
  player.play_one(1, ada)
  player.play_one(4, cy)
  player.terminal.add("l")
  for text in ["Level 1  3 stars", "▸ Level 2  3 stars", "Level 9  not won", "Total: 6 "] {
    player.sees(text)
  }

  player.press("l", "Solved!")
  player.state.open(1)
  player.replace_family("l{up}\r")
  player.quit()
  player = Player.start(1, 3, "{program()}")
  player.quit()

  // Every seed's first level has the same family.
  player = Player.spawn("{program()} --new", playing.on_a_terminal())
  player.check_family()
  title = player.screen()
  [_, _, _, "Level", "1", "seed", digits, ..] = title.words().list() else panic("it's not level 1")
  seed = u32(digits.to_int() else panic("{digits} isn't a seed"))
  if seed == 1 { panic("--new took a seed that's been played") }
  player.quit()
  player = Player.start(seed, 6, "{program()} --level 6")
  player.quit()
  player = Player.start(1, 3, "{program()} --seed 1")
  player.quit()
}

fn plays_without_saving() {
  var player = Player.start(1, 1, "{program()} --seed 1")
  player.sees("Progress isn't being saved: ")
  player.play_one(4, bea)
  player.sees("You earned 3 stars")
  player.press("l", "Level 1  3 stars")
  player.sees("Progress isn't being saved: ")
  player.quit()
}

fn what_isnt_progress_is_left_untouched() {
  forget_progress()
  var earlier = Player.start(1, 1)
  earlier.quit()
  names = io.list_names("state/after-you")
  if names.is_empty() { panic("there's no progress to damage") }
  for name in names { io.save("state/after-you/{name}", "not progress") }
  plays_without_saving()
  if io.list_names("state/after-you") != names { panic("the folder has other files now") }
  for name in names {
    if io.read_text("state/after-you/{name}") != "not progress" { panic("{name} was changed") }
  }

  io.remove(saved_file)
  if works_here("mkfifo state/after-you/progress.json") { plays_without_saving() }

  forget_progress()
  io.save("state", "not a folder")
  plays_without_saving()
  if io.read_text("state") != "not a folder" { panic("the file was changed") }
  io.remove("state")
}

fn the_list_leaves_the_attempt_alone() {
  forget_progress()
  var player = Player.start(1, 4)
  player.play_one(4, bea)
  player.check_family()
  pids = player.pids()
  player.press("l{down}hr", "▸ Level 5")
  player.press("l", "1 move left")
  screen = player.screen()
  if player.pids() != pids or screen.contains("aim") or not screen.contains("▸ ├ Bea") {
    panic("the attempt became {screen}")
  }

  player.play_one(2, dot)
  player.sees("You earned 3 stars")
}

fn two_games_keep_the_best_stars() {
  forget_progress()
  var first = Player.start(3, 9)
  var second = Player.start(3, 9)
  play_the_short_way(edit first)
  first.sees("You earned 3 stars")
  play_the_long_way(edit second)
  second.sees("You earned 2 stars")
  second.state.open(1)
  second.replace_family("l{down}\r")
  second.play_one(4, bea)
  second.quit()
  first.quit()

  var next = Player.start(3, 2, "{program()}")
  next.terminal.add("l")
  for text in ["Level 1  3 stars", "Level 9  3 stars", "Total: 6 "] { next.sees(text) }
}

fn another_games_hints_count() {
  forget_progress()
  var first = Player.start(1, 4)
  var second = Player.start(1, 4)
  first.press("hh", "From the start")
  second.play_one(4, bea)
  second.play_one(2, dot)
  second.sees("You earned 1 star")
}

fn only_play_makes_the_folder() {
  forget_progress()
  check_exit("{program()} --new --seed 1", 2)
  check_exit("{program()} --help", 0)
  check_exit("{program()}", 1)
  if Process.priority() is :ok(0) {
    check_refused(
      "nice -n 1 {exec.any_argument(program())}",
      "it was started at 1, but has to start at niceness 0",
    )
  }

  if io.exists("state") { panic("a run that didn't reach play made the folder") }
}

// Runs a command with no terminal.
fn check_exit(command: exec.Command, expected: Int) {
  options = exec.Start { output: :pipe, error: :pipe, settings: [state_home()] }
  :started(child) = exec.start(command, options) else panic("it didn't start")
  :exited(code) = exec.wait_for_end(child) else panic("it didn't exit")
  if code != expected { panic("it exited with {code}, and not {expected}") }
}

fn the_list_has_every_level_that_was_opened() {
  forget_progress()
  for number in 10..=40 {
    var brief = Player.spawn("{program()} --seed 1 --level {number}", playing.on_a_terminal())
    brief.sees("Level {number} ")
    brief.kill()
  }

  var player = Player.start(1, 4294967295, "{program()} --level 4294967295")
  player.press("l", "▸ Level 4294967295 ")
  for number in 1..=40 {
    player.sees("Total: 0 ")
    player.press(down, "▸ Level {number} ")
  }

  player.press(down, "▸ Level 4294967295 ")
}

fn main() {
  if playing.skip_if_unplayable() { return }
  playing.leave_the_last_processor()

  stars_follow_par_and_hints()
  what_was_shown_outlasts_a_kill()
  it_carries_on_where_it_left_off()
  what_isnt_progress_is_left_untouched()
  the_list_leaves_the_attempt_alone()
  two_games_keep_the_best_stars()
  another_games_hints_count()
  only_play_makes_the_folder()
  the_list_has_every_level_that_was_opened()
}
