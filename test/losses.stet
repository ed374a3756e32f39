// Plays the built program, meddles with its progress, and checks that nothing is lost unsaid.
import exec
import file_details
import io
import tasks
import unix { SignalKind }
import /src/levels { LevelNumber }
import ./keys { ctrl_l, ctrl_s, down }
import ./machine { program }
import ./playing { Player, Stop, bea, forget_progress, saved_file, usual_stops }

// Starts afresh, and wins seed 1's first level. Returns what was saved before the win too.
fn win_the_first_level() -> (Player, List<u8>) {
  forget_progress()
  var player = Player.start(1, 1)
  older = io.read(saved_file)
  player.play_one(4, bea)
  player.sees("You earned 3 stars")
  (player, older)
}

fn check_the_win_was_kept() {
  if not io.read_text(saved_file).contains(`"stars":3`) { panic("the win was lost") }
  var next = Player.start(1, 2, "{program()}")
  next.press("l", "Level 1  3 stars")
}

const carry_on = "To carry on, pass --seed 1 --level 2"

// Ends a game, which has to leave just these lines on the shell's screen.
fn end_with(edit player: Player, how: Stop, last_words: [Str]) {
  player.stop(how)
  if how is not :closed_terminal {
    player.wait_for("just {last_words}", screen => screen.trim().lines() == last_words)
  }

  player.check_ended(how)
}

fn a_win_outlasts_an_older_copy(how: Stop) {
  var (player, older) = win_the_first_level()
  io.save(saved_file, older)
  end_with(edit player, how, [carry_on])
  check_the_win_was_kept()
}

// The terminal takes no more output, since it's been told to stop or else nobody reads it.
fn a_win_outlasts_a_stalled_terminal(is_stopped: Bool, signal: SignalKind) {
  var (player, older) = win_the_first_level()
  io.save(saved_file, older)
  if is_stopped {
    :ok(found) = Exec.modes(player.terminal) else panic("it has no terminal")
    var modes = copy found
    modes.set([:ixon], true)
    _ = Exec.set_modes(player.terminal, modes)
    player.terminal.add(ctrl_s)
  }

  // Ctrl-L draws the whole screen again.
  for _ in 0..if is_stopped { 0 } else { 100 } {
    player.terminal.add(ctrl_l)
    _ = tasks.sleep(10ms)
  }

  _ = tasks.sleep(1s)

  player.stop(:signal(signal))
  _ = exec.wait_for_end(player.child)
  check_the_win_was_kept()
}

fn only_a_rare_signal_ends_a_game_that_ignores_it() {
  forget_progress()
  script = `trap "" TERM HUP USR1; exec "$PROGRAM" --seed 1 --level 1`
  var player = Player.start(1, 1, "sh -c {exec.any_argument(script)}")
  older = io.read(saved_file)
  for signal in [SignalKind.term, :hup] { _ = Exec.signal(player.child, signal, false) }
  player.play_one(4, bea)
  player.sees("You earned 3 stars")
  io.save(saved_file, older)
  end_with(edit player, :signal(:usr1), [carry_on])
  check_the_win_was_kept()
}

fn a_deleted_file_is_saved_again(how: Stop, deleted: Path) {
  var (player, _) = win_the_first_level()
  io.remove_tree(deleted)
  end_with(edit player, how, [carry_on])
  check_the_win_was_kept()
}

fn moving_a_damaged_file_away_keeps_my_place() {
  var (player, _) = win_the_first_level()
  player.press("n", "Level 2 ")
  io.save(saved_file, io.read(saved_file)[..20])
  player.press("h", "Progress isn't being saved")
  io.rename(saved_file, "state/damaged.json")
  player.wait_for("no warning", screen => not screen.contains("isn't being saved"))
  player.kill()

  player = Player.start(1, 2, "{program()}")
  player.sees("niceness to aim for")
  player.press("l", "Level 1  3 stars")
}

fn quitting_opens_nothing(seed: u32, number: LevelNumber) {
  forget_progress()
  var first = Player.start(1, 1)
  var second = Player.start(seed, number)
  first.play_one(4, bea)
  first.sees("You earned 3 stars")
  second.quit()
  first.quit()

  var next = Player.start(seed, number, "{program()}")
  next.quit()
}

fn a_forgotten_seed_is_opened_by_its_next_save() {
  var (first, _) = win_the_first_level()
  io.remove(saved_file)
  var second = Player.start(2, 3)
  second.press("h", "niceness to aim for")
  second.quit()
  first.quit()
  check_the_win_was_kept()
  second = Player.start(2, 3, "{program()} --seed 2")
  second.sees("niceness to aim for")
}

fn a_level_thats_saved_late_counts_as_opened_then() {
  forget_progress()
  var first = Player.start(1, 1)
  var second = Player.start(2, 3)
  both_opened = io.read(saved_file)
  io.save(saved_file, "")
  first.press("l{down.repeat(4)}\r", "Level 5  seed 1 ")
  first.sees("Progress isn't being saved")
  io.save(saved_file, both_opened)
  first.wait_for("no warning", screen => not screen.contains("isn't being saved"))
  first.quit()
  second.quit()

  var next = Player.start(1, 5, "{program()}")
  next.quit()
  next = Player.start(2, 3, "{program()} --seed 2")
  next.quit()
}

fn the_folder_can_be_a_link() {
  forget_progress()
  for folder in ["state", "elsewhere"] { io.make_folders("./{folder}") }
  file_details.make_symlink("../elsewhere", "state/after-you")
  var player = Player.start(1, 1)
  player.play_one(4, bea)
  player.sees("You earned 3 stars")
  if player.screen().contains("isn't being saved") { panic("it warned: {player.screen()}") }
  end_with(edit player, :key("q"), [carry_on])
  if file_details.link_target("state/after-you") != "../elsewhere" { panic("the link changed") }
  if io.list_names("elsewhere") != ["progress.json"] { panic("the folder has other files") }
  check_the_win_was_kept()
}

fn the_shell_is_told_of_a_failed_save(how: Stop) {
  var (player, _) = win_the_first_level()
  io.save(saved_file, "")
  warning = "after-you: progress wasn't saved: after-you/progress.json can't be understood"
  end_with(edit player, how, [warning, carry_on])
  if not io.read(saved_file).is_empty() { panic("the empty file was changed") }
}

// The options to start a game in this folder, with a relative XDG_STATE_HOME.
fn in_folder(folder: Path, home: Setting) -> exec.Start {
  io.make_folders(folder)
  settings = [
    exec.EnvVar { name: "XDG_STATE_HOME", value: "state" },
    exec.EnvVar { name: "HOME", value: home },
  ]
  exec.Start { ..playing.on_a_terminal(), folder, settings }
}

fn win_in(folder: Path, home: Setting) -> Player {
  var player = Player.start(1, 1, options: in_folder(folder, home))
  player.play_one(4, bea)
  player.sees("You earned 3 stars")
  player
}

fn check_empty(folder: Path) {
  if not io.list_names(folder).is_empty() { panic("the game wrote in {folder}") }
}

fn the_working_folder_makes_no_difference() {
  home: Setting = "{machine.working_folder()}/home"
  var player = win_in("first", home)
  check_empty("first")
  end_with(edit player, :key("q"), [carry_on])
  player = Player.start(1, 2, "{program()}", in_folder("second", home))
  player.quit()
  check_empty("second")
  if not io.exists("home/.local/state/after-you/progress.json") { panic("it isn't under HOME") }

  reason = "no absolute path in XDG_STATE_HOME or HOME"
  player = win_in("first", "home")
  player.sees("Progress isn't being saved: {reason}")
  end_with(edit player, :key("q"), ["after-you: progress wasn't saved: {reason}", carry_on])
  check_empty("first")
}

fn main() {
  if playing.skip_if_unplayable() { return }
  playing.leave_the_last_processor()

  for how in usual_stops { a_win_outlasts_an_older_copy(how) }
  a_win_outlasts_a_stalled_terminal(true, :term)
  a_win_outlasts_a_stalled_terminal(false, :usr1)
  for signal in [SignalKind.usr1, :xcpu] { a_win_outlasts_an_older_copy(:signal(signal)) }
  only_a_rare_signal_ends_a_game_that_ignores_it()
  for how in usual_stops {
    a_deleted_file_is_saved_again(how, saved_file)
    a_deleted_file_is_saved_again(how, "state/after-you")
  }

  moving_a_damaged_file_away_keeps_my_place()
  quitting_opens_nothing(2, 3)
  quitting_opens_nothing(1, 4)
  a_forgotten_seed_is_opened_by_its_next_save()
  a_level_thats_saved_late_counts_as_opened_then()
  the_folder_can_be_a_link()
  for how in usual_stops { the_shell_is_told_of_a_failed_save(how) }
  the_working_folder_makes_no_difference()
}
