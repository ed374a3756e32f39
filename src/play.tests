// How keys reach the workers, the saved progress and the screen, in the whole game.
import unix { Process }
import ./levels
import ./main {
  ends_at, keys_to_win_the_highest_level, press, run_game, run_with, saved_file, warning,
}
import /test/keys { ctrl_c, ctrl_z, down, level_1 }

with main

test "a move reaches the workers, and a restart or a new level replaces them" {
  run_as_written()
  Stdin.after(1s, "\r")
  Stdin.after(2s, "r{level_1}")
  Stdin.after(3s, "n")
  Stdin.after(4s, "q")
  expect run_game() == 0 and Exec.calls.size == 3
  expect Exec.stdin_of(0) == "child 0 1\nnice 0 1\n"
  expect Exec.stdin_of(1) == "child 0 1\nnice 1 4\n"
  expect Exec.signals.count(signal => signal == :kill) >= 3
}

test "an undo replaces the workers, who are given just the moves that remain" {
  run_as_written()
  Env.arguments = ["--seed=1", "--level=4"]
  Stdin.after(1s, "u{down}\r\r")
  Stdin.after(2s, "u")
  Stdin.after(3s, "uu{keys.right}\r")
  Stdin.after(4s, "q")
  expect run_game() == 0 and Exec.calls.size == 3

  founders = "child 0 1\nchild 0 2\n"
  expect Exec.stdin_of(0) == "{founders}nice 1 2\nchild 1 3\nnice 1 6\n"
  expect Exec.stdin_of(1) == "{founders}nice 1 2\nchild 1 3\n"
  expect Exec.stdin_of(2) == "{founders}nice 1 4\nchild 1 3\n"
  expect Exec.signals.count(signal => signal == :kill) >= 3
}

test "if it's started below 0, its workers still start at 0" {
  run_as_written()
  Process.niceness = -5
  Stdin.after(1s, "q")
  expect run_game() == 0 and Exec.start_settings[0].priority == 0 and Process.niceness == -5
}

test "the workers rest while the game is suspended" {
  run_as_written()
  Stdin.after(1s, ctrl_z)
  Stdin.after(2s, "q")
  expect run_game() == 0 and Exec.signals.starts_with([:stop, :cont])
}

test "a win is saved even if u comes hard on its heels" {
  run_as_written()
  expect ends_at("--seed 1", "{level_1}u") == (1, 1) and store.load().progress.total(1) == 3
}

test "q, Ctrl-C and Ctrl-Z work in the list" {
  run_as_written()
  (key, code) = each(("q", 0), (ctrl_c, 130))
  Stdin.after(1s, "l{ctrl_z}")
  Stdin.after(2s, key)
  expect run_game() == code and Exec.signals.starts_with([:stop, :cont]) and Exec.calls.size == 1
}

// The numbers of the terminal's modes that this output turns on, as `ESC [ ? 25 h` does.
fn modes_turned_on(output: Str) -> List<Text> {
  output.split_text("\x1b[?").list()[1..].flat_map(rest => {
    end = rest.skip(0, ascii_set("0123456789;"))
    if rest[end..].starts_with("h") { rest[..end].split(';').map(mode => copy mode) } else { [] }
  })
}

test "it never turns on the terminal's mouse reports" {
  run_as_written()
  for second, key in ["l", "l", ctrl_z, level_1, "q"] { Stdin.after(1s * (second + 1), key) }
  expect run_game() == 0

  modes = modes_turned_on(Stdout.out.utf8_lossy())
  expect modes.count(mode => mode == "1049") == 2  // the full screen, at the start and after `fg`
  expect not modes.any(mode => mode is "1000" | "1002" | "1003" | "1006")
}

test "progress that couldn't be saved is saved within a second of when it can be, or on quitting" {
  run_as_written()
  Fs.free_bytes = 0
  Stdin.after(1s, level_1)
  Stdin.after(each(5200ms, 1m), "q")
  _ = tasks.all(run_game, () => {
    _ = tasks.sleep(5100ms)
    expect Fs.files.is_empty()
    Fs.free_bytes = 1_000_000
    _ = tasks.sleep(1s)
    expect store.load().progress.total(1) == 3
  })

  expect Stdout.out.contains("Progress isn't being saved: ")
}

test "h does nothing once the level is lost or won" {
  run_as_written()
  _ = run_with("--seed 1 --level 1", () => {
    expect press("\r").contains("Out of moves")
    after_a_loss = press("hu")
    expect press(level_1).contains("You earned 3 stars.")
    after_a_win = press("hr")
    for screen in [after_a_loss, after_a_win] {
      expect not screen.contains("aim") and screen.contains("You can earn up to 3 stars.")
    }
  })

  expect store.load().progress.of(levels.LevelId { seed: 1, number: 1 }).hints == 0
}

test "the hints win the highest level, and n then opens level 1" {
  run_as_written()
  _ = run_with("--seed 1 --level 4294967295", () => {
    moves = "+2 one on Eli, then +4 branch on Bea, then +3 branch on Bea, then +1 branch on Bea, then +3 one on Cy."
    expect press("hhhhhh").words().list().join(" ").contains("From the start: {moves}")
    expect press(keys_to_win_the_highest_level()).contains("You earned 1 star")
    expect press("n").contains("Level 1  seed 1 ")

    list = press("l").words().list().join(" ")
    for number in 1..=9 { expect list.contains("Level {number} not won") }
    expect list.contains("Level 4294967295 1 star") and list.contains("Total: 1 star")
  })

  expect Stdout.out.ends_with("To carry on, pass --seed 1 --level 1\n")
}

test "hints that couldn't be read don't count against a win, but do against the next" {
  run_as_written()
  _ = ends_at("--seed 1 --level 1", "hh")
  with_hints = replace(edit Fs.files[saved_file], [])
  _ = run_with("--seed 1 --level 1", () => {
    at_first = press("")
    expect at_first.contains(warning) and not at_first.contains("aim")
    expect press(level_1).contains("You earned 3 stars.")

    Fs.files[saved_file] = copy with_hints
    _ = tasks.sleep(1s)
    mended = press("")
    expect not mended.contains(warning) and mended.contains("You earned 3 stars.")

    replay = press("r")
    expect replay.contains("Best: 3 stars. You can earn up to 1 star.")
    expect replay.contains("From the start: +4 one on Bea.")
  })
}
