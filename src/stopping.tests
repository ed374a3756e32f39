// The ways that play ends, and the last save, in the whole game.
import io
import sim
import ./main { plain_start, press, run_game, run_with, saved_file, warning }
import /test/keys { ctrl_c, level_1, level_2 }

with main

test "q quits, and the terminal is put back" {
  // If the q were lost, the program would rightly keep running.
  run_as_written()
  Stdin.after(2s, "q")
  expect run_game() == 0 and Terminal.mode is :normal
  expect Stdout.out.contains("After You")
}

test "Ctrl-C isn't a success" {
  run_as_written()
  Stdin.after(1s, ctrl_c)
  expect run_game() == 130
}

test "the terminal is put back after SIGTERM" {
  run_as_written()  // If the signal were lost, the program would rightly keep running.
  Signals.after(1s, :term)
  _ = run_game()
  expect Terminal.mode is :normal and Signals.exit_signal == :term
}

type Stop = key(Text) | signal(unix.SignalKind)

fn Stop.schedule(self, time: Duration) {
  match self {
    :key(key) => Stdin.after(time, key)
    :signal(signal) => Signals.after(time, signal)
  }
}

const usual_stops: List<Stop> = [:key("q"), :key(ctrl_c), :signal(:term), :signal(:hup)]

// By `man 7 signal`, each of these ends a program that doesn't catch it.
const other_fatal_signals: List<unix.SignalKind> = [
  :int,
  :quit,
  :usr1,
  :usr2,
  :alrm,
  :vtalrm,
  :prof,
  :xcpu,
  :io,
  :pwr,
  :rt0,
  :rt30,
]

const all_stops: List<Stop> = usual_stops + other_fatal_signals.map(signal => Stop.signal(signal))

// A game that can't save tries again on each second, so this is between two tries.
const time_to_meddle = 2100ms

// Types the keys after one second, and later meddles. The game is stopped a moment after that, so
// only its last save can meet what `meddle` did. `meddle` is given what was saved before the keys.
// Returns the exit code, and what `meddle` returned.
fn play_and_stop<R: Owned>(
  typed: Str,
  stop: Stop,
  meddle: concurrent fn(List<u8>) -> R,
) -> (u8, R) {
  before_the_keys = 500ms
  Stdin.after(1s, typed)
  stop.schedule(time_to_meddle + 1ms)
  tasks.all(run_game, () => {
    _ = tasks.sleep(before_the_keys)
    older = copy Fs.files.get(saved_file) else []
    _ = tasks.sleep(time_to_meddle - before_the_keys)
    meddle(older)
  })
}

type Meddling = older_copy | deleted | folder_deleted

fn Meddling.apply(self, older: [u8]) {
  match self {
    :older_copy => Fs.files[saved_file] = copy older
    :deleted => io.remove(saved_file) catch e { panic("{e}") }
    :folder_deleted => io.remove_tree("/home/me/.local/state/after-you") catch e { panic("{e}") }
  }
}

test "a win or a hint is saved again at the end, with my place, whatever became of the file" {
  run_as_written()
  (typed, stars, hints, number) = each((level_1, 3, 0, 2), ("h", 0, 1, 1))
  meddling = each(Meddling.all)
  _ = play_and_stop(typed, each(usual_stops), older => meddling.apply(older))
  next = plain_start()
  expect next.level.seed == 1 and next.level.number == number and next.hints() == hints
  expect next.progress.total(1) == stars and Log.lines.is_empty()
}

test "a level that was only opened is carried on with, though the file was deleted" {
  run_as_written()
  Env.arguments = ["--seed=1", "--level=4"]
  _ = play_and_stop("", :key("q"), older => Meddling.deleted.apply(older))
  expect plain_start().level.seed == 1 and plain_start().level.number == 4
}

table Press | keys: Str {
  first_win | level_1
  next_win  | level_2
  hint      | "h"
  next      | "n"
  undo      | "u"
  restart   | "r"
  list      | "l"
}

test "whatever is played and done to the file, ending saves all that the game knew" (
  presses: List<Press>,
  meddling: Meddling,
) {
  set_time_limit(5m)
  run_as_written()

  // However many keys there are, they're all played before the file is read.
  sim.set_max_delay(0ms)
  stop = each(all_stops)
  (_, known) = play_and_stop(presses.map(press => press.keys).join(""), stop, older => {
    saved = store.load() catch e { panic("{e}") }
    meddling.apply(older)

    // A fake signal that isn't caught doesn't kill the game, so this keeps it from running for
    // ever.
    Stdin.after(1s, "q")
    saved
  })

  if stop is :signal(signal) { expect Signals.exit_signal == signal }
  expect store.load().progress == known.progress and Log.lines.is_empty()
}

// Another game, which is stuck in the middle of a save for this long.
fn hold_the_file(time: Duration) {
  io.save_with(saved_file, add => {
    add(io.read(saved_file))
    _ = tasks.sleep(time)
  }) catch e {
    panic("{e}")
  }
}

test "the last save waits its turn, and more signals don't cut it short" {
  run_as_written()
  Signals.after(2500ms, each(unix.SignalKind.int, :term, :hup))
  _ = play_and_stop(level_1, each(usual_stops + [:signal(:int)]), older => {
    Fs.files[saved_file] = copy older
    hold_the_file(800ms)
  })

  expect store.load().progress.total(1) == 3
}

test "a game that's stuck in a save holds up the end for less than two seconds" {
  run_as_written()
  Stdin.after(1100ms, each("", "h", level_1))
  each(usual_stops).schedule(1500ms)
  _ = tasks.all(
    run_game,
    () => {
      _ = tasks.sleep(1s)
      hold_the_file(1m)
    },
    () => {
      _ = tasks.sleep(3s)
      expect Stdout.out.contains("To carry on")
    },
  )
}

test "a signal that only tells of something doesn't end the game" {
  run_as_written()
  Signals.after(1s, each(unix.SignalKind.winch, :chld, :cont, :urg))
  Stdin.after(2s, "q")
  expect run_game() == 0 and Signals.exit_signal is none
}

const not_understood =
  "after-you: progress wasn't saved: after-you/progress.json can't be understood"

test "quitting says so if the file was empty all along, or was emptied after the win" {
  run_as_written()
  if each(true, false) { Fs.files[saved_file] = [] }
  (key, code) = each(("q", 0), (ctrl_c, 130))
  expect play_and_stop(level_1, :key(key), _ => { Fs.files[saved_file] = [] }).0 == code
  expect Stdout.out.ends_with("To carry on, pass --seed 1 --level 2\n")
  expect Log.lines == [not_understood] and Fs.files[saved_file].is_empty()
}

test "it says nothing if the empty file is moved away just in time" {
  run_as_written()
  Fs.files[saved_file] = []
  expect play_and_stop(level_1, :key("q"), older => Meddling.deleted.apply(older)).0 == 0
  expect Log.lines.is_empty() and store.load().progress.total(1) == 3
}

table Obstacle | reason: Str? {
  nothing      | none
  damaged      | "after-you/progress.json can't be understood"
  denied       | "access is denied"
  disk_full    | "the disk is full"
  held_long    | "its file is busy, perhaps with a suspended game"
  held_a_bit   | none
}

test "however play ends, the win is saved, or else the shell is told once why it wasn't" {
  run_as_written()
  (obstacle, stop) = (each(Obstacle.all), each(all_stops))
  _ = play_and_stop(level_1, stop, older => {
    Fs.files[saved_file] = copy older
    match obstacle {
      :nothing => {}
      :damaged => Fs.files[saved_file].truncate(20)
      :denied => Fs.denied = [saved_file]
      :disk_full => Fs.free_bytes = 0
      :held_long => hold_the_file(1m)
      :held_a_bit => hold_the_file(500ms)
    }
  })

  if obstacle.reason is some(reason) {
    expect Log.lines == ["after-you: progress wasn't saved: {reason}"]
  } else {
    expect Log.lines.is_empty() and store.load().progress.total(1) == 3
  }
}

test "quitting says that the last save failed, even with nothing new to save" {
  run_as_written()
  code = run_with("--seed 1 --level 1", () => {
    Fs.files[saved_file] = []
    _ = tasks.sleep(3s)
    expect press("").contains("Level 1") and not Stdout.out.contains(warning)
  })

  expect code == 0 and Log.lines == [not_understood] and Fs.files[saved_file].is_empty()
  expect Stdout.out.ends_with("To carry on, pass --seed 1 --level 1\n")
}
