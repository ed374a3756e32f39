// These tests run the real main on a fake terminal. Time is simulated, so waiting takes no time.
import exec { FakeExec, FakeStreams, Script, Scripts }
import sim
import sockets { FakeSignals }
import system { FakeDisk, FakeEnv, FakeLog, FakeStdin, FakeStdout }
import tasks
import unix { FakeProcess, FakeTerminal }
import extra/tui
import /test/keys { ctrl_c, ctrl_z, down, level_1, level_2, up }

fn fake_workers() -> FakeExec {
  var programs = FakeExec.new()
  programs.register("/proc/self/exe", Script { steps: [:stdout("hello 0 70\n"), :read_to_end] })
  programs
}

with Env = FakeEnv { vars: Map.of_pairs([("HOME", "/home/me")]), arguments: ["--seed", "1"] },
  Exec, Scripts = fake_workers(),
  Net = FakeStreams.new(),
  Process, ProcessControl = FakeProcess.new(),
  Fs, Disk, FileInfo, FileControl = FakeDisk.new(),
  Log = FakeLog.new(),
  Signals = FakeSignals.new(),
  Stdin = FakeStdin { input: [], stays_open: true },
  Stdout, Console = FakeStdout.new(),
  Terminal = FakeTerminal.new()

test "q quits, and the terminal is put back" {
  // If the q were lost, the program would rightly keep running.
  run_as_written()
  Stdin.after(2s, "q")
  expect main() == 0 and Terminal.mode is :normal
  expect Stdout.out.contains("After You")
}

test "Ctrl-C isn't a success" {
  run_as_written()
  Stdin.after(1s, ctrl_c)
  expect main() == 130
}

test "the terminal is put back after SIGTERM" {
  run_as_written()  // If the signal were lost, the program would rightly keep running.
  Signals.after(1s, :term)
  _ = main()
  expect Terminal.mode is :normal and Signals.exit_signal == :term
}

test "it says so if there's no terminal" {
  Terminal.attached = false
  expect main() == 1 and Log.lines.any(line => line.contains("can't use the terminal"))
}

test "a move reaches the workers, and a restart or a new level replaces them" {
  run_as_written()
  Stdin.after(1s, "\r")
  Stdin.after(2s, "r{level_1}")
  Stdin.after(3s, "n")
  Stdin.after(4s, "q")
  expect main() == 0 and Exec.calls.size == 3
  expect Exec.stdin_of(0) == "child 0 1\nnice 0 1\n"
  expect Exec.stdin_of(1) == "child 0 1\nnice 1 4\n"
  expect Exec.signals.count(signal => signal == :kill) >= 3
}

test "an undo replaces the workers, who are given just the moves that remain" {
  run_as_written()
  Env.arguments = ["--seed=1", "--level=4"]
  Stdin.after(1s, "u{down}\r\r")
  Stdin.after(2s, "u")
  Stdin.after(3s, "uu{keys.right}\r")
  Stdin.after(4s, "q")
  expect main() == 0 and Exec.calls.size == 3

  founders = "child 0 1\nchild 0 2\n"
  expect Exec.stdin_of(0) == "{founders}nice 1 2\nchild 1 3\nnice 1 6\n"
  expect Exec.stdin_of(1) == "{founders}nice 1 2\nchild 1 3\n"
  expect Exec.stdin_of(2) == "{founders}nice 1 4\nchild 1 3\n"
  expect Exec.signals.count(signal => signal == :kill) >= 3
}

// The numbers that Linux gives some of its scheduling policies.
table Policy | number: Int {
  normal     | 0
  batch      | 3
  idle       | 5
}

const policy_refusal = "after-you: it was started under a scheduling policy that ignores niceness, but has to start under the normal or batch policy"

// The policy is field 41 in `man proc`, just after the real-time priority.
fn set_policy(number: Int, priority: u8 = 0) {
  first =
    "4242 (a) (b 1) R 2000 2000 1522 0 -1 4194304 101 0 0 0 0 0 0 0 20 0 1 0 36663 3133440 382"
  middle = "18446744073709551615 9400 9500 1407 0 0 0 0 0 0 0 0 0 17 3"
  line = "{first} {middle} {priority} {number} 0 0 0 9600 9700 9800 1408 1409 1409 1410 0\n"
  Fs.files["/proc/self/stat"] = line.into_bytes()
}

// This goes past the policies that Linux has today.
type PolicyNumber = Int where 0 <= it <= 9
type BelowZero = Int where -20 <= it <= -1

fn check_refused(message: Str) {
  expect main() == 1 and Log.lines == [message]
  expect Exec.calls.is_empty() and Stdout.out.is_empty() and not Terminal.has_set_mode
}

test "above niceness 0 it won't start, whatever its policy, and whether or not that's known" (
  policy: PolicyNumber,
  priority: u8,
) {
  run_as_written()
  if each(true, false) { set_policy(policy, priority) }
  niceness = each(1..=19)
  Process.niceness = niceness
  Stdin.after(1s, "q")
  check_refused("after-you: it was started at {niceness}, but has to start at niceness 0")
}

test "at 0 or below, it starts just under the policies that heed niceness" (
  below_zero: BelowZero,
  priority: u8,
) {
  run_as_written()
  policy: PolicyNumber = each(0..=9)
  set_policy(policy, priority)
  Process.niceness = each(0, below_zero)
  Stdin.after(1s, "q")
  if [Policy.normal.number, Policy.batch.number].has(policy) {
    expect main() == 0 and Exec.calls.size == 1
  } else {
    check_refused(policy_refusal)
  }
}

type BadStat = missing | denied | cut_short

test "it starts if its policy can't be found out" {
  run_as_written()
  set_policy(Policy.idle.number)
  match each(BadStat.all) {
    :missing => Fs.read.answer_next(:failed(:missing))
    :denied => Fs.read.answer_next(:failed(:denied))
    :cut_short => Fs.files["/proc/self/stat"].truncate(90)
  }

  Stdin.after(1s, "q")
  expect main() == 0 and Exec.calls.size == 1
}

test "a bad option is reported ahead of the policy" {
  run_as_written()
  set_policy(Policy.idle.number)
  Env.arguments = ["--level=0"]
  expect main() == 2 and not Log.lines.has(policy_refusal)
}

test "if it's started below 0, its workers still start at 0" {
  run_as_written()
  Process.niceness = -5
  Stdin.after(1s, "q")
  expect main() == 0 and Exec.start_settings[0].priority == 0 and Process.niceness == -5
}

test "the workers rest while the game is suspended" {
  run_as_written()
  Stdin.after(1s, ctrl_z)
  Stdin.after(2s, "q")
  expect main() == 0 and Exec.signals.starts_with([:stop, :cont])
}

test "quitting says how to carry on" {
  run_as_written()
  (typed, number) = each(("q", 1), ("{level_1}q", 2))
  Stdin.after(1s, typed)
  expect main() == 0 and Stdout.out.ends_with("To carry on, pass --seed 1 --level {number}\n")
}

fn keys_to_win_the_highest_level() -> Text {
  var state = App.new(1, 4294967295)
  keys.solve(edit state)
}

test "the options to carry on with are accepted, even after the highest level" {
  run_as_written()
  Env.arguments = ["--seed=1", "--level=4294967295"]
  Stdin.after(1s, "{keys_to_win_the_highest_level()}q")
  expect main() == 0

  printed = Stdout.out.utf8_lossy()
  advice = printed.cut_text("To carry on, pass ").1 else panic("it didn't say")
  Env.arguments = advice.words().map(word => copy word)
  Stdin.after(1s, "q")
  expect main() == 0
}

test "a level or a seed that's out of range is refused" {
  run_as_written()
  Env.arguments = [each("--level=0", "--level=4294967296", "--seed=-1")]
  expect main() == 2 and Exec.calls.is_empty()
}

// Runs the game with these keys and then q, and returns the seed and level of its last line.
fn ends_at(arguments: Str, typed: Str = "") -> (Int, Int) {
  Env.arguments = arguments.words().map(word => copy word)
  Stdin.after(1s, "{typed}q")
  expect main() == 0

  printed = Stdout.out.utf8_lossy()
  [.., "--seed", seed, "--level", number] = printed.words().list() else panic("it didn't say")
  (seed.to_int() else panic("no seed"), number.to_int() else panic("no level"))
}

test "it carries on with the seed last opened, at its first unwon level from the one last opened" {
  run_as_written()
  expect ends_at("--seed 1", "{level_1}n{level_2}l{up}\r") == (1, 1)
  expect ends_at("") == (1, 3)

  (other, number) = ends_at("--new")
  expect other != 1 and number == 1
  expect ends_at("--level 6") == (other, 6)
  expect ends_at("--seed 1") == (1, 3)
  expect ends_at("", "l{down}l") == (1, 3)
  expect ends_at("--seed {other}") == (other, 6)
}

test "a win is saved even if u comes hard on its heels" {
  run_as_written()
  expect ends_at("--seed 1", "{level_1}u") == (1, 1) and store.load().progress.total(1) == 3
}

test "carrying on goes round from the highest level" {
  run_as_written()
  _ = ends_at("--seed 1", level_1)
  expect ends_at("--level 4294967295", keys_to_win_the_highest_level()) == (1, 1)
  expect ends_at("") == (1, 2)
}

test "--new doesn't take a seed that's been played, even if chance picks one" {
  run_as_written()
  for seed in [7, 8] { _ = ends_at("--seed {seed}") }
  Random.below.answer_next(7)
  expect ends_at("--new --level 2") == (9, 2)
}

table FalseStart | exit_code: u8 {
  bad_options    | 2
  too_polite     | 1
  idle_policy    | 1
  no_terminal    | 1
}

// --help ends the whole process, so test/progress.stet tries that.
test "a run that doesn't reach play writes nothing" {
  run_as_written()
  reason = each(FalseStart.all)
  match reason {
    :bad_options => Env.arguments = ["--new", "--seed", "1"]
    :too_polite => Process.niceness = 1
    :idle_policy => set_policy(Policy.idle.number)
    :no_terminal => Terminal.attached = false
  }

  expect main() == reason.exit_code and Fs.changes_tried == 0
}

test "q, Ctrl-C and Ctrl-Z work in the list" {
  run_as_written()
  (key, code) = each(("q", 0), (ctrl_c, 130))
  Stdin.after(1s, "l{ctrl_z}")
  Stdin.after(2s, key)
  expect main() == code and Exec.signals.starts_with([:stop, :cont]) and Exec.calls.size == 1
}

// The numbers of the terminal's modes that this output turns on, as `ESC [ ? 25 h` does.
fn modes_turned_on(output: Str) -> List<Text> {
  output.split_text("\x1b[?").list()[1..].flat_map(rest => {
    end = rest.skip(0, ascii_set("0123456789;"))
    if rest[end..].starts_with("h") { rest[..end].split(';').map(mode => copy mode) } else { [] }
  })
}

test "it never turns on the terminal's mouse reports" {
  run_as_written()
  for second, key in ["l", "l", ctrl_z, level_1, "q"] { Stdin.after(1s * (second + 1), key) }
  expect main() == 0

  modes = modes_turned_on(Stdout.out.utf8_lossy())
  expect modes.count(mode => mode == "1049") == 2  // the full screen, at the start and after `fg`
  expect not modes.any(mode => mode is "1000" | "1002" | "1003" | "1006")
}

test "progress that couldn't be saved is saved within a second of when it can be, or on quitting" {
  run_as_written()
  Fs.free_bytes = 0
  Stdin.after(1s, level_1)
  Stdin.after(each(5200ms, 1m), "q")
  _ = tasks.all(main, () => {
    _ = tasks.sleep(5100ms)
    expect Fs.files.is_empty()
    Fs.free_bytes = 1_000_000
    _ = tasks.sleep(1s)
    expect store.load().progress.total(1) == 3
  })

  expect Stdout.out.contains("Progress isn't being saved: ")
}

const saved_file = "/home/me/.local/state/after-you/progress.json"

type Stop = key(Text) | signal(unix.SignalKind)

fn Stop.schedule(self, time: Duration) {
  match self {
    :key(key) => Stdin.after(time, key)
    :signal(signal) => Signals.after(time, signal)
  }
}

const usual_stops: List<Stop> = [:key("q"), :key(ctrl_c), :signal(:term), :signal(:hup)]

// By `man 7 signal`, each of these ends a program that doesn't catch it.
const rare_signals: List<unix.SignalKind> = [
  :int,
  :quit,
  :usr1,
  :usr2,
  :alrm,
  :vtalrm,
  :prof,
  :xcpu,
  :io,
  :pwr,
  :rt0,
  :rt30,
]

const all_stops: List<Stop> = usual_stops + rare_signals.map(signal => Stop.signal(signal))

// A game that can't save tries again on each second, so this is between two tries.
const time_to_meddle = 2100ms

// Types the keys after one second, and later meddles. The game is stopped a moment after that, so
// only its last save can meet what `meddle` did. `meddle` is given what was saved before the keys.
// Returns the exit code, and what `meddle` returned.
fn play_and_stop<R: Owned>(
  typed: Str,
  stop: Stop,
  meddle: concurrent fn(List<u8>) -> R,
) -> (u8, R) {
  before_the_keys = 500ms
  Stdin.after(1s, typed)
  stop.schedule(time_to_meddle + 1ms)
  tasks.all(main, () => {
    _ = tasks.sleep(before_the_keys)
    older = copy Fs.files.get(saved_file) else []
    _ = tasks.sleep(time_to_meddle - before_the_keys)
    meddle(older)
  })
}

type Meddling = older_copy | deleted | folder_deleted

fn Meddling.apply(self, older: [u8]) {
  match self {
    :older_copy => Fs.files[saved_file] = copy older
    :deleted => io.remove(saved_file) catch e { panic("{e}") }
    :folder_deleted => io.remove_tree("/home/me/.local/state/after-you") catch e { panic("{e}") }
  }
}

// What a start with no options would open.
fn plain_start() -> App {
  open_first_level(Options { level: none, seed: none, new: false, worker: none })
}

test "a win or a hint is saved again at the end, with my place, whatever became of the file" {
  run_as_written()
  (typed, stars, hints, number) = each((level_1, 3, 0, 2), ("h", 0, 1, 1))
  meddling = each(Meddling.all)
  _ = play_and_stop(typed, each(usual_stops), older => meddling.apply(older))
  next = plain_start()
  expect next.level.seed == 1 and next.level.number == number and next.hints() == hints
  expect next.progress.total(1) == stars and Log.lines.is_empty()
}

test "a level that was only opened is carried on with, though the file was deleted" {
  run_as_written()
  Env.arguments = ["--seed=1", "--level=4"]
  _ = play_and_stop("", :key("q"), older => Meddling.deleted.apply(older))
  expect plain_start().level.seed == 1 and plain_start().level.number == 4
}

table Press | keys: Str {
  first_win | level_1
  next_win  | level_2
  hint      | "h"
  next      | "n"
  undo      | "u"
  restart   | "r"
  list      | "l"
}

test "whatever is played and done to the file, ending saves all that the game knew" (
  presses: List<Press>,
  meddling: Meddling,
) {
  set_time_limit(5m)
  run_as_written()

  // However many keys there are, they're all played before the file is read.
  sim.set_max_delay(0ms)
  stop = each(all_stops)
  (_, known) = play_and_stop(presses.map(press => press.keys).join(""), stop, older => {
    saved = store.load() catch e { panic("{e}") }
    meddling.apply(older)

    // A fake signal that isn't caught doesn't kill the game, so this keeps it from running for
    // ever.
    Stdin.after(1s, "q")
    saved
  })

  if stop is :signal(signal) { expect Signals.exit_signal == signal }
  expect store.load().progress == known.progress and Log.lines.is_empty()
}

// Another game, which is stuck in the middle of a save for this long.
fn hold_the_file(time: Duration) {
  io.save_with(saved_file, add => {
    add(io.read(saved_file))
    _ = tasks.sleep(time)
  }) catch e {
    panic("{e}")
  }
}

test "the last save waits its turn, and more signals don't cut it short" {
  run_as_written()
  Signals.after(2500ms, each(unix.SignalKind.int, :term, :hup))
  _ = play_and_stop(level_1, each(usual_stops + [:signal(:int)]), older => {
    Fs.files[saved_file] = copy older
    hold_the_file(800ms)
  })

  expect store.load().progress.total(1) == 3
}

test "a game that's stuck in a save holds up the end for less than two seconds" {
  run_as_written()
  Stdin.after(1100ms, each("", "h", level_1))
  each(usual_stops).schedule(1500ms)
  _ = tasks.all(
    main,
    () => {
      _ = tasks.sleep(1s)
      hold_the_file(1m)
    },
    () => {
      _ = tasks.sleep(3s)
      expect Stdout.out.contains("To carry on")
    },
  )
}

test "a signal that only tells of something doesn't end the game" {
  run_as_written()
  Signals.after(1s, each(unix.SignalKind.winch, :chld, :cont, :urg))
  Stdin.after(2s, "q")
  expect main() == 0 and Signals.exit_signal is none
}

const not_understood =
  "after-you: progress wasn't saved: after-you/progress.json can't be understood"

test "quitting says so if the file was empty all along, or was emptied after the win" {
  run_as_written()
  if each(true, false) { Fs.files[saved_file] = [] }
  (key, code) = each(("q", 0), (ctrl_c, 130))
  expect play_and_stop(level_1, :key(key), _ => { Fs.files[saved_file] = [] }).0 == code
  expect Stdout.out.ends_with("To carry on, pass --seed 1 --level 2\n")
  expect Log.lines == [not_understood] and Fs.files[saved_file].is_empty()
}

test "it says nothing if the empty file is moved away just in time" {
  run_as_written()
  Fs.files[saved_file] = []
  expect play_and_stop(level_1, :key("q"), older => Meddling.deleted.apply(older)).0 == 0
  expect Log.lines.is_empty() and store.load().progress.total(1) == 3
}

table Obstacle | reason: Str? {
  nothing      | none
  damaged      | "after-you/progress.json can't be understood"
  denied       | "access is denied"
  disk_full    | "the disk is full"
  held_long    | "its file is busy, perhaps with a suspended game"
  held_a_bit   | none
}

test "however play ends, the win is saved, or else the shell is told once why it wasn't" {
  run_as_written()
  (obstacle, stop) = (each(Obstacle.all), each(all_stops))
  _ = play_and_stop(level_1, stop, older => {
    Fs.files[saved_file] = copy older
    match obstacle {
      :nothing => {}
      :damaged => Fs.files[saved_file].truncate(20)
      :denied => Fs.denied = [saved_file]
      :disk_full => Fs.free_bytes = 0
      :held_long => hold_the_file(1m)
      :held_a_bit => hold_the_file(500ms)
    }
  })

  if obstacle.reason is some(reason) {
    expect Log.lines == ["after-you: progress wasn't saved: {reason}"]
  } else {
    expect Log.lines.is_empty() and store.load().progress.total(1) == 3
  }
}

// Types these keys into a running game, and returns its screen once it has answered.
fn press(typed: Str) -> Text {
  Stdin.after(0s, typed)
  _ = tasks.sleep(500ms)
  var pane = tui.Pane.new(80, 24, 0)
  _ = pane.push(Stdout.out)
  pane.frame(0).text()
}

// Runs the game beside a player, and then quits it. Returns the exit code.
fn run_with(arguments: Str, player: concurrent fn()) -> u8 {
  Env.arguments = arguments.words().map(word => copy word)
  (code, _) = tasks.all(main, () => {
    _ = tasks.sleep(500ms)
    player()
    Stdin.after(0s, "q")
  })

  code
}

test "h does nothing once the level is lost or won" {
  run_as_written()
  _ = run_with("--seed 1 --level 1", () => {
    expect press("\r").contains("Out of moves")
    after_a_loss = press("hu")
    expect press(level_1).contains("You earned 3 stars.")
    after_a_win = press("hr")
    for screen in [after_a_loss, after_a_win] {
      expect not screen.contains("aim") and screen.contains("You can earn up to 3 stars.")
    }
  })

  expect store.load().progress.of(levels.LevelId { seed: 1, number: 1 }).hints == 0
}

test "the hints win the highest level, and n then opens level 1" {
  run_as_written()
  _ = run_with("--seed 1 --level 4294967295", () => {
    moves = "+2 one on Eli, then +4 branch on Bea, then +3 branch on Bea, then +1 branch on Bea, then +3 one on Cy."
    expect press("hhhhhh").words().list().join(" ").contains("From the start: {moves}")
    expect press(keys_to_win_the_highest_level()).contains("You earned 1 star")
    expect press("n").contains("Level 1  seed 1 ")

    list = press("l").words().list().join(" ")
    for number in 1..=9 { expect list.contains("Level {number} not won") }
    expect list.contains("Level 4294967295 1 star") and list.contains("Total: 1 star")
  })

  expect Stdout.out.ends_with("To carry on, pass --seed 1 --level 1\n")
}

const warning = "Progress isn't being saved"

test "hints that couldn't be read don't count against a win, but do against the next" {
  run_as_written()
  _ = ends_at("--seed 1 --level 1", "hh")
  with_hints = replace(edit Fs.files[saved_file], [])
  _ = run_with("--seed 1 --level 1", () => {
    at_first = press("")
    expect at_first.contains(warning) and not at_first.contains("aim")
    expect press(level_1).contains("You earned 3 stars.")

    Fs.files[saved_file] = copy with_hints
    _ = tasks.sleep(1s)
    mended = press("")
    expect not mended.contains(warning) and mended.contains("You earned 3 stars.")

    replay = press("r")
    expect replay.contains("Best: 3 stars. You can earn up to 1 star.")
    expect replay.contains("From the start: +4 one on Bea.")
  })
}

test "quitting says that the last save failed, even with nothing new to save" {
  run_as_written()
  code = run_with("--seed 1 --level 1", () => {
    Fs.files[saved_file] = []
    _ = tasks.sleep(3s)
    expect press("").contains("Level 1") and not Stdout.out.contains(warning)
  })

  expect code == 0 and Log.lines == [not_understood] and Fs.files[saved_file].is_empty()
  expect Stdout.out.ends_with("To carry on, pass --seed 1 --level 1\n")
}
