// The fakes and helpers with which tests run the real main. Time is simulated, so waiting takes no
// time. The tests are in refusals.tests, carrying_on.tests, play.tests and stopping.tests.
import exec { FakeExec, FakeStreams, Script, Scripts }
import sockets { FakeSignals }
import system { FakeDisk, FakeEnv, FakeLog, FakeStdin, FakeStdout }
import tasks
import unix { FakeProcess, FakeTerminal }
import extra/tui
import /test/keys

fn fake_workers() -> FakeExec {
  var programs = FakeExec.new()
  programs.register("/proc/self/exe", Script { steps: [:stdout("hello 0 70\n"), :read_to_end] })
  programs
}

with Env = FakeEnv { vars: Map.of_pairs([("HOME", "/home/me")]), arguments: ["--seed", "1"] },
  Exec, Scripts = fake_workers(),
  Net = FakeStreams.new(),
  Process, ProcessControl = FakeProcess.new(),
  Fs, Disk, FileInfo, FileControl = FakeDisk.new(),
  Log = FakeLog.new(),
  Signals = FakeSignals.new(),
  Stdin = FakeStdin { input: [], stays_open: true },
  Stdout, Console = FakeStdout.new(),
  Terminal = FakeTerminal.new()

pub const saved_file = "/home/me/.local/state/after-you/progress.json"
pub const warning = "Progress isn't being saved"

// Returns the exit code.
pub fn run_game() -> u8 { main() }

pub fn keys_to_win_the_highest_level() -> Text {
  var state = App.new(1, 4294967295)
  keys.solve(edit state)
}

// Runs the game with these keys and then q, and returns the seed and level of its last line.
pub fn ends_at(arguments: Str, typed: Str = "") -> (Int, Int) {
  Env.arguments = arguments.words().map(word => copy word)
  Stdin.after(1s, "{typed}q")
  expect main() == 0

  printed = Stdout.out.utf8_lossy()
  [.., "--seed", seed, "--level", number] = printed.words().list() else panic("it didn't say")
  (seed.to_int() else panic("no seed"), number.to_int() else panic("no level"))
}

// What a start with no options would open.
pub fn plain_start() -> App {
  open_first_level(Options { level: none, seed: none, new: false, worker: none })
}

// Types these keys into a running game, and returns its screen once it has answered.
pub fn press(typed: Str) -> Text {
  Stdin.after(0s, typed)
  _ = tasks.sleep(500ms)
  var pane = tui.Pane.new(80, 24, 0)
  _ = pane.push(Stdout.out)
  pane.frame(0).text()
}

// Runs the game beside a player, and then quits it. Returns the exit code.
pub fn run_with(arguments: Str, player: concurrent fn()) -> u8 {
  Env.arguments = arguments.words().map(word => copy word)
  (code, _) = tasks.all(main, () => {
    _ = tasks.sleep(500ms)
    player()
    Stdin.after(0s, "q")
  })

  code
}
