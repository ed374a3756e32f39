// These tests run the real main on a fake terminal. Time is simulated, so waiting takes no time.
import exec { FakeExec, FakeStreams, Script, Scripts }
import sockets { FakeSignals }
import system { FakeDisk, FakeEnv, FakeLog, FakeStdin, FakeStdout }
import unix { FakeProcess, FakeTerminal }

fn fake_workers() -> FakeExec {
  var programs = FakeExec.new()
  programs.register("/proc/self/exe", Script { steps: [:stdout("hello 0 70\n"), :read_to_end] })
  programs
}

with Env = FakeEnv { vars: Map.of_pairs([("HOME", "/home/me")]), arguments: ["--seed", "1"] },
  Exec, Scripts = fake_workers(),
  Net = FakeStreams.new(),
  Process, ProcessControl = FakeProcess.new(),
  Fs, Disk, FileInfo, FileControl = FakeDisk.new(),
  Log = FakeLog.new(),
  Signals = FakeSignals.new(),
  Stdin = FakeStdin { input: [], stays_open: true },
  Stdout, Console = FakeStdout.new(),
  Terminal = FakeTerminal.new()

test "q quits, and the terminal is put back" {
  // If the q were lost, the program would rightly keep running.
  run_as_written()
  Stdin.after(2s, "q")
  expect main() == 0 and Terminal.mode is :normal
  expect Stdout.out.contains("After You")
}

test "Ctrl-C isn't a success" {
  run_as_written()
  Stdin.after(1s, "\x03")
  expect main() == 130
}

test "the terminal is put back after SIGTERM" {
  run_as_written()  // If the signal were lost, the program would rightly keep running.
  Signals.after(1s, :term)
  _ = main()
  expect Terminal.mode is :normal and Signals.exit_signal == :term
}

test "it says so if there's no terminal" {
  Terminal.attached = false
  expect main() == 1 and Log.lines.any(line => line.contains("can't use the terminal"))
}

test "a move reaches the workers, and a restart or a new level replaces them" {
  run_as_written()
  Stdin.after(1s, "\r")
  Stdin.after(2s, "r\x1b[B\x1b[C\r")
  Stdin.after(3s, "n")
  Stdin.after(4s, "q")
  expect main() == 0 and Exec.calls.size == 3
  expect Exec.stdin_of(0) == "child 0 1\nnice 0 1\n"
  expect Exec.stdin_of(1) == "child 0 1\nnice 1 4\n"
  expect Exec.signals.count(signal => signal == :kill) >= 3
}

test "it won't start if it's too polite itself" {
  run_as_written()
  niceness = each(1, 5, 19)
  Process.niceness = niceness
  expect main() == 1 and Log.lines.any(line => line.contains("was started at {niceness},"))
  expect Exec.calls.is_empty()
}

// The numbers that Linux gives its scheduling policies.
table Policy  | number: Int {
  normal      | 0
  fifo        | 1
  round_robin | 2
  batch       | 3
  idle        | 5
}

const policy_refusal = "after-you: it was started under a scheduling policy that ignores niceness, but has to start under the normal or batch policy"

// The policy is field 41 in `man proc`, just after the real-time priority.
fn set_policy(number: Int, priority: u8 = 0) {
  first =
    "4242 (a) (b 1) R 2000 2000 1522 0 -1 4194304 101 0 0 0 0 0 0 0 20 0 1 0 36663 3133440 382"
  middle = "18446744073709551615 9400 9500 1407 0 0 0 0 0 0 0 0 0 17 3"
  line = "{first} {middle} {priority} {number} 0 0 0 9600 9700 9800 1408 1409 1409 1410 0\n"
  Fs.files["/proc/self/stat"] = line.into_bytes()
}

test "it won't start under a policy that ignores niceness" {
  run_as_written()
  set_policy(each(Policy.idle, Policy.round_robin, Policy.fifo).number)
  Stdin.after(1s, "q")
  expect main() == 1 and Log.lines == [policy_refusal]
  expect Exec.calls.is_empty() and Stdout.out.is_empty() and not Terminal.has_set_mode
}

type AnyNiceness = Int where -20 <= it <= 19

// This goes past the policies that Linux has today.
type PolicyNumber = Int where 0 <= it <= 9

test "however it's scheduled, it starts just when moves can lead to the real shares" (
  policy: PolicyNumber,
  priority: u8,
  niceness: AnyNiceness,
) {
  run_as_written()
  set_policy(policy, priority)
  Process.niceness = niceness
  Stdin.after(1s, "q")
  code = main()
  if niceness <= 0 and [Policy.normal.number, Policy.batch.number].has(policy) {
    expect code == 0 and Exec.calls.size == 1
    return
  }

  too_polite = "after-you: it was started at {niceness}, but has to start at niceness 0"
  expect code == 1 and Log.lines == [if niceness > 0 { too_polite } else { policy_refusal }]
  expect Exec.calls.is_empty() and Stdout.out.is_empty() and not Terminal.has_set_mode
}

test "it starts if its policy can't be found out" {
  run_as_written()
  set_policy(Policy.idle.number)
  match each(0..3) {
    0 => Fs.read.answer_next(:failed(:missing))
    1 => Fs.read.answer_next(:failed(:denied))
    else => Fs.files["/proc/self/stat"].truncate(90)
  }

  Stdin.after(1s, "q")
  expect main() == 0 and Exec.calls.size == 1
}

test "a bad option is reported ahead of the policy" {
  run_as_written()
  set_policy(Policy.idle.number)
  Env.arguments = ["--level=0"]
  expect main() == 2 and not Log.lines.has(policy_refusal)
}

test "if it's started below 0, its workers still start at 0" {
  run_as_written()
  Process.niceness = -5
  Stdin.after(1s, "q")
  expect main() == 0 and Exec.start_settings[0].priority == 0 and Process.niceness == -5
}

test "the workers rest while the game is suspended" {
  run_as_written()
  Stdin.after(1s, "\x1a")
  Stdin.after(2s, "q")
  expect main() == 0 and Exec.signals.starts_with([:stop, :cont])
}

test "quitting says how to carry on" {
  run_as_written()
  (keys, number) = each(("q", 1), ("\x1b[B\x1b[C\rq", 2))
  Stdin.after(1s, keys)
  expect main() == 0 and Stdout.out.ends_with("To carry on, pass --seed 1 --level {number}\n")
}

fn winning_keys(take state: App) -> Text {
  var keys = ""
  for move in copy state.level.solution {
    while state.worker != move.worker {
      state.choose_worker(1)
      keys.add("\x1b[B")
    }

    while state.card != move.card {
      state.choose_card(1)
      keys.add("\x1b[C")
    }

    state.play()
    keys.add("\r")
  }

  keys
}

test "the options to carry on with are accepted, even after the highest level" {
  run_as_written()
  Env.arguments = ["--seed=1", "--level=4294967295"]
  Stdin.after(1s, "{winning_keys(App.new(1, 4294967295))}q")
  expect main() == 0

  printed = Stdout.out.utf8_lossy()
  advice = printed.cut_text("To carry on, pass ").1 else panic("it didn't say")
  Env.arguments = advice.words().map(word => copy word)
  Stdin.after(1s, "q")
  expect main() == 0
}

test "a level or a seed that's out of range is refused" {
  run_as_written()
  Env.arguments = [each("--level=0", "--level=4294967296", "--seed=-1")]
  expect main() == 2 and Exec.calls.is_empty()
}
