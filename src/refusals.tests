// When the game refuses to start, and when it doesn't.
import unix
import ./main { run_game }

with main

test "it says so if there's no terminal" {
  Terminal.attached = false
  expect run_game() == 1 and Log.lines.any(line => line.contains("can't use the terminal"))
}

// The numbers that Linux gives some of its scheduling policies.
table Policy | number: Int {
  normal     | 0
  batch      | 3
  idle       | 5
}

const policy_refusal = "after-you: it was started under a scheduling policy that ignores niceness, but has to start under the normal or batch policy"

// The policy is field 41 in `man proc`, just after the real-time priority.
fn set_policy(number: Int, priority: u8 = 0) {
  first =
    "4242 (a) (b 1) R 2000 2000 1522 0 -1 4194304 101 0 0 0 0 0 0 0 20 0 1 0 36663 3133440 382"
  middle = "18446744073709551615 9400 9500 1407 0 0 0 0 0 0 0 0 0 17 3"
  line = "{first} {middle} {priority} {number} 0 0 0 9600 9700 9800 1408 1409 1409 1410 0\n"
  Fs.files["/proc/self/stat"] = line.into_bytes()
}

// This goes past the policies that Linux has today.
type PolicyNumber = Int where 0 <= it <= 9
type BelowZero = Int where -20 <= it <= -1

fn check_refused(message: Str) {
  expect run_game() == 1 and Log.lines == [message]
  expect Exec.calls.is_empty() and Stdout.out.is_empty() and not Terminal.has_set_mode
}

test "above niceness 0 it won't start, whatever its policy, and whether or not that's known" (
  policy: PolicyNumber,
  priority: u8,
) {
  run_as_written()
  if each(true, false) { set_policy(policy, priority) }
  niceness = each(1..=19)
  Process.niceness = niceness
  Stdin.after(1s, "q")
  check_refused("after-you: it was started at {niceness}, but has to start at niceness 0")
}

test "at 0 or below, it starts just under the policies that heed niceness" (
  below_zero: BelowZero,
  priority: u8,
) {
  run_as_written()
  policy: PolicyNumber = each(0..=9)
  set_policy(policy, priority)
  Process.niceness = each(0, below_zero)
  Stdin.after(1s, "q")
  if [Policy.normal.number, Policy.batch.number].has(policy) {
    expect run_game() == 0 and Exec.calls.size == 1
  } else {
    check_refused(policy_refusal)
  }
}

type BadStat = missing | denied | cut_short

test "it starts if its policy can't be found out" {
  run_as_written()
  set_policy(Policy.idle.number)
  match each(BadStat.all) {
    :missing => Fs.read.answer_next(:failed(:missing))
    :denied => Fs.read.answer_next(:failed(:denied))
    :cut_short => Fs.files["/proc/self/stat"].truncate(90)
  }

  Stdin.after(1s, "q")
  expect run_game() == 0 and Exec.calls.size == 1
}

test "a bad option is reported ahead of the policy" {
  run_as_written()
  set_policy(Policy.idle.number)
  Env.arguments = ["--level=0"]
  expect run_game() == 2 and not Log.lines.has(policy_refusal)
}

test "a level or a seed that's out of range is refused" {
  run_as_written()
  Env.arguments = [each("--level=0", "--level=4294967296", "--seed=-1")]
  expect run_game() == 2 and Exec.calls.is_empty()
}

table FalseStart | exit_code: u8 {
  bad_options    | 2
  too_polite     | 1
  idle_policy    | 1
  no_terminal    | 1
}

// --help ends the whole process, so test/progress.stet tries that.
test "a run that doesn't reach play writes nothing" {
  run_as_written()
  reason = each(FalseStart.all)
  match reason {
    :bad_options => Env.arguments = ["--new", "--seed", "1"]
    :too_polite => Process.niceness = 1
    :idle_policy => set_policy(Policy.idle.number)
    :no_terminal => Terminal.attached = false
  }

  expect run_game() == reason.exit_code and Fs.changes_tried == 0
}
