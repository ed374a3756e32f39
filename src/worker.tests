import exec { FakeExec, FakeStreams, Script, Scripts }
import system { FakeLog, FakeStdin, FakeStdout }
import unix { FakeProcess }

with Exec, Scripts = FakeExec.new(),
  Net = FakeStreams.new(),
  Process, ProcessControl = FakeProcess.new(),
  Log = FakeLog.new(),
  Stdin = FakeStdin.new([]),
  Stdout, Console = FakeStdout.new()

test "a worker greets the game, obeys only its own orders, and ends with its input" {
  Stdin.after(1s, "nice 2 3\nnice 1 9\nchild 1 4\n")
  expect serve(2) == 0 and Stdout.out == "hello 2 4242\n"
  expect Process.niceness == 3 and Exec.calls.is_empty()
}

test "even as root, it never lowers a niceness that someone else raised" {
  Process.niceness = 10
  Stdin.after(1s, "nice 0 3\n")
  expect serve(0) == 0 and Process.niceness == 10
}

test "a child is left to inherit its niceness, and hears the orders that follow its birth" {
  Exec.register("/proc/self/exe", Script { steps: [:read_to_end] })
  Stdin.after(1s, "nice 0 1\nchild 0 1\nnice 1 5\nchild 1 2\n")
  expect serve(0) == 0
  expect Exec.calls == [["/proc/self/exe", "--worker", "1"]]
  expect Exec.start_settings[0].priority is none and Exec.start_settings[0].cpus is none
  expect Exec.stdin_of(0) == "nice 1 5\nchild 1 2\n"
}

test "it gives the game the pid of a child who never says a word" {
  Exec.register("/proc/self/exe", Script { code: 137 })
  Exec.pid.answer_next(71)
  Stdin.after(1s, "child 0 1\n")
  expect serve(0) == 0 and Stdout.out == "hello 0 4242\nborn 1 71\n"
}

test "it carries on after a child has died" {
  Exec.register("/proc/self/exe", Script { code: 137 })
  Stdin.after(1s, "child 0 1\n")
  Stdin.after(2s, "nice 0 2\n")
  expect serve(0) == 0 and Process.niceness == 2
}

test "it complains of a line that isn't an order" {
  Stdin.after(1s, "nice 0 -5\n")
  expect serve(0) == 1 and Log.lines == ["worker 0: that isn't an order"]
  expect Process.niceness == 0
}

test "it complains if it can't read or raise its niceness" {
  verb = each("read", "raise")
  if verb == "read" {
    Process.priority.answer_next(:failed(:denied))
  } else {
    ProcessControl.nice.answer_next(:failed(:denied))
  }

  Stdin.after(1s, "nice 0 3\n")
  expect serve(0) == 1 and Log.lines.any(line => line.contains("can't {verb} its niceness"))
  expect Process.niceness == 0
}

test "it needs no special rights" {
  Process.own_user = 1000
  Stdin.after(1s, "nice 0 3\nnice 0 2\nnice 0 19\n")
  expect serve(0) == 0 and Process.niceness == 19
}
