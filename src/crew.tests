import exec { FakeExec, FakeStreams, Script, Scripts }
import system { FakeDisk }
import tasks
import unix { FakeProcess }
import extra/tui { Frame }
import ./app { App }
import ./board
import ./samples

with Exec, Scripts = FakeExec.new(), Net = FakeStreams.new(), Process = FakeProcess.new()

fn started_with(script: Script) -> Crew {
  Exec.register("/proc/self/exe", script)
  var workers = Crew.new()
  workers.follow(1, Game.new(samples.puzzle()))
  workers
}

fn Crew.listen_after(edit self, time: Duration) {
  _ = tasks.sleep(time)
  @listen()
}

test "the first worker starts at niceness 0 on one processor, and gets each order once" {
  var workers = started_with(Script { steps: [:read_to_end] }), game = Game.new(samples.puzzle())
  game.play(samples.solution()[0])
  workers.follow(1, game)
  workers.follow(1, game)
  expect Exec.calls == [["/proc/self/exe", "--worker", "0"]]
  expect Exec.start_settings[0].priority == 0 and Exec.start_settings[0].cpus == [3]
  expect Exec.stdin_of(0) == "child 0 1\nnice 1 2\nchild 1 2\n"
}

test "greetings are collected as they arrive, and forgotten at a restart" {
  var workers = started_with(Script {
    steps: [:stdout("hello 0 70\nhello 1 7"), :sleep(2s), :stdout("1\n"), :read_to_end],
  })

  workers.listen_after(1s)
  expect workers.live.pids.values() == [70]
  workers.listen_after(2s)
  expect workers.live.pids.values() == [70, 71] and workers.live.trouble is none

  workers.follow(2, Game.new(samples.puzzle()))
  expect workers.live.pids.is_empty() and Exec.calls.size == 2
}

test "a worker's complaint is kept" {
  var workers = started_with(Script { steps: [:stdout("worker 0: no luck\nmore\n")], code: 1 })
  workers.listen_after(1s)
  expect workers.live.trouble == "worker 0: no luck"
}

test "so is a failure to start" {
  expect started_with(Script { runnable: false }).live.trouble
    == "this program can't be run as a worker"
}

test "a restart kills the whole tree, and forgets its trouble" {
  var workers = started_with(Script { steps: [:stdout("no luck\n"), :read_to_end] })
  workers.listen_after(1s)
  workers.follow(2, Game.new(samples.puzzle()))
  expect Exec.start_settings.all(options => options.group is :tree(_))
  expect Exec.signals.has(:kill) and workers.live.trouble is none
}

test "the workers who have said hello are looked up in /proc" with Fs = FakeDisk.new() {
  Fs.files["/proc/70/stat"] = copy "70 (exe) R 1 1 1 0 -1 0 0 0 0 0 40 2 0 0 23 3 1 0 99 0".bytes
  var workers = started_with(Script { steps: [:stdout("hello 0 70\nhello 1 71\n"), :read_to_end] })
  workers.listen_after(1s)
  workers.measure(1s)
  expect workers.live.meter.latest(0)?.niceness == 3
  expect workers.live.meter.latest(1) is none and workers.live.trouble is none
}

test "a restart leaves a processor that the game may no longer use" {
  var workers = started_with(Script { steps: [:read_to_end] })
  Process.affinity = [0, 1]
  expect Process.cpus() == [0, 1]
  workers.follow(2, Game.new(samples.puzzle()))
  expect Exec.start_settings[1].cpus == [1] and workers.live.cpu == 1
}

// A worker's row, on the board of a level that has just Ada and her child Bea.
fn Crew.row(self, id: WorkerId) -> Text {
  state = App.new(1, 1)
  var frame = Frame.new((78, board.height(state)))
  board.draw(edit frame, state, @live)
  copy frame.text().lines()[1 + 2 * id]
}

test "a first worker who's killed at birth isn't left starting" with Fs = FakeDisk.new() {
  var workers = started_with(Script { code: 137 })
  workers.listen_after(1s)
  workers.measure(1s)
  expect workers.row(each(0, 1)).ends_with("never started")
}
