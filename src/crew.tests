import exec { FakeExec, FakeStreams, Script, Scripts }
import system { FakeDisk }
import tasks
import unix { FakeProcess }
import extra/tui { Frame }
import ./app { App }
import ./board
import ./live { Fate }
import ./samples

with Exec, Scripts = FakeExec.new(),
  Net = FakeStreams.new(),
  Process = FakeProcess.new(),
  Fs = FakeDisk.new()

fn started_with(script: Script) -> Crew {
  Exec.register("/proc/self/exe", script)
  var workers = Crew.new()
  workers.follow(1, Game.new(samples.puzzle()))
  workers
}

fn Crew.listen_after(edit self, time: Duration) {
  _ = tasks.sleep(time)
  @listen()
}

// What became of the first worker, and of its child.
fn Crew.fates(self) -> List<Fate> { [@live.fate(0, []), @live.fate(1, [0])] }

test "the first worker starts at niceness 0 on one processor, and gets each order once" {
  var workers = started_with(Script { steps: [:read_to_end] }), game = Game.new(samples.puzzle())
  game.play(samples.solution()[0])
  workers.follow(1, game)
  workers.follow(1, game)
  expect Exec.calls == [["/proc/self/exe", "--worker", "0"]]
  expect Exec.start_settings[0].priority == 0 and Exec.start_settings[0].cpus == [3]
  expect Exec.stdin_of(0) == "child 0 1\nnice 1 2\nchild 1 2\n"
}

test "greetings are collected as they arrive, and forgotten at a restart" {
  var workers = started_with(Script {
    steps: [:stdout("hello 0 70\nhello 1 7"), :sleep(2s), :stdout("1\n"), :read_to_end],
  })

  workers.listen_after(1s)
  expect workers.fates() == [:unread(70), :starting]
  workers.listen_after(2s)
  expect workers.fates() == [:unread(70), :unread(71)] and workers.live.trouble is none

  workers.follow(2, Game.new(samples.puzzle()))
  expect workers.fates() == [:starting, :starting] and Exec.calls.size == 2
}

test "a child may say hello before its parent tells of its birth" {
  var workers = started_with(Script { steps: [:stdout("hello 1 71\nborn 1 71\n"), :read_to_end] })
  workers.listen_after(1s)
  expect workers.fates() == [:starting, :unread(71)] and workers.live.trouble is none
}

test "a worker's complaint is kept" {
  var workers = started_with(Script { steps: [:stdout("worker 0: no luck\nmore\n")], code: 1 })
  workers.listen_after(1s)
  expect workers.live.trouble == "worker 0: no luck"
}

test "so is a failure to start" {
  expect started_with(Script { runnable: false }).live.trouble
    == "this program can't be run as a worker"
}

test "a restart kills the whole tree, and forgets its trouble" {
  var workers = started_with(Script { steps: [:stdout("no luck\n"), :read_to_end] })
  workers.listen_after(1s)
  workers.follow(2, Game.new(samples.puzzle()))
  expect Exec.start_settings.all(options => options.group is :tree(_))
  expect Exec.signals.has(:kill) and workers.live.trouble is none
}

test "the workers who have said hello are looked up in /proc" {
  Fs.files["/proc/70/stat"] = copy "70 (exe) R 1 1 1 0 -1 0 0 0 0 0 40 2 0 0 23 3 1 0 99 0".bytes
  var workers = started_with(Script { steps: [:stdout("hello 0 70\nhello 1 71\n"), :read_to_end] })
  workers.listen_after(1s)
  workers.measure(1s)
  expect workers.fates() == [:running(70, 3), :gone(71)] and workers.live.trouble is none
}

test "a restart leaves a processor that the game may no longer use" {
  var workers = started_with(Script { steps: [:read_to_end] })
  Process.affinity = [0, 1]
  expect Process.cpus() == [0, 1]
  workers.follow(2, Game.new(samples.puzzle()))
  expect Exec.start_settings[1].cpus == [1] and workers.live.cpu == 1
}

// A worker's row, on the board of a level that has just Ada and her child Bea.
fn Crew.row(self, id: WorkerId) -> Text {
  state = App.new(1, 1)
  var frame = Frame.new((78, board.height(state)))
  board.draw(edit frame, state, @live)
  copy frame.text().lines()[1 + 2 * id]
}

test "a first worker who's killed at birth isn't left starting" {
  var workers = started_with(Script { code: 137 })
  workers.listen_after(1s)
  workers.measure(1s)
  expect workers.row(each(0, 1)).ends_with("never started")
}

test "nor is one who couldn't be started" {
  expect started_with(Script { runnable: false }).row(each(0, 1)).ends_with("never started")
}

test "a slow first worker isn't given up on because of a warning" {
  var workers = started_with(Script { steps: [:stdout("a warning\n"), :read_to_end] })
  workers.listen_after(1h)
  expect workers.row(0).ends_with("starting")
}

test "nor because its launch timed out, however many times" {
  run_as_written()
  now = Clock.monotonic()
  for launch in 0..each(1..=3) {
    // A scripted timeout takes no time, so the clock is scripted too.
    Exec.spawn.answer_next(:timed_out)
    for count in [launch, launch + 1] { Clock.monotonic.answer_next(now + 30s * count) }
  }

  workers = started_with(Script { steps: [:read_to_end] })
  expect workers.row(0).ends_with("starting") and workers.live.trouble is none
}

test "but a launch that Linux refuses isn't tried again" {
  run_as_written()
  Exec.spawn.answer_next(:failed(:busy))
  workers = started_with(Script { steps: [:read_to_end] })
  expect workers.row(0).ends_with("never started") and workers.live.trouble is not none
}

test "a worker who can't be looked up isn't called gone" {
  Fs.files["/proc/70/stat"] = []
  var workers = started_with(Script { steps: [:stdout("hello 0 70\n"), :read_to_end] })
  workers.listen_after(1s)
  workers.measure(1s)
  expect workers.row(0).ends_with("measuring") and workers.live.trouble is not none
}

// What can happen between two looks at a worker.
type Event = nothing | warning | greeting | death | reaping | pid_reuse | bad_read

// What has really become of its process.
type Truth = alive | zombie | reaped | replaced

table truth_after(truth: Truth, event: Event) -> Truth {
  :alive  | :death     => :zombie
  _       | :reaping   => :reaped
  :reaped | :pid_reuse => :replaced
  _       | _          => truth
}

fn put_in_proc(pid: Int, truth: Truth) {
  (state, start_time) = match truth {
    :alive => ("R", 99)
    :zombie => ("Z", 99)
    :reaped => return
    :replaced => ("R", 500)
  }

  line = "{pid} (exe) {state} 1 1 1 0 -1 0 0 0 0 0 0 0 0 0 20 0 1 0 {start_time} 0"
  Fs.files["/proc/{pid}/stat"] = line.into_bytes()
}

// FakeExec gives this to its first child.
const first_pid = 4_000_000

// The family's output, if there's one of these events each minute.
fn output_for(events: [Event], id: WorkerId, pid: Int) -> Script {
  var script = Script {}, truth = Truth.alive
  if id > 0 { script.steps.push(:stdout("born {id} {pid}\n")) }
  for event in events {
    truth = truth_after(truth, event)
    if event is :warning { script.steps.push(:stdout("a warning\n")) }
    if event is :greeting and truth is :alive { script.steps.push(:stdout("hello {id} {pid}\n")) }
    script.steps.push(:sleep(1m))
  }

  script
}

test "whatever happens to a worker's process, and whenever, the next look says what became of it" (
  events: List<Event>,
) {
  run_as_written()
  (id, pid) = each((0, first_pid), (1, 71))
  var workers = started_with(output_for(events, id, pid))
  expect workers.running is some(running) and Exec.pid(running.first.child) == first_pid

  var truth = Truth.alive, has_greeted = false, was_seen_dead = false
  for minute, event in events {
    truth = truth_after(truth, event)
    if event is :greeting and truth is :alive { has_greeted = true }
    if truth is not :alive and event is not :bad_read { was_seen_dead = true }
    Fs.files.clear()
    if id > 0 { put_in_proc(first_pid, :alive) }
    put_in_proc(pid, truth)
    if event is :bad_read { Fs.files["/proc/{pid}/stat"] = [] }

    workers.listen_after(1s)
    workers.measure(1m * minute)
    expect workers.row(id).ends_with(match (has_greeted, was_seen_dead) {
      (false, false) => "starting"
      (false, true) => "never started"
      (true, false) => "measuring"
      (true, true) => "pid {pid} is gone"
    })

    if id == 0 {
      expect workers.row(1).ends_with(if was_seen_dead { "never started" } else { "starting" })
    }

    _ = tasks.sleep(59s)
  }
}
