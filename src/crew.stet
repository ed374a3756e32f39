// The real processes behind a game. The game tells them what has happened, and never waits for an
// answer, since a very polite worker may not get the processor for a second or more.
import exec
import net
import streams { LineReader }
import system
import unix { Process }
import ./family { WorkerId }
import ./game { Game }
import ./live { Live }
import ./orders { Notice }
import ./proc { Stat }
import ./worker { Started }

// The workers of one attempt. They all print to `output`.
type Running { first: Started, output: net.ConnId, lines: LineReader, orders_sent: Size = 0 }

// The last processor that this program may use, since interrupts tend to land on the first.
fn last_cpu() -> Int {
  Process.cpus().last() else panic("this program is running on something")
}

pub type Crew { pub readonly live: Live, attempt: Int? = none, running: Running? = none }

pub fn Crew.new() -> Crew { Crew { live: Live.new(last_cpu()) } }

// Brings the processes up to date with the game. A new attempt gets all new workers.
pub fn Crew.follow(edit self, attempt: Int, game: Game) {
  // A family is held to one processor, which is the last that this program may use at the time.
  claim before exec.start(_, options) {
    last Process.cpus returned allowed and allowed.last() is some(cpu) and options.cpus == [cpu]
  }

  // It starts at niceness 0, as the game's first worker does.
  claim before exec.start(_, options) { options.priority == 0 }

  if @attempt != attempt {
    @dismiss()
    @attempt = attempt
    @live = Live.new(last_cpu())
    @start_first() catch e { @live.note_failed_launch("{e}") }
  }

  if edit @running is some(running) {
    all_orders = orders.for_game(game)
    for order in all_orders[running.orders_sent..] { running.first.tell(order) }
    running.orders_sent = all_orders.size
  }
}

fn Crew.start_first(edit self) {
  // As a tree, the family is killed as a whole, even if this program is killed first.
  options = exec.Start {
    output: :pipe,
    error: :same_as_output,
    group: :tree(0s),
    priority: 0,
    cpus: [@live.cpu],
  }

  first = worker.start(0, options)
  output = Exec.stream(first.child, :output) else panic("the output is a pipe")
  @live.hear(Notice { news: :born, worker: 0, pid: first.pid() })
  @running = Running { first, output, lines: LineReader.new(system.no_limit) }
}

// Takes in what the workers have printed so far.
pub fn Crew.listen(edit self) {
  edit running = @running else return
  var bytes = List<u8>()
  _ = Net.read_some(running.output, edit bytes, 4096)
  while (running.lines.next_from_buffer(edit bytes, false) catch _ {
    panic("lines have no limit")
  }) {
    line = running.lines.line()
    if orders.parse_notice(line) is some(notice) {
      @live.hear(notice)
    } else {
      @live.note_trouble(line.utf8_lossy())
    }
  }
}

// Looks up each worker in /proc. `time` is counted from any fixed moment.
pub fn Crew.measure(edit self, time: Duration) {
  var found = Map<WorkerId, Stat?>()
  for (id, pid) in @live.pids_to_look_up() {
    found[id] = proc.read_stat(pid) catch e {
      @live.note_trouble("{e}")
      continue
    }
  }

  @live.record(time, found)
}

// The workers have a process group of their own, so suspending the game doesn't stop them.
pub fn Crew.pause_while(self, work: fn()) {
  @signal(:stop)
  work()
  @signal(:cont)
}

// This only fails if the workers have been killed, which /proc shows.
fn Crew.signal(self, kind: unix.SignalKind) {
  if @running is some(running) { _ = Exec.signal(running.first.child, kind, true) }
}

// Kills every worker, and waits for them to go.
pub fn Crew.dismiss(edit self) {
  if @running.take() is some(running) {
    running.first.stop()
    Net.close(running.output)
  }
}
