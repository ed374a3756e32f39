// The real processes behind a game. The game tells them what has happened, and never waits for an
// answer, since a very polite worker may not get the processor for a second or more.
import exec
import net
import streams { LineReader }
import system
import unix { Process }
import ./family { Worker, WorkerId }
import ./game { Game }
import ./meter { Meter }
import ./orders
import ./proc { Stat }
import ./worker { Started }

// The workers of one attempt. They all print to `output`. `watched` has every pid that's known,
// even if its worker hasn't said hello.
type Running {
  first: Started,
  output: net.ConnId,
  lines: LineReader,
  watched: Map<WorkerId, Int>,
  orders_sent: Size = 0,
}

// What's known of the real processes. `pids` has the workers who have said hello, `lost` has those
// who are known to have died or failed to start, and `trouble` is the first thing that went wrong.
pub data Live {
  cpu: Int,
  pids: Map<WorkerId, Int> = Map(),
  lost: Set<WorkerId> = Set(),
  meter: Meter = Meter.new(),
  trouble: Text? = none,
}

// Takes the last processor that this program may use, since interrupts tend to land on the first.
fn Live.new() -> Live {
  Live { cpu: Process.cpus().last() else panic("this program is running on something") }
}

// Whether a worker who hasn't said hello may yet do so. It takes its ancestors to start it.
pub fn Live.may_start(self, id: WorkerId, awaited: Worker) -> Bool {
  not @lost.has(id) and not awaited.ancestors.any(ancestor => @lost.has(ancestor))
}

pub type Crew { pub readonly live: Live, attempt: Int? = none, running: Running? = none }

pub fn Crew.new() -> Crew { Crew { live: Live.new() } }

// Brings the processes up to date with the game. A new attempt gets all new workers.
pub fn Crew.follow(edit self, attempt: Int, game: Game) {
  // A family is held to one processor, which is the last that this program may use at the time.
  claim before exec.start(_, options) {
    last Process.cpus returned allowed and allowed.last() is some(cpu) and options.cpus == [cpu]
  }

  // It starts at niceness 0, as the game's first worker does.
  claim before exec.start(_, options) { options.priority == 0 }

  if @attempt != attempt {
    @dismiss()
    @attempt = attempt
    @live = Live.new()
    @running = start_first(@live.cpu) catch e {
      @live.trouble = "{e}"
      @live.lost.add(0)
      none
    }
  }

  if edit @running is some(running) {
    all_orders = orders.for_game(game)
    for order in all_orders[running.orders_sent..] { running.first.tell(order) }
    running.orders_sent = all_orders.size
  }
}

fn start_first(cpu: Int) -> Running? {
  // As a tree, the family is killed as a whole, even if this program is killed first.
  options = exec.Start {
    output: :pipe,
    error: :same_as_output,
    group: :tree(0s),
    priority: 0,
    cpus: [cpu],
  }

  first = worker.start(0, options)
  output = Exec.stream(first.child, :output) else panic("the output is a pipe")
  watched = Map.of_pairs([(WorkerId(0), first.pid())])
  Running { first, output, lines: LineReader.new(system.no_limit), watched }
}

// Takes in what the workers have printed so far.
pub fn Crew.listen(edit self) {
  edit running = @running else return
  var bytes = List<u8>()
  _ = Net.read_some(running.output, edit bytes, 4096)
  while (running.lines.next_from_buffer(edit bytes, false) catch _ {
    panic("lines have no limit")
  }) {
    line = running.lines.line()
    if orders.parse_notice(line) is some(notice) {
      running.watched[notice.worker] = notice.pid
      if notice.news is :hello { @live.pids[notice.worker] = notice.pid }
    } else if @live.trouble is none {
      @live.trouble = line.utf8_lossy()
    }
  }
}

// Looks up each worker in /proc. `time` is counted from any fixed moment.
pub fn Crew.measure(edit self, time: Duration) {
  running = @running else return
  var found = Map<WorkerId, Stat>()
  for id, pid in running.watched {
    if @live.lost.has(id) { continue }  // Its pid may be someone else's by now.
    stat = proc.read_stat(pid) catch e {
      if @live.trouble is none { @live.trouble = "{e}" }
      continue
    }

    if stat is some(known) { found[id] = known } else { @live.lost.add(id) }
  }

  // The meter leaves out a zombie, or a stranger with a worker's pid.
  @live.meter.record(time, found)
  for id, _ in found {
    if @live.meter.latest(id) is none { @live.lost.add(id) }
  }
}

// The workers have a process group of their own, so suspending the game doesn't stop them.
pub fn Crew.pause_while(self, work: fn()) {
  @signal(:stop)
  work()
  @signal(:cont)
}

// This only fails if the workers have been killed, which /proc shows.
fn Crew.signal(self, kind: unix.SignalKind) {
  if @running is some(running) { _ = Exec.signal(running.first.child, kind, true) }
}

// Kills every worker, and waits for them to go.
pub fn Crew.dismiss(edit self) {
  if @running.take() is some(running) {
    running.first.stop()
    Net.close(running.output)
  }
}
