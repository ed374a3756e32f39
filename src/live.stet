// What's known of one attempt's real processes, and so what became of each worker. The crew brings
// the news, and the board shows the answers.
import ./family { WorkerId }
import ./meter { Meter }
import ./orders { Notice }
import ./proc { Stat }

// A worker is `starting` until it says hello, and `never_started` once it no longer can. It's
// `unread` if it has said hello, but its entry in /proc wasn't read at the last look.
pub type Fate =
  | starting
  | never_started
  | unread(pid: Int)
  | running(pid: Int, niceness: Int)
  | gone(pid: Int)

// What the last look in /proc showed. Nothing follows `dead`.
type Look = unread | running(niceness: Int) | dead

// `start_time` tells a worker from a later process that's given its pid.
type WorkerProcess {
  pid: Int,
  has_said_hello: Bool = false,
  start_time: Int? = none,
  last_look: Look = :unread,
}

// `stat` is what /proc has for this pid, or none if there's no such process.
fn WorkerProcess.look_at(edit self, stat: Stat?) {
  @start_time = @start_time else stat?.start_time
  @last_look = match stat {
    some(found) if found.start_time == @start_time and not found.has_exited => {
      :running(found.niceness)
    }
    else => :dead  // It has been reaped, it's a zombie, or a stranger has its pid.
  }
}

// `processes` has every worker whose pid is known, even if it hasn't said hello. `trouble` is the
// first thing that went wrong.
pub type Live {
  pub readonly cpu: Int,
  pub readonly meter: Meter = Meter.new(),
  pub readonly trouble: Text? = none,
  processes: Map<WorkerId, WorkerProcess> = Map(),
  has_launch_failed: Bool = false,
}

pub fn Live.new(cpu: Int) -> Live { Live { cpu } }

pub fn Live.note_trouble(edit self, what: Str) {
  if @trouble is none { @trouble = what }
}

// The first worker couldn't be started, so nobody will be.
pub fn Live.note_failed_launch(edit self, reason: Str) {
  @has_launch_failed = true
  @note_trouble(reason)
}

pub fn Live.hear(edit self, notice: Notice) {
  edit process = @processes.get_or_insert(notice.worker, WorkerProcess { pid: notice.pid })
  process.pid = notice.pid
  if notice.news is :hello { process.has_said_hello = true }
}

// A dead worker is left out, since its pid may be someone else's by now.
pub fn Live.pids_to_look_up(self) -> List<(WorkerId, Int)> {
  @processes.filter_map((id, process) => {
    if process.last_look is :dead { none } else { (id, process.pid) }
  })
}

// Takes in one look at /proc. `found` has none for a worker whose pid has no process, and leaves
// out one whose entry couldn't be read. `time` is counted from any fixed moment.
pub fn Live.record(edit self, time: Duration, found: Map<WorkerId, Stat?>) {
  var running = Map<WorkerId, Stat>()
  for id, edit process in @processes {
    if process.last_look is :dead { continue }
    stat = found.get(id) else {
      process.last_look = :unread
      continue
    }

    process.look_at(stat)
    if process.last_look is :running(_) and stat is some(known) { running[id] = known }
  }

  @meter.record(time, running)
}

pub fn Live.fate(self, id: WorkerId, ancestors: [WorkerId]) -> Fate {
  if @processes.get(id) is some(process) and process.has_said_hello {
    return match process.last_look {
      :unread => :unread(process.pid)
      :running(niceness) => :running(process.pid, niceness)
      :dead => :gone(process.pid)
    }
  }

  // It takes a worker's ancestors to start it.
  is_lost = @has_launch_failed or @is_dead(id) or ancestors.any(ancestor => @is_dead(ancestor))
  if is_lost { :never_started } else { :starting }
}

fn Live.is_dead(self, id: WorkerId) -> Bool { @processes.get(id)?.last_look is some(:dead) }
