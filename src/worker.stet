// One worker process. It keeps the processor busy, and takes orders from its parent on standard
// input. Every order goes down the whole tree, so each worker hears them all in the same sequence.
import error
import exec
import io
import net
import tasks
import unix { Process, ProcessControl }
import ./family { WorkerId }
import ./orders { Notice, Order }
import ./weights { Niceness }

// A worker that this process has started. Dropping it kills that worker.
pub type Started { pub child: exec.Child, input: net.ConnId }

// exec.start gives up after this long, with the same :busy as when Linux refuses a new process.
const launch_limit = 30s

// Starts another copy of this program as a worker, however long that takes.
pub fn start(id: WorkerId, options: exec.Start) -> Started {
  piped = exec.Start { ..options, input: :pipe, input_permit: exec.any_input(), argv0: "after-you" }
  loop {
    began = Clock.monotonic()
    child = match exec.start("/proc/self/exe --worker {id}", piped) {
      :started(started) => started
      :not_runnable => fail error.other("this program can't be run as a worker")
      :failed(:busy) if Clock.monotonic() - began >= launch_limit => continue
      :failed(cause) => fail error.other("a worker didn't start: {cause}")
    }

    input = Exec.stream(child, :input) else panic("the input is a pipe")
    return Started { child, input }
  }
}

pub fn Started.pid(self) -> Int { Exec.pid(@child) }

// This only fails if the worker has been killed. The game sees that in /proc, and the other workers
// still need their orders.
pub fn Started.tell(self, order: Order) {
  @input.add(order.line()) catch _ {}
}

// Kills the worker, and waits for it to go.
pub fn Started.stop(self) {
  _ = exec.stop(@child, :kill, 1s)
  Net.close(@input)
}

// Works until standard input ends, which means that the parent is gone.
pub fn run(id: WorkerId) -> u8 {
  // A child is given no niceness or processor of its own, so it inherits both.
  claim before exec.start(_, options) { options.priority is none and options.cpus is none }

  (code, _) = tasks.race(
    () => serve(id),
    () => {
      while tasks.yield_now() {}
    },
  )
  code
}

fn serve(id: WorkerId) -> u8 {
  take_orders(id) catch e { return io.report(1, "worker {id}: {e}") }
  0
}

fn take_orders(id: WorkerId) {
  io.write_stdout(Notice { news: :hello, worker: id, pid: Process.pid() }.line())
  var children = List<Started>()
  io.each_stdin_line(line => {
    order = orders.parse(line) else fail error.other("that isn't an order")
    for child in children { child.tell(order) }
    match order {
      :be_polite(who, niceness) => if who == id { raise_niceness(niceness) }
      :have_child(parent, child) => if parent == id {
        newborn = start(child, exec.Start { output: :inherit, error: :inherit })

        // The child may be killed before it can give its own pid.
        io.write_stdout(Notice { news: :born, worker: child, pid: newborn.pid() }.line())
        children.push(newborn)
      }
    }
  })
}

// Someone may have made this worker more polite already, and root would be allowed to undo that.
fn raise_niceness(niceness: Niceness) {
  current = match Process.priority() {
    :ok(found) => found
    :failed(cause) => fail error.other("can't read its niceness: {cause}")
  }

  if niceness > current and ProcessControl.nice(niceness) is :failed(cause) {
    fail error.other("can't raise its niceness: {cause}")
  }
}
