// Takes one real worker through every niceness, and holds the game's weight table to the weights
// that the running kernel gives it.
import exec
import unix { Process }
import /src/orders { Order }
import /src/weights { max_niceness, weight }
import ./machine { eventually, is_running, proc_file, program, stat_field }

// Returns none on a kernel that doesn't show its weights.
fn kernel_weight(pid: Int) -> Int? {
  report = try proc_file(pid, "sched")
  line = try report.lines().first_where(each => each.starts_with("se.load.weight"))
  (try line.words().last()).to_int()
}

fn main() {
  if Process.priority() is :ok(niceness) and niceness > 0 {
    return machine.skip("a worker can't start at 0 from niceness {niceness}")
  }

  options = exec.Start { input: :pipe, priority: 0, input_permit: exec.any_input() }
  :started(worker) = exec.start("{program()} --worker 0", options) else panic("it didn't start")
  input = Exec.stream(worker, :input) else panic("the input is a pipe")
  pid = Exec.pid(worker)

  // The unit depends on the kernel's word size, but niceness 0 is always 1024 of them.
  heaviest = kernel_weight(pid) else return machine.skip("this kernel doesn't show its weights")
  unit = heaviest / 1024
  for niceness in 0..=max_niceness {
    input.add(Order.be_polite(0, niceness).line())
    eventually("the worker has niceness {niceness}, and weighs {weight(niceness)}", () => {
      stat_field(pid, 19) == "{niceness}" and kernel_weight(pid) == weight(niceness) * unit
    })
  }

  // This is all that would end a worker if the game died without anything killing the family.
  Net.close(input)
  eventually("the worker has ended with its input", () => not is_running(pid))
  if exec.wait_for_end(worker) is not :exited(0) { panic("it didn't end cleanly") }
}
