// How the scripts look at real processes. It shares no code with the game's own reading of /proc.
import io
import system
import tasks

// This is generous, because polite workers are slow on a busy machine.
pub const patience = 60s

pub fn program() -> Setting { Env.get("PROGRAM") else panic("PROGRAM isn't set") }

pub fn working_folder() -> Setting { system.any_setting(io.real_path(".")) }

pub fn skip(reason: Str) {
  skip_file = Env.get("SKIP_FILE") else panic("SKIP_FILE isn't set")
  io.save("{skip_file}", reason)
}

pub fn proc_file(pid: Int, name: Str) -> Text? {
  io.read("/proc/{pid}/{name}").utf8_lossy() catch e {
    if e.reason is :missing or not (io.exists("/proc/{pid}") catch _ { true }) { return none }
    panic("can't read {e}")
  }
}

// Fields are numbered as in `man proc`.
pub fn stat_field(pid: Int, number: Int) -> Text? {
  stat = try proc_file(pid, "stat")
  (_, after_name) = stat.cut_last(')')
  copy (try after_name).words().get(number - 3)
}

// All the processor time that a process has had.
pub fn ticks(pid: Int) -> Int {
  [14, 15].sum(field => stat_field(pid, field)?.to_int() else panic("{pid} is gone"))
}

pub fn open_files(pid: Int) -> Size {
  io.list_names("/proc/{pid}/fd").size catch e { panic("can't list {e}") }
}

pub fn is_running(pid: Int) -> Bool { stat_field(pid, 3) is some(state) and state != "Z" }

pub fn eventually(what: Str, holds: fn() -> Bool) {
  deadline = Clock.monotonic() + patience
  while not holds() {
    if Clock.monotonic() > deadline { panic("it never became true that {what}") }
    _ = tasks.sleep(20ms)
  }
}

pub fn all_pids() -> List<Int> { io.list_names("/proc").filter_map(name => name.to_int()) }

// Waits for a child that isn't among `known`. It never sleeps, so as to see the child before it
// runs.
pub fn next_child(parent: Int, known: [Int]) -> Int {
  deadline = Clock.monotonic() + patience
  while Clock.monotonic() <= deadline {
    for pid in all_pids() {
      if not known.has(pid) and stat_field(pid, 4) == "{parent}" { return pid }
    }
  }

  panic("{parent} had no child")
}

// Every running worker below this process, whether or not the game shows it, in order of pid.
pub fn workers_below(ancestor: Int) -> List<Int> {
  all_pids().filter(pid => is_below(pid, ancestor) and is_worker(pid)).sorted()
}

fn is_below(pid: Int, ancestor: Int) -> Bool {
  parent = stat_field(pid, 4)?.to_int() else return false
  parent == ancestor or is_below(parent, ancestor)
}

pub fn is_worker(pid: Int) -> Bool {
  proc_file(pid, "cmdline") is some(words) and words.starts_with("after-you\0--worker\0")
}
