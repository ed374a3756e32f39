// How the scripts look at real processes. It shares no code with the game's own reading of /proc.
import io
import tasks

// This is generous, because polite workers are slow on a busy machine.
pub const patience = 60s

pub fn program() -> Setting { Env.get("PROGRAM") else panic("PROGRAM isn't set") }

pub fn skip(reason: Str) {
  skip_file = Env.get("SKIP_FILE") else panic("SKIP_FILE isn't set")
  io.save("{skip_file}", reason)
}

pub fn proc_file(pid: Int, name: Str) -> Text? {
  io.read_text("/proc/{pid}/{name}") catch e {
    if e.reason is :missing or not (io.exists("/proc/{pid}") catch _ { true }) { return none }
    panic("can't read {e}")
  }
}

// Fields are numbered as in `man proc`.
pub fn stat_field(pid: Int, number: Int) -> Text? {
  copy (try proc_file(pid, "stat")).words().get(number - 1)
}

pub fn is_running(pid: Int) -> Bool { stat_field(pid, 3) is some(state) and state != "Z" }

pub fn eventually(what: Str, holds: fn() -> Bool) {
  deadline = Clock.monotonic() + patience
  while not holds() {
    if Clock.monotonic() > deadline { panic("it never became true that {what}") }
    _ = tasks.sleep(20ms)
  }
}
