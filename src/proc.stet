// Reads what Linux says of a process in /proc/PID/stat.
import io

// The fields of a stat line that the game uses, numbered as in `man proc`.
table Field    | number: Int {
  state        | 3
  user_ticks   | 14
  system_ticks | 15
  niceness     | 19
  start_time   | 22
  policy       | 41
}

// The name in parentheses can hold anything, so the line is only split into words after it.
type Fields { after_name: List<[u8]> }

fn Fields.of(line: [u8]) -> Fields? {
  (_, rest) = line.cut_last(')')
  Fields { after_name: (try rest).words().list() }
}

fn Fields.get(self, field: Field) -> [u8]? { @after_name.get(field.number - Field.state.number) }

fn Fields.int(self, field: Field) -> Int? { (try @get(field)).to_int() }

// `ticks` is all the processor time that the process has had.
pub data Stat { niceness: Int, ticks: Size, start_time: Int, has_exited: Bool }

// /proc counts in hundredths of a second, whatever the kernel's own tick is.
pub const tick = 10ms

fn parse_stat(line: [u8]) -> Stat? {
  fields = try Fields.of(line)
  state = try fields.get(:state)
  ticks = try (try fields.int(:user_ticks)).checked_add(try fields.int(:system_ticks))
  Stat {
    niceness: try fields.int(:niceness),
    ticks: try Size.of(ticks),
    start_time: try fields.int(:start_time),
    has_exited: state == "Z" or state == "X",
  }
}

// Returns none if there's no such process.
pub fn read_stat(pid: Int) -> Stat? {
  path: Path = "/proc/{pid}/stat"
  line = io.read(path) catch e {
    // If the process goes between the open and the read, Linux reports a different error.
    if e.reason is :missing or not io.exists(path) { return none }
    fail e
  }

  parse_stat(line) else fail io.error(path, :invalid)
}

// The number of a process's scheduling policy, from its stat line.
pub fn parse_policy(line: [u8]) -> Int? { (try Fields.of(line)).int(:policy) }
