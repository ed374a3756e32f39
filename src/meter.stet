// Measures what the workers really get, from /proc. It's only for show, and has no say in who wins.
import io
import ./family { WorkerId }
import ./weights { Share, share }

// What /proc/PID/stat says of a process. `ticks` is all the processor time that it has had.
pub data Stat { niceness: Int, ticks: Size, start_time: Int, has_exited: Bool }

// /proc counts in hundredths of a second, whatever the kernel's own tick is.
const tick = 10ms

// The name in parentheses can hold anything, so a stat line's fields are counted from its end.
pub fn fields_after_name(line: [u8]) -> List<[u8]>? {
  (_, rest) = line.cut_last(')')
  (try rest).words().list()
}

pub fn parse_stat(line: [u8]) -> Stat? {
  fields = try fields_after_name(line)
  if fields.size < 20 { return none }
  Stat {
    niceness: try fields[16].to_int(),
    ticks: try Size.of(try (try fields[11].to_int()).checked_add(try fields[12].to_int())),
    start_time: try fields[19].to_int(),
    has_exited: fields[0] == "Z" or fields[0] == "X",
  }
}

// Returns none if there's no such process.
pub fn read_stat(pid: Int) -> Stat? {
  path: Path = "/proc/{pid}/stat"
  line = io.read(path) catch e {
    // If the process goes between the open and the read, Linux reports a different error.
    if e.reason is :missing or not io.exists(path) { return none }
    fail e
  }

  parse_stat(line) else fail io.error(path, :invalid)
}

// A longer window is steadier, and a shorter one shows outside load sooner.
const longest_window = 4s
const shortest_window = 500ms

type Sample { time: Duration, stats: Map<WorkerId, Stat> }

// `samples` goes back as far as the last change in the family. `start_times` tells a worker from a
// later process that's given its pid.
pub type Meter { samples: List<Sample> = [], start_times: Map<WorkerId, Int> = Map() }

pub fn Meter.new() -> Meter { Meter {} }

pub fn Meter.record(edit self, time: Duration, found: Map<WorkerId, Stat>) {
  var stats = Map<WorkerId, Stat>()
  for id, stat in found {
    is_same_process = @start_times.get_or_insert(id, stat.start_time) == stat.start_time
    if is_same_process and not stat.has_exited { stats[id] = stat }
  }

  @samples.retain(
    earlier => time - earlier.time <= longest_window and is_comparable(earlier.stats, stats)
  )
  @samples.push(Sample { time, stats })
}

fn is_comparable(earlier: Map<WorkerId, Stat>, later: Map<WorkerId, Stat>) -> Bool {
  earlier.size == later.size
    and later.all(
      (id, now) => earlier.get(id) is some(then)
        and then.niceness == now.niceness
        and then.ticks <= now.ticks
    )
}

// Returns none for a worker who wasn't running at the last look.
pub fn Meter.latest(self, id: WorkerId) -> Stat? { (try @samples.last()).stats.get(id) }

// `shares` divides up what the family got, so it can be compared with the prediction even under
// outside load. `family_percent` is how much of the processor that was.
pub data Usage { shares: Map<WorkerId, Share>, family_percent: Int }

// Returns none until there's enough to go on.
pub fn Meter.usage(self) -> Usage? {
  first = try @samples.first()
  last = try @samples.last()
  window = last.time - first.time
  gains = last.stats.map((id, stat) => (id, Size(stat.ticks - first.stats[id].ticks)))
  total = gains.sum(((_, gain)) => gain)
  if window < shortest_window or total == 0 { return none }

  // Each worker's ticks are rounded separately, so they can add up to a little over the window.
  family_percent = min(100 * (tick * total).ms() / window.ms(), 100)
  Usage { shares: Map.of(gains, ((id, gain)) => (id, share(gain, total))), family_percent }
}
