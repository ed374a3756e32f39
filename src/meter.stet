// Measures what the workers really get, from /proc. It's only for show, and has no say in who wins.
import ./family { WorkerId }
import ./proc { Stat, tick }
import ./weights { Share, share }

// A longer window is steadier, and a shorter one shows outside load sooner.
const longest_window = 4s
const shortest_window = 500ms

type Sample { time: Duration, stats: Map<WorkerId, Stat> }

// `samples` goes back as far as the last change in the family.
pub type Meter { samples: List<Sample> = [] }

pub fn Meter.new() -> Meter { Meter {} }

// `stats` has the workers who are running.
pub fn Meter.record(edit self, time: Duration, take stats: Map<WorkerId, Stat>) {
  @samples.retain(
    earlier => time - earlier.time <= longest_window and is_comparable(earlier.stats, stats)
  )
  @samples.push(Sample { time, stats })
}

fn is_comparable(earlier: Map<WorkerId, Stat>, later: Map<WorkerId, Stat>) -> Bool {
  earlier.size == later.size
    and later.all(
      (id, now) => earlier.get(id) is some(then)
        and then.niceness == now.niceness
        and then.ticks <= now.ticks
    )
}

// `shares` divides up what the family got, so it can be compared with the prediction even under
// outside load. `family_percent` is how much of the processor that was.
pub data Usage { shares: Map<WorkerId, Share>, family_percent: Int }

// Returns none until there's enough to go on.
pub fn Meter.usage(self) -> Usage? {
  first = try @samples.first()
  last = try @samples.last()
  window = last.time - first.time
  gains = last.stats.map((id, stat) => (id, Size(stat.ticks - first.stats[id].ticks)))
  total = gains.sum(((_, gain)) => gain)
  if window < shortest_window or total == 0 { return none }

  // Each worker's ticks are rounded separately, so they can add up to a little over the window.
  family_percent = min(100 * (tick * total).ms() / window.ms(), 100)
  Usage { shares: Map.of(gains, ((id, gain)) => (id, share(gain, total))), family_percent }
}
