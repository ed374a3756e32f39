// Each worker is given as its niceness and its ticks.
fn stats(workers: [(Int, Size)]) -> Map<WorkerId, Stat> {
  var found = Map<WorkerId, Stat>()
  for id, (niceness, ticks) in workers {
    found[id] = Stat { niceness, ticks, start_time: 1, has_exited: false }
  }

  found
}

test "shares are of what the family got, so outside load only shows in the total" {
  var meter = Meter.new()
  meter.record(0s, stats([(0, 500), (5, 500)]))
  expect meter.usage() is none
  meter.record(2s, stats([(0, 575), (5, 525)]))
  expect meter.usage() == Usage { shares: Map.of_pairs([(0, 750), (1, 250)]), family_percent: 50 }
}

test "measuring starts afresh after a move, a birth, a death or a long pause" {
  var meter = Meter.new()
  meter.record(0s, stats([(0, 0), (0, 0)]))
  meter.record(1s, stats([(0, 50), (0, 50)]))
  match each(0..4) {
    0 => meter.record(2s, stats([(0, 100), (3, 100)]))
    1 => meter.record(2s, stats([(0, 100), (0, 100), (0, 0)]))
    2 => meter.record(2s, stats([(0, 100)]))
    else => meter.record(1m, stats([(0, 100), (0, 100)]))
  }

  expect meter.usage() is none
}

test "workers who get no time have no shares" {
  var meter = Meter.new()
  for time in [0s, 1s] { meter.record(time, stats([(0, 9), (0, 9)])) }
  expect meter.usage() is none
}

test "the window is from half a second to four seconds" {
  (time, is_measured) = each((499ms, false), (500ms, true), (4s, true), (4001ms, false))
  var meter = Meter.new()
  meter.record(0s, stats([(0, 0)]))
  meter.record(time, stats([(0, 10)]))
  expect (meter.usage() is not none) == is_measured
}

test "measuring starts afresh if a count goes backward" {
  var meter = Meter.new()
  meter.record(0s, stats([(0, 50), (0, 50)]))
  meter.record(1s, stats([(0, 49), (0, 150)]))
  expect meter.usage() is none
}

// The time from one look at three workers to the next. About one in eight has a move in it.
data Interval { quarter_seconds: Small, ticks: [u8; 3], move_if_eight: Small }
type Small = Int where 1 <= it <= 8

fn seconds_in(intervals: [Interval]) -> F64 {
  F64(intervals.sum(each => each.quarter_seconds)) / 4.0
}

test "shares are those of the last four seconds, or since the last move" (
  intervals: List<Interval>,
) {
  var meter = Meter.new(), time = 0s, recent = List<Interval>()
  var workers: List<(Int, Size)> = [(0, 700), (0, 0), (0, 30)]
  meter.record(time, stats(workers))
  for interval in intervals {
    time += 250ms * interval.quarter_seconds
    for id, gain in interval.ticks { workers[id].1 += gain }
    recent.push(interval)
    while seconds_in(recent) > 4.0 { recent.remove(0) }
    if interval.move_if_eight == 8 {
      workers[1].0 += 1
      recent.clear()
    }

    meter.record(time, stats(workers))
    gains = [0, 1, 2].map(id => F64(recent.sum(each => Int(each.ticks[id]))))
    total = gains.sum()
    expect (meter.usage() is none) == (seconds_in(recent) < 0.5 or total == 0.0)
    usage = meter.usage() else continue
    for id, gain in gains {
      expect F64(usage.shares[id]) == (1000.0 * gain / total).round()
    }

    expect F64(usage.family_percent) == min((total / seconds_in(recent)).floor(), 100.0)
  }
}
