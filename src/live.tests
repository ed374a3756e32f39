import ./samples

test "a zombie, or a stranger with a worker's pid, is gone and isn't measured" {
  var live = Live.new(3)
  for id in 0..3 { live.hear(samples.hello(id)) }
  for second in 0..3 {
    stat = Stat { niceness: 0, ticks: 30 * second, start_time: 1, has_exited: false }
    var found = Map<WorkerId, Stat?>()
    found[0] = stat
    found[1] = Stat { ..stat, has_exited: second > 0 }
    found[2] = Stat { ..stat, start_time: if second > 0 { 2 } else { 1 } }
    live.record(1s * second, found)
  }

  expect [0, 1, 2].map(id => live.fate(id, [])) == [:running(70, 0), :gone(71), :gone(72)]
  expect live.meter.usage()?.shares.keys() == [0] and live.pids_to_look_up() == [(0, 70)]
}
