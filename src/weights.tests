expect shares([]) == []
expect shares([19]) == [1000]
expect shares([0, 0, 0]) == [333, 333, 333]
expect shares([0, 1]) == [555, 445]
expect shares([5, 0]) == [247, 753]
expect shares([0, 19]) == [986, 14]
expect percent(555) == "55.5%" and percent(4) == "0.4%" and percent(1000) == "100.0%"

// Recorded from `nice -n N grep load.weight /proc/self/sched` on 64-bit Linux, which multiplies its
// weights by 1024. test/kernel.stet asks the running kernel too, where it can.
const reported_by_linux = [
  1048576, 839680, 670720, 538624, 433152, 343040, 278528, 220160, 176128, 140288, 112640, 89088,
  71680, 57344, 46080, 36864, 29696, 23552, 18432, 15360,
]

test "every weight is the one that Linux reports" {
  niceness: Niceness = each(0..=19)
  expect weight(niceness) * 1024 == reported_by_linux[niceness]
}

test "each step costs about a fifth of the weight" {
  niceness: Niceness = each(0..max_niceness)
  expect 78 <= weight(niceness + 1) * 100 / weight(niceness) <= 83
}

test "shares add up to the whole, apart from rounding" (first: Niceness, others: List<Niceness>) {
  found = shares(others + [first])
  expect 2 * (found.sum() - whole).abs() <= found.size
}

test "politeness never gains a share, or costs others one" (
  mine: Niceness,
  others: List<Niceness>,
) {
  if mine == max_niceness { return }
  before = shares(others + [mine])
  after = shares(others + [mine + 1])
  expect after[others.size] <= before[others.size]
  for i in 0..others.size { expect after[i] >= before[i] }
}
