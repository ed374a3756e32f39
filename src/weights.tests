expect shares([]) == []
expect shares([19]) == [1000]
expect shares([0, 0, 0]) == [333, 333, 333]
expect shares([0, 1]) == [555, 445]
expect shares([5, 0]) == [247, 753]
expect shares([0, 19]) == [986, 14]
expect percent(555) == "55.5%" and percent(4) == "0.4%" and percent(1000) == "100.0%"

test "each step costs about a fifth of the weight" {
  niceness: Niceness = each(0..max_niceness)
  expect 78 <= weight(niceness + 1) * 100 / weight(niceness) <= 83
}

test "shares add up to the whole, apart from rounding" (first: Niceness, others: List<Niceness>) {
  found = shares(others + [first])
  expect 2 * (found.sum() - whole).abs() <= found.size
}

test "politeness never gains a share, or costs others one" (
  mine: Niceness,
  others: List<Niceness>,
) {
  if mine == max_niceness { return }
  before = shares(others + [mine])
  after = shares(others + [mine + 1])
  expect after[others.size] <= before[others.size]
  for i in 0..others.size { expect after[i] >= before[i] }
}
