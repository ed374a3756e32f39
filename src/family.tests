// 0 has the children 1 and 2, 1 has 3, and 3 has 4.
fn sample() -> Family {
  var family = Family.new()
  for parent in [0, 0, 1, 3] { family.add_child(parent) }
  family
}

fn nicenesses(family: Family) -> List<Niceness> { family.workers.map(worker => worker.niceness) }

test "a card for one worker leaves its children alone" {
  var family = sample()
  family.make_polite(Card { reach: :one, steps: 2 }, 1)
  expect nicenesses(family) == [0, 2, 0, 0, 0]
}

test "a card for a branch reaches grandchildren, but not parents or siblings" {
  var family = sample()
  family.make_polite(Card { reach: :branch, steps: 3 }, 1)
  expect nicenesses(family) == [0, 3, 0, 3, 3]
  expect family.shares() == [282, 145, 282, 145, 145]
}

test "niceness stops at 19" {
  var family = sample()
  family.make_polite(Card { reach: :one, steps: 18 }, 3)
  family.make_polite(Card { reach: :branch, steps: 3 }, 1)
  expect nicenesses(family) == [0, 3, 0, 19, 3]
}

test "a child inherits what its parent has at the birth, and nothing later" {
  var family = Family.new()
  family.make_polite(Card { reach: :one, steps: 2 }, 0)
  family.add_child(0)
  family.make_polite(Card { reach: :one, steps: 1 }, 0)
  expect nicenesses(family) == [3, 2]
}

test "a tree lists descendants below their ancestor" {
  expect sample().in_tree_order() == [0, 1, 3, 4, 2]
  expect sample().has_children(3) and not sample().has_children(2)
}
