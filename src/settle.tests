import ./samples { all_orders, everyone, random_queues, reversals, score }

test "when two lists disagree, the senior goes first" {
  expect settle(Queues(2, [[1, 0], [0, 1]])) == [0, 1]
}

test "the senior gives way when that spares a reversal" {
  expect settle(Queues(2, [[1, 0], [0, 1], [1, 0]])) == [1, 0]
}

test "a circle of three costs one reversal, though plain seniority would make two" {
  circle = Queues(3, [[0, 2], [2, 1], [1, 0]])
  expect reversals(circle, everyone(3)).size == 2
  expect settle(circle) == [0, 2, 1]
}

test "a small circle gets the best of all its orders" (seed: u64) {
  circle = random_queues(seed, 5, 6, 5)
  orders = all_orders(everyone(5))
  expect orders.min_by(order => score(circle, order)) == settle(circle)
}

test "a ring of any size costs one reversal" {
  count = each(2, 12, 13, 200)
  ring = Queues(count, List.filled_by(count, at => [Applicant((at + 1) % count), Applicant(at)]))

  expect reversals(ring, settle(ring)) == [(1, 0)]
}

test "a large circle has no more reversals than plain seniority would give it" (seed: u64) {
  circle = random_queues(seed, 40, 8, 20)
  expect reversals(circle, settle(circle)).size <= reversals(circle, everyone(40)).size
}

test "in a large circle too, the senior gives way when that spares reversals" {
  backward = everyone(30).reversed()
  circle = Queues(30, [backward, everyone(30), backward])
  expect settle(circle) == backward
}

// The fewest reversals that any order has. This is too large for `all_orders`, so for each group it
// tries every member in the last place.
fn fewest_reversals(circle: Queues) -> Int {
  count = circle.applicant_count
  var behind = List.filled(count, List<Applicant>()), fewest: List<Int> = [0]
  for list in circle.lists {
    for at, one in list { behind[one].extend(list[at + 1..]) }
  }

  for group in 1..1 << count {
    members = everyone(count).filter(one => (group >> one) % 2 == 1)
    costs =
      members.map(last => fewest[group - (1 << last)] + behind[last].count(one => members.has(one)))
    fewest.push(costs.min() else panic("a group has a member"))
  }

  fewest[fewest.size - 1]
}

test "a circle of 12 gets the fewest reversals possible" {
  circle = random_queues(u64(each(0..10)), 12, 20, 5)
  expect reversals(circle, settle(circle)).size == fewest_reversals(circle)
}
