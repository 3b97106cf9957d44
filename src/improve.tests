import ./samples { everyone, random_queues, score }

test "the result is no worse than the start, and no single move betters it" (seed: u64) {
  circle = random_queues(seed, 14, 6, 9)
  start = everyone(14).reversed()
  order = improve(circle, start)
  expect order.sorted() == everyone(14)

  reached = score(circle, order)
  expect reached <= score(circle, start)
  for applicant in order {
    for place in 0..order.size {
      var moved = order.filter(other => other != applicant)
      moved.insert(place, applicant)
      expect reached <= score(circle, moved)
    }
  }
}

test "when reversals can't decide, seniority does" {
  circle = Queues(20, [everyone(20), everyone(20).reversed()])
  expect improve(circle, everyone(20).reversed()) == everyone(20)
}

test "no move is missed in a circle of several blocks" (seed: u64) {
  count = 3 * block_size + 5
  circle = random_queues(seed, count, each(60, 150), 8)
  order = improve(circle, everyone(count).reversed())

  // What ranking one before another costs. A reversal outweighs all juniors before seniors.
  var costs = List.filled(count, List.filled(count, 0))
  for list in circle.lists {
    for i, one in list {
      for j, other in list {
        costs[one][other] += (if i > j { 1_000_000 } else { 0 }) + (if one > other { 1 } else { 0 })
      }
    }
  }

  for at, one in order {
    var going_forward = 0, going_back = 0
    for other in reverse order[..at] {
      going_forward += costs[one][other] - costs[other][one]
      expect going_forward >= 0
    }

    for other in order[at + 1..] {
      going_back += costs[other][one] - costs[one][other]
      expect going_back >= 0
    }
  }
}
