import ./samples { everyone, random_queues, score }

test "the result is no worse than the start, and no single move betters it" (seed: u64) {
  circle = random_queues(seed, 14, 6, 9)
  start = everyone(14).reversed()
  order = improve(circle, start)
  expect order.sorted() == everyone(14)

  reached = score(circle, order)
  expect reached <= score(circle, start)
  for applicant in order {
    for place in 0..order.size {
      var moved = order.filter(other => other != applicant)
      moved.insert(place, applicant)
      expect reached <= score(circle, moved)
    }
  }
}

test "when reversals can't decide, seniority does" {
  circle = Queues(20, [everyone(20), everyone(20).reversed()])
  expect improve(circle, everyone(20).reversed()) == everyone(20)
}
