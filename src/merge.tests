import ./samples { agreeing_queues, all_orders, everyone, random_queues, reversals }

test "the queues come before seniority, and seniority decides the rest" {
  expect merge(Queues(0, [])).is_empty()
  expect merge(Queues(4, [[2, 0], [1], [], [3]])) == [1, 2, 0, 3]
}

test "a ring is broken at its most senior applicant" {
  ring = Queues(4, [[3, 2], [2, 1], [1, 0], [0, 3]])
  expect merge(ring) == [0, 3, 2, 1]
}

test "of all common orders, it picks the one that has seniors earliest" (seed: u64) {
  queues = agreeing_queues(seed, 5, 4)
  orders = all_orders(everyone(5))
  expect orders.first_where(order => reversals(queues, order).is_empty()) == merge(queues)
}

test "it calls everyone once, and reverses no more than plain seniority would" (seed: u64) {
  queues = random_queues(seed, 12, 5, 6)
  order = merge(queues)
  expect order.sorted() == everyone(12)
  expect reversals(queues, order).size <= reversals(queues, everyone(12)).size
}
