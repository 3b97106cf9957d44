import ./samples { agreeing_queues, all_orders, chain_table, everyone, random_queues, reversals }

test "lists that allow a common order are all kept" (seed: u64) {
  queues = agreeing_queues(seed, 30, 6)
  ranking = rank(queues)
  expect reversals(queues, ranking.order).is_empty()
  expect ranking.circles.is_empty()
}

test "every reversal is inside one of the reported circles, and those are real" (seed: u64) {
  queues = random_queues(seed, 24, 10, 6)
  ranking = rank(queues)
  leads = chain_table(queues)
  expect ranking.order.sorted() == everyone(24)
  for a in 0..24 {
    caught_with = everyone(24).filter(b => leads[a][b] and leads[b][a])
    expect ranking.circles.count(members => members == caught_with)
      == if caught_with.size > 1 { 1 } else { 0 }
  }

  for (overtaken, overtaker) in reversals(queues, ranking.order) {
    expect ranking.circles.any(members => members.has(overtaken) and members.has(overtaker))
  }
}

test "with few applicants, no order has fewer reversals" (seed: u64) {
  queues = random_queues(seed, 6, 6, 3)
  fewest = all_orders(everyone(6)).map(order => reversals(queues, order).size).min()
  expect fewest == reversals(queues, rank(queues).order).size
}

test "the most senior applicant doesn't pass a circle that they stand behind" {
  expect rank(Queues { applicant_count: 3, lists: [[2, 1, 0], [1, 2]] }).order == [1, 2, 0]
}

test "a junior isn't carried past an outsider by a senior in their circle" {
  expect rank(Queues { applicant_count: 3, lists: [[2, 0], [0, 2], [1]] }).order == [0, 1, 2]
}

test "the checks refuse wrong orders" {
  expect ranks_in([2, 0, 1], 3) == [1, 2, 0]
  expect ranks_in(each<List<Applicant>>([0, 0, 1], [0, 1], [0, 1, 3]), 3) is none
  expect keeps_circles_apart([0, 1, 2], [0, 0, 2], [1, 0, 2])
  expect not keeps_circles_apart([0, 1, 2], [0, 0, 2], [2, 0, 1])
}
