import ./samples { all_orders, everyone, random_queues }

test "the check accepts just the orders in which each passed senior was waiting for somebody" (
  seed: u64,
) {
  queues = random_queues(seed, 5, 4, 3)
  for order in all_orders(everyone(5)) {
    ranks = everyone(5).map(one => order.find(one) else panic("no rank"))
    is_fair = everyone(5).all(at => order[at..].all(passed => {
      passed >= order[at] or queues.lists.any(list => {
        list[..list.find(passed) else 0].any(ahead => ranks[ahead] >= at)
      })
    }))

    expect is_followed(queues, order, ranks) == is_fair
  }
}
