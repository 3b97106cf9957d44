import ./samples { chain_table, random_queues }

test "two applicants share a leader just when each leads to the other" (seed: u64) {
  queues = random_queues(seed, 12, 6, 4)
  leaders = find_leaders(queues)
  leads = chain_table(queues)
  for a in 0..12 {
    for b in 0..12 {
      expect (leaders[a] == leaders[b]) == (leads[a][b] and leads[b][a])
    }
  }
}

test "the check refuses a group that only leads one way" {
  queues = Queues(2, [[0, 1]])
  expect reaches_all(queues, [0, 0], :backward)
  expect not reaches_all(queues, [0, 0], :forward)
  expect not reaches_all(queues, [1, 1], :backward)
}

test "the check refuses a circle that's split in two" {
  expect goes_down([0, 1, 2], [1, 1, 0])
  expect not goes_down([2, 0], [1, 1, 0])
}
