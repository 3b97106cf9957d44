import random
import ./queues { Queues }
import ./samples { everyone, reversals }

test "the last applicant moves to the front" {
  ranks = [5, 7, 2, 0]
  expect overtakers([0, 1, 2], ranks) == [[2], [2], []]
  expect new_places([0, 1, 2], ranks) == [1, 2, 0]
  expect overtakers([], ranks).is_empty()
}

test "each reversal is found exactly once" (seed: u64) {
  var rng = random.new(seed), list = everyone(15)
  rng.shuffle(edit list)
  var found = List<(Applicant, Applicant)>()
  for at, others in overtakers(list, List.filled_by(15, rank => rank)) {
    for other in others { found.push((list[at], other)) }
  }

  queues = Queues(15, [list])
  expect found.sorted() == reversals(queues, everyone(15)).sorted()
}
