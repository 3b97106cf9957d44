import random
import ./samples { everyone, random_queues, reversals, score }

test "the result is no worse than the start, and no single move betters it" (seed: u64) {
  circle = random_queues(seed, 14, 6, 9)
  start = everyone(14).reversed()
  order = improve(circle, start)
  expect order.sorted() == everyone(14)

  reached = score(circle, order)
  expect reached <= score(circle, start)
  for applicant in order {
    for place in 0..order.size {
      var moved = order.filter(other => other != applicant)
      moved.insert(place, applicant)
      expect reached <= score(circle, moved)
    }
  }
}

test "when reversals can't decide, seniority does" {
  circle = Queues(20, [everyone(20), everyone(20).reversed()])
  expect improve(circle, everyone(20).reversed()) == everyone(20)
}

test "no move is missed in a circle of several blocks" (seed: u64) {
  count = 3 * block_size + 5
  circle = random_queues(seed, count, each(60, 150), 8)
  expect_no_move_helps(circle, improve(circle, everyone(count).reversed()))
}

// Lists in order of seniority, but for a few who stand anywhere. Each has one in `sparseness`.
fn nearly_ordered(seed: u64, count: Size, sparseness: Size) -> Queues {
  var rng = random.new(seed), lists = List<List<Applicant>>()
  for _ in 0..4 * sparseness {
    var list = everyone(count).filter(_ => rng.below(sparseness) == 0)
    for _ in 0..min(rng.below(4), list.size) {
      misplaced = list.remove(rng.below(list.size))
      list.insert(rng.below(list.size + 1), misplaced)
    }

    lists.push(list)
  }

  Queues(count, lists)
}

test "no move is missed where people have few reversals, and those are far away" (seed: u64) {
  count = 3 * block_size + 5
  circle = nearly_ordered(seed, count, each(2, 40))
  expect_no_move_helps(circle, improve(circle, everyone(count)))
}

test "after any moves, a draft has the queues and the reversals that its order gives" (seed: u64) {
  circle = random_queues(seed, 14, 6, 9)
  var rng = random.new(seed), draft = Draft.new(circle, everyone(14).reversed())
  for _ in 0..rng.below(10) {
    applicant = rng.below(14)
    draft.move(applicant, circle.spots()[applicant], rng.below(14))
  }

  for building, list in circle.lists {
    queue = draft.queues[building]
    expect queue.standings.map(one => one.applicant) == draft.order.filter(one => list.has(one))
    expect queue.new_places.map(place => queue.standings[place].applicant) == list
  }

  pairs = reversals(circle, draft.order)
  for applicant, own in draft.reversals {
    expect own.ahead == pairs.count(pair => pair.0 == applicant)
    expect own.behind == pairs.count(pair => pair.1 == applicant)
  }
}

fn expect_no_move_helps(circle: Queues, order: [Applicant]) {
  count = circle.applicant_count

  // What ranking one before another costs. A reversal outweighs all juniors before seniors.
  var costs = List.filled(count, List.filled(count, 0))
  for list in circle.lists {
    for i, one in list {
      for j, other in list {
        costs[one][other] += (if i > j { 1_000_000 } else { 0 }) + (if one > other { 1 } else { 0 })
      }
    }
  }

  for at, one in order {
    var going_forward = 0, going_back = 0
    for other in reverse order[..at] {
      going_forward += costs[one][other] - costs[other][one]
      expect going_forward >= 0
    }

    for other in order[at + 1..] {
      going_back += costs[other][one] - costs[one][other]
      expect going_back >= 0
    }
  }
}
