import ./queues { Spot }
import ./samples {
  agreeing_queues, all_orders, chain_table, clustered_queues, contradictions_in, everyone,
  random_queues, reversals, score,
}
import ./turns_model { Bound, random_promises, take_turns }

test "lists that allow a common order are all kept" (seed: u64) {
  queues = agreeing_queues(seed, 30, 6)
  ranking = rank(queues)
  expect reversals(queues, ranking.order).is_empty()
  expect ranking.circles.is_empty()
}

test "every reversal is inside one of the reported circles, and those are real" (seed: u64) {
  queues = random_queues(seed, 24, 10, 6)
  ranking = rank(queues)
  leads = chain_table(queues)
  expect ranking.order.sorted() == everyone(24)
  for a in 0..24 {
    caught_with = everyone(24).filter(b => leads[a][b] and leads[b][a])
    expect ranking.circles.count(members => members == caught_with)
      == if caught_with.size > 1 { 1 } else { 0 }
  }

  for (overtaken, overtaker) in reversals(queues, ranking.order) {
    expect ranking.circles.any(members => members.has(overtaken) and members.has(overtaker))
  }
}

test "with few applicants, no order has fewer reversals" (seed: u64) {
  queues = random_queues(seed, 6, 6, 3)
  fewest = all_orders(everyone(6)).map(order => reversals(queues, order).size).min()
  expect fewest == reversals(queues, rank(queues).order).size
}

test "the most senior applicant doesn't pass a circle that they stand behind" {
  expect rank(Queues(3, [[2, 1, 0], [1, 2]])).order == [1, 2, 0]
}

test "a junior isn't carried past an outsider by a senior in their circle" {
  expect rank(Queues(3, [[2, 0], [0, 2], [1]])).order == [0, 1, 2]
}

test "in a large circle, a senior with nobody left ahead isn't overtaken" {
  // The search settles this circle with 7 before 0. But 0 is free as soon as 1 has a rank.
  queues = Queues(13, [[0, 7], [7, 10, 5, 3, 9], [4, 9, 12, 11], [11, 6, 8], [8, 2], [2, 4, 1, 0]])

  expect rank(queues).order == [2, 4, 1, 0, 7, 10, 5, 3, 9, 12, 11, 6, 8]
  expect reversals(queues, rank(queues).order) == [(8, 2)]
}

test "in a large circle, nobody is overtaken whom one move would spare" {
  // After the first merge, 5 is overtaken by 2, though 5 could go right before 2 at no cost.
  queues = Queues(13, [
    [4, 12, 1],
    [2, 0, 3],
    [8, 1, 5],
    [11, 9, 8],
    [8, 10, 11],
    [7, 4],
    [4, 5, 2, 6, 7],
    [12, 2, 3, 11],
  ])

  expect reversals(queues, rank(queues).order) == [(11, 8), (9, 8), (7, 4)]
}

// The most senior of those who are `left` and have none of the others ahead of them in any list.
fn first_free(lists: [List<Applicant>], left: [Applicant]) -> Applicant? {
  waiting = Set.of(left)
  var behind = Set<Applicant>()
  for list in lists {
    for at, one in list.filter(other => waiting.has(other)) {
      if at > 0 { behind.add(one) }
    }
  }

  left.filter(one => not behind.has(one)).min()
}

// The queues with the members of each contradiction in the best of their orders that obey.
fn plainly_settled(queues: Queues, bound: Bound) -> List<List<Applicant>> {
  var lists = copy queues.lists
  for members in contradictions_in(queues) {
    inside =
      queues.lists.map(list => list.filter_map(one => members.find(one)).map(at => Applicant(at)))
    circle = Queues(members.size, inside)
    orders = all_orders(everyone(members.size))
      .filter(order => bound.is_obeyed_by(order.map(number => members[number])))
    best = orders.min_by(order => score(circle, order)) else panic("there is always an order")
    for edit list in lists {
      seats = everyone(list.size).filter(at => members.has(list[at]))
      sitters = best.map(number => members[number]).filter(one => list.has(one))
      for turn, seat in seats { list[seat] = sitters[turn] }
    }
  }

  lists
}

// Draws no protections at all, or promises, or front places, or both. Returns the ranking with
// them, and what the plain model says that they bind.
fn rank_protected(seed: u64, queues: Queues) -> (Ranking, Bound) {
  (promised, front) = (random_promises(seed, queues, each(0, 5)), each(0, 2))
  (rank(queues, protections.protect(queues, promised, front)), take_turns(queues, promised, front))
}

test "with small contradictions, the ranks are those of a plain model" (seed: u64) {
  queues = clustered_queues(seed, 20, 4, 5)
  (ranking, bound) = rank_protected(seed, queues)
  lists = plainly_settled(queues, bound)
  var order = List<Applicant>()
  while first_free(lists, everyone(20).filter(one => not order.has(one))) is some(next) {
    order.push(next)
  }

  expect ranking.order == order
}

test "with large ones too, the next rank goes to the most senior who is free" (seed: u64) {
  // Many short lists make a loose circle, in which the search leaves the most room for a mistake.
  queues = each(random_queues(seed, 80, 70, 4), clustered_queues(seed, 80, 3, 30))
  (ranking, _) = rank_protected(seed, queues)
  new_lists = queues.lists.map(list => list.sorted_by(one => ranking.ranks[one]))
  for at, next in ranking.order {
    left = ranking.order[at..]
    expect first_free(new_lists, left) == next
    expect (first_free(queues.lists, left) else next) >= next
  }
}

test "no single move in the final ranks removes a reversal, unless it breaks a binding" (
  seed: u64,
) {
  queues = each(random_queues(seed, 60, 50, 5), clustered_queues(seed, 60, 3, 30))
  (ranking, bound) = rank_protected(seed, queues)
  order = ranking.order
  expect bound.is_obeyed_by(order)

  // In how many queues each applicant stood ahead of each other.
  var ahead = List.filled(60, List.filled(60, 0))
  for list in queues.lists {
    for at, one in list {
      for other in list[at + 1..] { ahead[one][other] += 1 }
    }
  }

  // Passing someone adds a reversal where they stood ahead, and removes one where they didn't.
  for last in 0..order.size {
    for first in 0..last {
      (front, back, span) = (order[first], order[last], order[first..=last])
      expect span.sum(other => ahead[other][back] - ahead[back][other]) >= 0
        or span.any(other => bound.before[other][back])
      expect span.sum(other => ahead[front][other] - ahead[other][front]) >= 0
        or span.any(other => bound.before[front][other])
    }
  }
}

test "a promise is kept even if that costs more reversals" {
  count = each(2, 12, 13, 200)
  others = everyone(count)[1..]
  queues = Queues(count, [everyone(count), others + [0], others + [0]])
  expect rank(queues).order == others + [0]
  promised = protections.protect(queues, [Spot { building: 0, at: 0 }], 0)
  expect rank(queues, promised).order == everyone(count)
}

test "a junior with a protected place is brought forward, and their queue isn't held back" {
  // 60 is ahead of the even numbers from 2 in one queue, and last in two queues of everyone.
  var evens = everyone(60)[2..].filter(one => one % 2 == 0)
  evens.insert(0, 60)
  queues = Queues(61, [evens, everyone(61), everyone(61)])
  var expected = everyone(60)
  expected.insert(2, 60)
  expect rank(queues, protections.protect(queues, [], 1)).order == expected
}

test "a contradiction without a protected place has no more reversals than seniority gives" (
  seed: u64,
) {
  queues = clustered_queues(seed, 90, 4, 25)
  (ranking, bound) = rank_protected(seed, queues)
  holders = bound.places.map(place => queues.lists[place.spot.building][place.spot.at])
  for members in ranking.circles {
    if members.any(one => holders.has(one)) { continue }
    inside = Queues(90, queues.lists.map(list => list.filter(one => members.has(one))))
    expect reversals(inside, ranking.order).size <= reversals(inside, everyone(90)).size
  }
}

test "the check refuses ranks in which a protected place is overtaken" {
  queues = Queues(3, [[0, 1, 2]])
  place = Protection {
    spot: Spot { building: 0, at: 0 },
    holder: 0,
    reason: :front,
    gives_way_to: [1],
  }

  expect place.is_obeyed(queues, [1, 0, 2])
  expect not place.is_obeyed(queues, [2, 0, 1])
}

test "the checks refuse wrong orders" {
  expect ranks_in([2, 0, 1], 3) == [1, 2, 0]
  expect ranks_in(each<List<Applicant>>([0, 0, 1], [0, 1], [0, 1, 3]), 3) is none
  expect keeps_circles_apart([0, 1, 2], [0, 0, 2], [1, 0, 2])
  expect not keeps_circles_apart([0, 1, 2], [0, 0, 2], [2, 0, 1])
}
