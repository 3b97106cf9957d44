import ./samples { random_queues }
import ./turns_model { Place, random_promises, take_turns }

// Each place that gives way, as (building, index, to whom).
fn giving_way(queues: Queues, promised: [Spot], front: Size) -> List<(Int, Int, List<Applicant>)> {
  protect(queues, promised, front)
    .filter(place => not place.is_kept())
    .map(place => (Int(place.spot.building), Int(place.spot.at), place.gives_way_to))
}

test "of two places that are equally far forward, the senior's is kept" {
  expect giving_way(Queues(2, [[1, 0], [0, 1]]), [], 1) == [(0, 0, [0])]
}

test "a lower old place wins over more credited time" {
  expect giving_way(Queues(3, [[2, 0, 1], [1, 0]]), [], 2) == [(0, 1, [1])]
}

test "a promise wins over any front place, which then gives way to those who are bound alone" {
  queues = Queues(4, [[0, 1, 2], [3, 1, 0]])
  expect giving_way(queues, [Spot { building: 1, at: 1 }], 1) == [(0, 0, [1])]
}

test "a place gives way to someone who is bound to rank before its holder through others" {
  expect giving_way(Queues(3, [[0, 1], [1, 2], [2, 0]]), [], 1) == [(2, 0, [0])]
}

test "a place that gives way still binds its holder before the rest" {
  expect giving_way(Queues(3, [[0, 1], [1, 0, 2], [2, 1]]), [], 1) == [(1, 0, [0]), (2, 0, [1])]
}

test "a promised front place and a repeated promise count once" {
  spot = Spot { building: 0, at: 1 }
  expect protect(Queues(2, [[0, 1]]), [spot, spot], 100).map(place => (place.holder, place.reason))
    == [(1, :promise), (0, :front)]
}

test "the order of the promises changes nothing" (seed: u64) {
  queues = random_queues(seed, 12, 6, 8)
  promised = random_promises(seed, queues, 8)
  expect protect(queues, promised.reversed(), 2) == protect(queues, promised, 2)
}

test "the places are those of a plain model" (seed: u64) {
  queues = each(random_queues(seed, 12, 6, 8), random_queues(seed, 30, 25, 4))
  (promised, front) = (random_promises(seed, queues, each(0, 8)), each(0, 2, 100))
  places = protect(queues, promised, front).map(place => Place {
    spot: place.spot,
    is_promise: place.reason is :promise,
    gives_way_to: place.gives_way_to,
  })

  expected = take_turns(queues, promised, front)
  expect expected.can_be_obeyed()
  expect places.size == expected.places.size and expected.places.all(place => places.has(place))
}
