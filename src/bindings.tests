import random
import ./samples { everyone, random_queues }
import ./turns_model { random_promises, take_turns }

test "a holder is brought forward, and the others keep their order" {
  var bindings = Bindings()
  expect bindings.impose_on([3, 1, 0, 2]) == [3, 1, 0, 2]
  bindings.add(2, 1)
  expect bindings.impose_on([3, 1, 0, 2]) == [3, 2, 1, 0]
}

test "a queue in which every place is kept needs only one pair for each" {
  queues = Queues(100, [everyone(100)])
  var count = 0
  each_pair(queues, protections.protect(queues, [], 100), (_, _) => { count += 1 })
  expect count == 99
}

test "the pairs bind all that a plain model does, and nothing else" (seed: u64) {
  queues = random_queues(seed, 12, 6, 8)
  (promised, front) = (random_promises(seed, queues, 3), each(0, 2, 100))
  expected = take_turns(queues, promised, front)

  var bindings = Bindings()
  each_pair(queues, protections.protect(queues, promised, front), (first, second) => {
    expect expected.before[first][second]
    bindings.add(first, second)
  })

  var rng = random.new(seed), start = everyone(12)
  rng.shuffle(edit start)
  order = bindings.impose_on(start)
  expect order.sorted() == everyone(12) and expected.is_obeyed_by(order)
  expect bindings.impose_on(order) == order
}
