import time { Date }
import ./records { Files, Source }
import ./samples { everyone, random_queues }
import ./turns_model { random_spots, take_turns }

fn can_keep(queues: Queues, promised: [Spot]) -> Bool {
  take_turns(queues, promised, 0).can_be_obeyed()
}

test "a circle is found just when promises clash, and has no promise to spare" (seed: u64) {
  queues = each(random_queues(seed, 10, 4, 8), random_queues(seed, 16, 30, 3))
  promised = random_spots(seed, queues, each(4, 10, 60))
  found = find_circle(queues, promised)
  expect (found is none) == can_keep(queues, promised)
  expect find_circle(queues, promised.reversed()) == found

  circle = found else return
  expect circle.all(spot => promised.has(spot)) and not can_keep(queues, circle)
  for at, spot in circle {
    next = circle[(at + 1) % circle.size]
    expect queues.lists[spot.building][spot.at + 1..].has(queues.lists[next.building][next.at])
    expect can_keep(queues, circle[..at] + circle[at + 1..])
  }
}

test "the promises that merely stand between two in a circle aren't part of it" {
  queues = Queues(50, [everyone(50), [49, 0]])
  promised = queues.spots().flat_map(own => own)
  expect find_circle(queues, promised).map(circle => circle.sorted_by(spot => spot.building))
    == [Spot { building: 0, at: 0 }, Spot { building: 1, at: 0 }]
}

test "a circle is described by the first row of each promise" {
  list = """
    building,position,member,name,joined
    Engen,1,1,Anne,2006-03-01
    Engen,2,2,Bo,2007-03-01
    Havnen,1,2,Bo,2007-03-01
    Havnen,2,1,Anne,2006-03-01
    """
  promise_files = [
    Source { name: "first", text: "member,building\n2,Engen\n1,Engen\n01,ENGEN\n" },
    Source { name: "second", text: "member,building\n1,Engen\n2,havnen\n" },
  ]
  var files = Files { lists: [Source { name: "lists", text: list }], promises: promise_files[..1] }
  changeover = Date { year: 2027, month: 2, day: 1 }
  expect problems(register.read(files, changeover)).is_empty()

  files.promises.push(promise_files[1])
  expect problems(register.read(files, changeover)) == [
    "these promises form a circle, so they can't all be kept:",
    "second:3: member 2 must stay ahead of member 1 in Havnen",
    "first:3: member 1 must stay ahead of member 2 in Engen",
  ]
}
