// Merges queues into one order, as a clerk would who calls people from the fronts of the queues.
import ./queues { Applicant, Queues }

// Calls the most senior applicant who has nobody left ahead of them in any queue, again and again.
// So if the queues allow a common order, this is one. When everyone who's left is behind somebody,
// it calls the most senior of them all.
pub fn merge(queues: Queues) -> List<Applicant> {
  spots = queues.spots()
  var fronts = List.filled(queues.lists.size, 0)
  var is_called = List.filled(queues.applicant_count, false)

  // For each applicant, the number of queues in which somebody is still ahead of them.
  var blocked = spots.map(own => own.count(spot => spot.at > 0))
  var free = Heap<Applicant>()
  for applicant, count in blocked {
    if count == 0 { free.push(applicant, (a, b) => a < b) }
  }

  var order = List<Applicant>(), most_senior = 0
  while order.size < queues.applicant_count {
    while is_called[most_senior] { most_senior += 1 }
    called = free.pop((a, b) => a < b) else most_senior
    order.push(called)
    is_called[called] = true

    for spot in spots[called] {
      list = queues.lists[spot.building]
      edit front = fronts[spot.building]
      if front != spot.at { continue }
      while front < list.size and is_called[list[front]] { front += 1 }

      next = list.get(front) else continue
      blocked[next] -= 1
      if blocked[next] == 0 { free.push(next, (a, b) => a < b) }
    }
  }

  order
}
