// Merges queues into one order, as a clerk would who calls people from the fronts of the queues.
import ./queues { Applicant, Queues, Spot }

// Calls the most senior applicant who has nobody left ahead of them in any queue, again and again.
// So if the queues allow a common order, this is one. When everyone who's left is behind somebody,
// it calls the most senior of them all.
pub fn merge(queues: Queues) -> List<Applicant> {
  call_all(queues.applicant_count, [Progress.new(queues)])
}

// Merges `settled`, but doesn't hold back anyone who has nobody left ahead of them in `original`.
// Calling such an applicant overtakes nobody, and spares a reversal that the search had missed.
pub fn merge_settled(original: Queues, settled: Queues) -> List<Applicant> {
  require original.applicant_count == settled.applicant_count

  call_all(original.applicant_count, [Progress.new(original), Progress.new(settled)])
}

// An applicant is free as soon as they are in one of the versions of the queues.
fn call_all(applicant_count: Size, take versions: List<Progress>) -> List<Applicant> {
  var is_called = List.filled(applicant_count, false), free = Heap<Applicant>()
  for applicant in 0..applicant_count {
    if is_free(versions, applicant) { free.push(applicant, (a, b) => a < b) }
  }

  var order = List<Applicant>(), most_senior = 0
  while order.size < applicant_count {
    while is_called[most_senior] { most_senior += 1 }
    called = free.pop((a, b) => a < b) else most_senior
    if is_called[called] { continue }  // A second version has freed them too.
    order.push(called)
    is_called[called] = true

    for edit version in versions {
      version.pass(called, is_called, freed => free.push(freed, (a, b) => a < b))
    }
  }

  order
}

fn is_free(versions: [Progress], applicant: Applicant) -> Bool {
  versions.any(version => version.blocked[applicant] == 0)
}

// How far the clerk has come in one version of the queues.
type Progress {
  lists: [List<Applicant>],
  spots: List<List<Spot>>,
  fronts: List<Int>,   // For each queue, where the first who hasn't been called stands.
  blocked: List<Int>,  // For each applicant, how many queues still have somebody ahead of them.
}

fn Progress.new(queues: Queues) -> Progress {
  spots = queues.spots()
  blocked = spots.map(own => own.count(spot => spot.at > 0))
  Progress { lists: queues.lists, spots, fronts: List.filled(queues.lists.size, 0), blocked }
}

// Moves the fronts past an applicant who was just called, and reports everyone whom that frees.
fn Progress.pass(edit self, called: Applicant, is_called: [Bool], on_free: fn(Applicant)) {
  for spot in @spots[called] {
    list = @lists[spot.building]
    edit front = @fronts[spot.building]
    if front != spot.at { continue }
    while front < list.size and is_called[list[front]] { front += 1 }

    next = list.get(front) else continue
    @blocked[next] -= 1
    if @blocked[next] == 0 { on_free(next) }
  }
}
