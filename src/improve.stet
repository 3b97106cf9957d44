// Reduces the reversals in a circle that's too large for an exact search.
import ./queues { Applicant, Queues, Spot }

// Moves one applicant at a time to their best place, until no such move is left. A move has to
// remove a reversal, or else put a senior back before a junior in a queue at no cost in reversals.
pub fn improve(circle: Queues, take order: List<Applicant>) -> List<Applicant> {
  spots = circle.spots()
  var draft = Draft.new(order), has_moved = true
  while has_moved {
    has_moved = false
    for applicant, is_involved in in_reversals(circle, draft.places) {
      if not is_involved { continue }
      best = draft.best_place(circle, applicant, spots[applicant])
      if best == draft.places[applicant] { continue }
      draft.move(applicant, best)
      has_moved = true
    }
  }

  draft.order
}

// Flags those who overtake or are overtaken. Nobody else can gain by moving.
fn in_reversals(circle: Queues, places: [Int]) -> List<Bool> {
  var flags = List.filled(places.size, false)
  for list in circle.lists {
    var last = -1, first = places.size
    for applicant in list {
      if places[applicant] < last { flags[applicant] = true } else { last = places[applicant] }
    }

    for applicant in reverse list {
      if places[applicant] > first { flags[applicant] = true } else { first = places[applicant] }
    }
  }

  flags
}

// An order, and each applicant's index in it.
type Draft { order: List<Applicant>, places: List<Int> }

fn Draft.new(take order: List<Applicant>) -> Draft {
  var places = List.filled(order.size, 0)
  for place, applicant in order { places[applicant] = place }
  Draft { order, places }
}

fn Draft.move(edit self, applicant: Applicant, to: Int) {
  var place = @places[applicant]
  step = (to - place).sign()
  while place != to {
    passed = @order[place + step]
    @order[place] = passed
    @places[passed] = place
    place += step
  }

  @order[to] = applicant
  @places[applicant] = to
}

// The range of places that's worth trying: as far each way as the applicant has a reversal.
fn Draft.reach(self, circle: Queues, applicant: Applicant, spots: [Spot]) -> (Int, Int) {
  var first = @places[applicant], last = first
  for spot in spots {
    list = circle.lists[spot.building]
    for behind in list[spot.at..] { first = min(first, @places[behind]) }
    for ahead in list[..spot.at] { last = max(last, @places[ahead]) }
  }

  (first, last)
}

// The place where the applicant costs least. That's their own unless another is strictly better.
fn Draft.best_place(self, circle: Queues, applicant: Applicant, spots: [Spot]) -> Int {
  (first, last) = @reach(circle, applicant, spots)
  here = @places[applicant]

  // One reversal outweighs all that a move can gain in seniority.
  reversal_cost = 2 * spots.sum(spot => circle.lists[spot.building].size)

  // For each place in reach, how much more it costs to be behind its holder than ahead of them.
  var costs = List.filled(last - first + 1, 0)
  for spot in spots {
    for at, other in circle.lists[spot.building] {
      place = @places[other]
      if place < first or place > last { continue }
      costs[place - first] += (if at > spot.at { reversal_cost } else { -reversal_cost })
        + (if other > applicant { 1 } else { -1 })
    }
  }

  var best = here, least = 0, cost = 0
  for place in reverse first..here {
    cost -= costs[place - first]
    if cost < least { (best, least) = (place, cost) }
  }

  cost = 0
  for place in here + 1..=last {
    cost += costs[place - first]
    if cost < least { (best, least) = (place, cost) }
  }

  best
}
