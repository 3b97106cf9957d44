// Reduces the reversals in a circle that's too large for an exact search.
import ./bindings { Bindings }
import ./queues { Applicant, Queues, Spot }

// Moves one applicant at a time to their best place, until no such move is left. A move has to
// remove a reversal, or else put a senior back before a junior in a queue at no cost in reversals.
// `order` has to obey the bindings, and no move breaks one.
pub fn improve(
  circle: Queues,
  take order: List<Applicant>,
  bindings: Bindings = Bindings(),
) -> List<Applicant> {
  spots = circle.spots()
  var draft = Draft.new(order), has_moved = true
  while has_moved {
    has_moved = false
    for applicant, is_involved in in_reversals(circle, draft.places) {
      if not is_involved { continue }
      best = draft.best_place(circle, bindings, applicant, spots[applicant])
      if best == draft.places[applicant] { continue }
      draft.move(applicant, best)
      has_moved = true
    }
  }

  draft.order
}

// Flags those who overtake or are overtaken. Nobody else can gain by moving.
fn in_reversals(circle: Queues, places: [Int]) -> List<Bool> {
  var flags = List.filled(places.size, false)
  for list in circle.lists {
    var last = -1, first = places.size
    for applicant in list {
      if places[applicant] < last { flags[applicant] = true } else { last = places[applicant] }
    }

    for applicant in reverse list {
      if places[applicant] > first { flags[applicant] = true } else { first = places[applicant] }
    }
  }

  flags
}

// An order, and each applicant's index in it.
type Draft { order: List<Applicant>, places: List<Int> }

fn Draft.new(take order: List<Applicant>) -> Draft {
  var places = List.filled(order.size, 0)
  for place, applicant in order { places[applicant] = place }
  Draft { order, places }
}

fn Draft.move(edit self, applicant: Applicant, to: Int) {
  var place = @places[applicant]
  step = (to - place).sign()
  while place != to {
    passed = @order[place + step]
    @order[place] = passed
    @places[passed] = place
    place += step
  }

  @order[to] = applicant
  @places[applicant] = to
}

const block_size = 64

// The reversals that an applicant would add and remove by passing a block of places.
data Block { added: Int = 0, removed: Int = 0 }

fn Block.count(edit self, is_reversal: Bool) {
  if is_reversal { @removed += 1 } else { @added += 1 }
}

// The range of places that's worth trying. Counting by blocks rules out most of a large circle.
fn Draft.reach(self, circle: Queues, applicant: Applicant, spots: [Spot]) -> (Int, Int) {
  here = @places[applicant]

  // The blocks on each side, nearest first.
  var before = List.filled(here / block_size + 1, Block {})
  var after = List.filled((@order.size - here) / block_size + 1, Block {})
  for spot in spots {
    for at, other in circle.lists[spot.building] {
      place = @places[other]
      if place < here { before[(here - place) / block_size].count(at > spot.at) }
      if place > here { after[(place - here) / block_size].count(at < spot.at) }
    }
  }

  (max(here - useful_distance(before), 0), min(here + useful_distance(after), @order.size - 1))
}

// A move that helps ends by removing a reversal, and removes at least as many as it adds. This is
// the distance to the end of the last block in which one could end.
fn useful_distance(blocks: [Block]) -> Int {
  var distance = 0, added_so_far = 0
  for at, block in blocks {
    if block.removed > 0 and block.removed >= added_so_far { distance = (at + 1) * block_size }
    added_so_far += block.added - block.removed
  }

  distance
}

// The place where the applicant costs least. That's their own unless another is strictly better.
fn Draft.best_place(
  self,
  circle: Queues,
  bindings: Bindings,
  applicant: Applicant,
  spots: [Spot],
) -> Int {
  var (first, last) = @reach(circle, applicant, spots)
  for other in bindings.before(applicant) { first = max(first, @places[other] + 1) }
  for other in bindings.after(applicant) { last = min(last, @places[other] - 1) }
  here = @places[applicant]

  // One reversal outweighs all that a move can gain in seniority.
  reversal_cost = 2 * spots.sum(spot => circle.lists[spot.building].size)

  // For each place in reach, how much more it costs to be behind its holder than ahead of them.
  var costs = List.filled(last - first + 1, 0)
  for spot in spots {
    for at, other in circle.lists[spot.building] {
      place = @places[other]
      if place < first or place > last { continue }
      costs[place - first] += (if at > spot.at { reversal_cost } else { -reversal_cost })
        + (if other > applicant { 1 } else { -1 })
    }
  }

  var best = here, least = 0, cost = 0
  for place in reverse first..here {
    cost -= costs[place - first]
    if cost < least { (best, least) = (place, cost) }
  }

  cost = 0
  for place in here + 1..=last {
    cost += costs[place - first]
    if cost < least { (best, least) = (place, cost) }
  }

  best
}
