// Reduces the reversals in a circle that's too large for an exact search.
import ./bindings { Bindings }
import ./queues { Applicant, Queues, Spot }

// Moves one applicant at a time to their best rank, until no such move is left. A move has to
// remove a reversal, or else put a senior back before a junior in a queue at no cost in reversals.
// `order` has to obey the bindings, and no move breaks one.
pub fn improve(
  circle: Queues,
  take order: List<Applicant>,
  bindings: Bindings = Bindings(),
) -> List<Applicant> {
  spots = circle.spots()
  var draft = Draft.new(circle, order), has_moved = true
  while has_moved {
    has_moved = false

    // Only those who overtake or are overtaken can gain by moving.
    involved = draft.reversals.map(own => own.ahead + own.behind > 0)
    for applicant, is_involved in involved {
      if not is_involved { continue }
      best = draft.best_rank(bindings, applicant, spots[applicant])
      if best == draft.ranks[applicant] { continue }
      draft.move(applicant, spots[applicant], best)
      has_moved = true
    }
  }

  draft.order
}

// An order, and what it does to the queues.
type Draft {
  order: List<Applicant>,
  ranks: List<Int>,            // Each applicant's index in `order`.
  queues: List<Queue>,         // One for each building.
  reversals: List<Reversals>,  // For each applicant.
}

// One building's queue, in the draft's order. A place is an index in a queue, and `new_places` has
// one for each old place.
type Queue { standings: List<Standing>, new_places: List<Int> }

data Standing { applicant: Applicant, old_place: Int }

// An applicant's reversals with those who are now ahead of them, and with those who are now behind.
data Reversals { ahead: Int = 0, behind: Int = 0 }

fn Draft.new(circle: Queues, take order: List<Applicant>) -> Draft {
  var ranks = List.filled(order.size, 0)
  for rank, applicant in order { ranks[applicant] = rank }

  // Each queue is sorted by insertion, which meets each of its reversals once.
  var queues = List<Queue>(), reversals = List.filled(order.size, Reversals {})
  for list in circle.lists {
    var queue = Queue { standings: [], new_places: [] }
    for at, applicant in list {
      queue.standings.push(Standing { applicant, old_place: at })
      queue.new_places.push(at)
      queue.reposition(at, ranks, edit reversals)
    }

    queues.push(queue)
  }

  Draft { order, ranks, queues, reversals }
}

fn Draft.move(edit self, applicant: Applicant, spots: [Spot], to: Int) {
  var rank = @ranks[applicant]
  step = (to - rank).sign()
  while rank != to {
    passed = @order[rank + step]
    @order[rank] = passed
    @ranks[passed] = rank
    rank += step
  }

  @order[to] = applicant
  @ranks[applicant] = to
  for spot in spots {
    @queues[spot.building].reposition(spot.at, @ranks, edit @reversals)
  }
}

// Takes the one applicant who may be out of order to their place, and counts what that changes.
fn Queue.reposition(edit self, old_place: Int, ranks: [Int], edit reversals: [Reversals]) {
  var place = @new_places[old_place]
  rank = ranks[@standings[place].applicant]
  while place > 0 and ranks[@standings[place - 1].applicant] > rank {
    place -= 1
    @swap_with_next(place, edit reversals)
  }

  while place + 1 < @standings.size and ranks[@standings[place + 1].applicant] < rank {
    @swap_with_next(place, edit reversals)
    place += 1
  }
}

fn Queue.swap_with_next(edit self, place: Int, edit reversals: [Reversals]) {
  (first, second) = (@standings[place], @standings[place + 1])
  if first.old_place < second.old_place {
    reversals[first.applicant].ahead += 1
    reversals[second.applicant].behind += 1
  } else {
    reversals[first.applicant].behind -= 1
    reversals[second.applicant].ahead -= 1
  }

  @standings.swap(place, place + 1)
  @new_places[first.old_place] = place + 1
  @new_places[second.old_place] = place
}

// The rank where the applicant costs least. That's their own unless another is strictly better.
fn Draft.best_rank(self, bindings: Bindings, applicant: Applicant, spots: [Spot]) -> Int {
  var first = 0, last = @order.size - 1
  for other in bindings.before(applicant) { first = max(first, @ranks[other] + 1) }
  for other in bindings.after(applicant) { last = min(last, @ranks[other] - 1) }

  (here, own) = (@ranks[applicant], @reversals[applicant])
  forward = @best_move(applicant, spots, -1, here - first, own.ahead)
  back = @best_move(applicant, spots, 1, last - here, own.behind)
  if back.cost < forward.cost { here + back.distance } else { here - forward.distance }
}

data Move { distance: Int = 0, cost: Int = 0 }

const block_size = 64

// The cheapest move of up to `furthest` ranks, in the direction of `step`. The applicant has
// `removable` reversals on that side. A move that helps can't add more than that, and ends by
// removing one, so the work depends on their number, and not on the length of the queues.
fn Draft.best_move(
  self,
  applicant: Applicant,
  spots: [Spot],
  step: Int,
  furthest: Int,
  removable: Int,
) -> Move {
  if removable == 0 { return Move {} }
  here = @ranks[applicant]

  // One reversal outweighs all that a move can gain in seniority.
  reversal_cost = 2 * spots.sum(spot => @queues[spot.building].standings.size)

  // In each queue, the place of the next applicant to pass.
  var new_places = spots.map(spot => @queues[spot.building].new_places[spot.at] + step)
  var best = Move {}, cost = 0, added = 0, removed = 0, start = 1
  var costs = [0; block_size]
  while start <= furthest and removed < removable and added <= removable {
    // What it costs to pass each rank of a block. The next block starts at the nearest applicant.
    end = min(start + block_size, furthest + 1)
    var next = furthest + 1, last = -1
    for at, spot in spots {
      standings = @queues[spot.building].standings[..]
      var place = new_places[at]
      while standings.get(place) is some(other) {
        distance = (@ranks[other.applicant] - here) * step
        if distance >= end {
          next = min(next, distance)
          break
        }

        adds = (other.old_place - spot.at) * step > 0
        if adds { added += 1 } else { removed += 1 }
        costs[distance - start] += (if adds { reversal_cost } else { -reversal_cost })
          + (if other.applicant > applicant { step } else { -step })
        last = max(last, distance - start)
        place += step
      }

      new_places[at] = place
    }

    for offset in 0..=last {
      cost += replace(edit costs[offset], 0)
      if cost < best.cost { best = Move { distance: start + offset, cost } }
    }

    start = next
  }

  best
}
