// Reduces the reversals in a circle that's too large for an exact search.
import ./bindings { Bindings }
import ./queues { Applicant, Queues, Spot }

// Moves one applicant at a time to their best place, until no such move is left. A move has to
// remove a reversal, or else put a senior back before a junior in a queue at no cost in reversals.
// `order` has to obey the bindings, and no move breaks one.
pub fn improve(
  circle: Queues,
  take order: List<Applicant>,
  bindings: Bindings = Bindings(),
) -> List<Applicant> {
  spots = circle.spots()
  var draft = Draft.new(circle, order), has_moved = true
  while has_moved {
    has_moved = false

    // Only those who overtake or are overtaken can gain by moving.
    involved = draft.reversals.map(own => own.ahead + own.behind > 0)
    for applicant, is_involved in involved {
      if not is_involved { continue }
      best = draft.best_place(bindings, applicant, spots[applicant])
      if best == draft.places[applicant] { continue }
      draft.move(applicant, spots[applicant], best)
      has_moved = true
    }
  }

  draft.order
}

// An order, and what it does to the queues.
type Draft {
  order: List<Applicant>,
  places: List<Int>,           // Each applicant's index in `order`.
  lines: List<Line>,           // One for each building.
  reversals: List<Reversals>,  // For each applicant.
}

// One building's queue, in the draft's order. `seats` has an index in `waiting` for each old place.
type Line { waiting: List<Waiter>, seats: List<Int> }

data Waiter { applicant: Applicant, old_place: Int }

// An applicant's reversals with those who are now ahead of them, and with those who are now behind.
data Reversals { ahead: Int = 0, behind: Int = 0 }

fn Draft.new(circle: Queues, take order: List<Applicant>) -> Draft {
  var places = List.filled(order.size, 0)
  for place, applicant in order { places[applicant] = place }

  // Each line is sorted by insertion, which meets each of its reversals once.
  var lines = List<Line>(), reversals = List.filled(order.size, Reversals {})
  for list in circle.lists {
    var line = Line { waiting: [], seats: [] }
    for at, applicant in list {
      line.waiting.push(Waiter { applicant, old_place: at })
      line.seats.push(at)
      line.reseat(at, places, edit reversals)
    }

    lines.push(line)
  }

  Draft { order, places, lines, reversals }
}

fn Draft.move(edit self, applicant: Applicant, spots: [Spot], to: Int) {
  var place = @places[applicant]
  step = (to - place).sign()
  while place != to {
    passed = @order[place + step]
    @order[place] = passed
    @places[passed] = place
    place += step
  }

  @order[to] = applicant
  @places[applicant] = to
  for spot in spots {
    @lines[spot.building].reseat(spot.at, @places, edit @reversals)
  }
}

// Takes the one waiter who may be out of order to their seat, and counts what that changes.
fn Line.reseat(edit self, old_place: Int, places: [Int], edit reversals: [Reversals]) {
  var seat = @seats[old_place]
  place = places[@waiting[seat].applicant]
  while seat > 0 and places[@waiting[seat - 1].applicant] > place {
    seat -= 1
    @swap_with_next(seat, edit reversals)
  }

  while seat + 1 < @waiting.size and places[@waiting[seat + 1].applicant] < place {
    @swap_with_next(seat, edit reversals)
    seat += 1
  }
}

fn Line.swap_with_next(edit self, seat: Int, edit reversals: [Reversals]) {
  (first, second) = (@waiting[seat], @waiting[seat + 1])
  if first.old_place < second.old_place {
    reversals[first.applicant].ahead += 1
    reversals[second.applicant].behind += 1
  } else {
    reversals[first.applicant].behind -= 1
    reversals[second.applicant].ahead -= 1
  }

  @waiting.swap(seat, seat + 1)
  @seats[first.old_place] = seat + 1
  @seats[second.old_place] = seat
}

// The place where the applicant costs least. That's their own unless another is strictly better.
fn Draft.best_place(self, bindings: Bindings, applicant: Applicant, spots: [Spot]) -> Int {
  var first = 0, last = @order.size - 1
  for other in bindings.before(applicant) { first = max(first, @places[other] + 1) }
  for other in bindings.after(applicant) { last = min(last, @places[other] - 1) }

  (here, own) = (@places[applicant], @reversals[applicant])
  forward = @best_move(applicant, spots, -1, here - first, own.ahead)
  back = @best_move(applicant, spots, 1, last - here, own.behind)
  if back.cost < forward.cost { here + back.distance } else { here - forward.distance }
}

data Move { distance: Int = 0, cost: Int = 0 }

const block_size = 64

// The cheapest move of up to `furthest` places, in the direction of `step`. The applicant has
// `removable` reversals on that side. A move that helps can't add more than that, and ends by
// removing one, so the work depends on their number, and not on the length of the queues.
fn Draft.best_move(
  self,
  applicant: Applicant,
  spots: [Spot],
  step: Int,
  furthest: Int,
  removable: Int,
) -> Move {
  if removable == 0 { return Move {} }
  here = @places[applicant]

  // One reversal outweighs all that a move can gain in seniority.
  reversal_cost = 2 * spots.sum(spot => @lines[spot.building].waiting.size)

  // In each line, the seat of the next waiter to pass.
  var seats = spots.map(spot => @lines[spot.building].seats[spot.at] + step)
  var best = Move {}, cost = 0, added = 0, removed = 0, start = 1
  var costs = [0; block_size]
  while start <= furthest and removed < removable and added <= removable {
    // What it costs to pass each place of a block. The next block starts at the nearest waiter.
    end = min(start + block_size, furthest + 1)
    var next = furthest + 1, last = -1
    for at, spot in spots {
      waiting = @lines[spot.building].waiting[..]
      var seat = seats[at]
      while waiting.get(seat) is some(other) {
        distance = (@places[other.applicant] - here) * step
        if distance >= end {
          next = min(next, distance)
          break
        }

        adds = (other.old_place - spot.at) * step > 0
        if adds { added += 1 } else { removed += 1 }
        costs[distance - start] += (if adds { reversal_cost } else { -reversal_cost })
          + (if other.applicant > applicant { step } else { -step })
        last = max(last, distance - start)
        seat += step
      }

      seats[at] = seat
    }

    for offset in 0..=last {
      cost += replace(edit costs[offset], 0)
      if cost < best.cost { best = Move { distance: start + offset, cost } }
    }

    start = next
  }

  best
}
