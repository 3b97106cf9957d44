// Reduces the reversals in a circle that's too large for an exact search.
import ./bindings { Bindings }
import ./costs { swap_cost }
import ./queues { Applicant, Queues, Spot }

// Moves one applicant at a time to their best rank, until no such move is left. A move has to
// remove a reversal, or else put a senior back before a junior in a queue at no cost in reversals.
// `order` has to obey the bindings, and no move breaks one.
pub fn improve(
  circle: Queues,
  take order: List<Applicant>,
  bindings: Bindings = Bindings(),
) -> List<Applicant> {
  spots = circle.spots()
  var draft = Draft.new(circle, order), has_moved = true
  while has_moved {
    has_moved = false

    // Only those who overtake or are overtaken can gain by moving.
    involved = draft.reversals.map(own => own.ahead + own.behind > 0)
    for applicant, is_involved in involved {
      if not is_involved { continue }
      best = draft.best_rank(bindings, applicant, spots[applicant])
      if best == draft.ranks[applicant] { continue }
      draft.move(applicant, spots[applicant], best)
      has_moved = true
    }
  }

  draft.order
}

// An order, and what it does to the queues.
type Draft {
  order: List<Applicant>,
  ranks: List<Int>,            // Each applicant's index in `order`.
  queues: List<Queue>,         // One for each building.
  reversals: List<Reversals>,  // For each applicant.
}

// One building's queue, in the draft's order. A place is an index in a queue, and `new_places` has
// one for each old place.
type Queue { standings: List<Standing>, new_places: List<Int> }

data Standing { applicant: Applicant, old_place: Int }

// An applicant's reversals with those who are now ahead of them, and with those who are now behind.
data Reversals { ahead: Int = 0, behind: Int = 0 }

fn Draft.new(circle: Queues, take order: List<Applicant>) -> Draft {
  var ranks = List.filled(order.size, 0)
  for rank, applicant in order { ranks[applicant] = rank }

  // Each queue is sorted by insertion, which meets each of its reversals once.
  var queues = List<Queue>(), reversals = List.filled(order.size, Reversals {})
  for list in circle.lists {
    var queue = Queue { standings: [], new_places: [] }
    for at, applicant in list {
      queue.standings.push(Standing { applicant, old_place: at })
      queue.new_places.push(at)
      queue.reposition(at, ranks, edit reversals)
    }

    queues.push(queue)
  }

  Draft { order, ranks, queues, reversals }
}

fn Draft.move(edit self, applicant: Applicant, spots: [Spot], to: Int) {
  var rank = @ranks[applicant]
  step = (to - rank).sign()
  while rank != to {
    passed = @order[rank + step]
    @order[rank] = passed
    @ranks[passed] = rank
    rank += step
  }

  @order[to] = applicant
  @ranks[applicant] = to
  for spot in spots {
    @queues[spot.building].reposition(spot.at, @ranks, edit @reversals)
  }
}

// Takes the one applicant who may be out of order to their place, and counts what that changes.
fn Queue.reposition(edit self, old_place: Int, ranks: [Int], edit reversals: [Reversals]) {
  var place = @new_places[old_place]
  rank = ranks[@standings[place].applicant]
  while place > 0 and ranks[@standings[place - 1].applicant] > rank {
    place -= 1
    @swap_with_next(place, edit reversals)
  }

  while place + 1 < @standings.size and ranks[@standings[place + 1].applicant] < rank {
    @swap_with_next(place, edit reversals)
    place += 1
  }
}

fn Queue.swap_with_next(edit self, place: Int, edit reversals: [Reversals]) {
  (first, second) = (@standings[place], @standings[place + 1])
  if first.old_place < second.old_place {
    reversals[first.applicant].ahead += 1
    reversals[second.applicant].behind += 1
  } else {
    reversals[first.applicant].behind -= 1
    reversals[second.applicant].ahead -= 1
  }

  @standings.swap(place, place + 1)
  @new_places[first.old_place] = place + 1
  @new_places[second.old_place] = place
}

// The rank where the applicant costs least. That's their own unless another is strictly better.
fn Draft.best_rank(self, bindings: Bindings, applicant: Applicant, spots: [Spot]) -> Int {
  var first = 0, last = @order.size - 1
  for other in bindings.before(applicant) { first = max(first, @ranks[other] + 1) }
  for other in bindings.after(applicant) { last = min(last, @ranks[other] - 1) }

  here = @ranks[applicant]
  forward = @best_move(applicant, spots, :forward, here - first)
  back = @best_move(applicant, spots, :back, last - here)
  if back.cost < forward.cost { here + back.distance } else { here - forward.distance }
}

// `step` is what going that way adds to a rank or a place.
table Direction | step: Int {
  forward       | -1
  back          | 1
}

data Move { distance: Int = 0, cost: Int = 0 }

// The cheapest move of up to `furthest` ranks in one direction. A move that helps ends by removing
// one of the applicant's reversals on that side, and can't add more than they have there. So the
// work depends on their number, and not on the length of the queues.
fn Draft.best_move(
  self,
  applicant: Applicant,
  spots: [Spot],
  direction: Direction,
  furthest: Int,
) -> Move {
  own = @reversals[applicant]
  removable = if direction is :forward { own.ahead } else { own.behind }
  if removable == 0 { return Move {} }

  var walk = Walk(self, applicant, spots, direction), block = Block {}, best = Move {}
  while block.start <= furthest and walk.removed < removable and walk.added <= removable {
    next = walk.pass(edit block, furthest)
    block.add_up(edit best)
    block.start = next
  }

  best
}

// A move passes people in the order of their ranks, but finds them in several queues. To spare
// merging those, each queue in turn adds its costs to a block of distances, which is then read in
// order. A short block lets a walk stop early, and skip ranks that hold nobody from its queues. A
// long one spreads the work of visiting each queue. 64 is between the two, and changes no result.
const block_size = 64

type Block {
  start: Int = 1,                              // The distance that `costs` begins with.
  costs: [Int; block_size] = [0; block_size],  // What it costs to pass each rank.
  used: Int = 0,                               // The costs from here on are 0.
  cost_so_far: Int = 0,                        // What it costs to pass all the earlier blocks.
}

fn Block.add(edit self, distance: Int, cost: Int) {
  @costs[distance - @start] += cost
  @used = max(@used, distance - @start + 1)
}

// Empties the block, and keeps any move that ends in it and is cheaper than `best`.
fn Block.add_up(edit self, edit best: Move) {
  for offset in 0..@used {
    @cost_so_far += replace(edit @costs[offset], 0)
    if @cost_so_far < best.cost {
      best = Move { distance: @start + offset, cost: @cost_so_far }
    }
  }

  @used = 0
}

// One applicant's way past the others in their queues. It changes nothing in the draft.
type Walk {
  draft: read Draft,
  applicant: Applicant,
  spots: [Spot],
  direction: Direction,
  reversal_cost: Size,
  next_places: List<Int>,  // For each spot, the place of the next one to pass in its queue.
  added: Int = 0,          // The reversals that it has added so far.
  removed: Int = 0,        // And those that it has removed.
}

fn Walk.new(draft: Draft, applicant: Applicant, spots: [Spot], direction: Direction) -> Walk {
  // One reversal outweighs all that a move can gain in seniority.
  reversal_cost = 2 * spots.sum(spot => draft.queues[spot.building].standings.size)
  next_places = spots.map(spot => draft.queues[spot.building].new_places[spot.at] + direction.step)
  Walk { draft, applicant, spots, direction, reversal_cost, next_places }
}

// Passes everyone in the block, up to `furthest`, and adds their costs to it. Returns the distance
// to the nearest one who is left, or one beyond `furthest` if that's less.
fn Walk.pass(edit self, edit block: Block, furthest: Int) -> Int {
  (here, step) = (@draft.ranks[@applicant], @direction.step)
  end = min(block.start + block_size, furthest + 1)
  var nearest = furthest + 1
  for at, spot in @spots {
    standings = @draft.queues[spot.building].standings[..]
    var place = @next_places[at]
    while standings.get(place) is some(other) {
      distance = (@draft.ranks[other.applicant] - here) * step
      if distance >= end {
        nearest = min(nearest, distance)
        break
      }

      block.add(distance, @pass_one(other, spot.at))
      place += step
    }

    @next_places[at] = place
  }

  nearest
}

// Counts the reversal that passing `other` adds or removes in one queue, and returns the cost.
fn Walk.pass_one(edit self, other: Standing, old_place: Int) -> Int {
  own = Standing { applicant: @applicant, old_place }
  (first, second) = if @direction is :forward { (own, other) } else { (other, own) }
  is_reversal = first.old_place > second.old_place
  if is_reversal { @added += 1 } else { @removed += 1 }
  swap_cost(first.applicant, second.applicant, is_reversal, @reversal_cost)
}
