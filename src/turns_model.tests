// Generated promises, and a slow, plain model of whom the protected places bind. It calls none of
// the program's code.
import random
import ./queues { Applicant, Queues, Spot }

pub data Place { spot: Spot, is_promise: Bool, gives_way_to: List<Applicant> }

// `before[a][b]` says whether a is bound to rank before b, directly or through others.
pub data Bound { places: List<Place>, before: List<List<Bool>> }

fn Bound.bind(edit self, first: Applicant, second: Applicant) {
  if @before[first][second] { return }
  for a in 0..@before.size {
    if a != first and not @before[a][first] { continue }
    for b in 0..@before.size {
      if b == second or @before[second][b] { @before[a][b] = true }
    }
  }
}

pub fn Bound.can_be_obeyed(self) -> Bool {
  for one, row in @before {
    if row[one] { return false }
  }

  true
}

pub fn Bound.is_obeyed_by(self, order: [Applicant]) -> Bool {
  for at, one in order {
    if order[..at].any(earlier => @before[one][earlier]) { return false }
  }

  true
}

pub fn take_turns(queues: Queues, promised: [Spot], front: Size) -> Bound {
  count = queues.applicant_count
  var bound = Bound { places: [], before: List.filled(count, List.filled(count, false)) }
  for spot in Set.of(promised) {
    list = queues.lists[spot.building]
    for other in list[spot.at + 1..] { bound.bind(list[spot.at], other) }
    bound.places.push(Place { spot, is_promise: true, gives_way_to: [] })
  }

  for at in 0..front {
    for holder in 0..count {
      for building, list in queues.lists {
        spot = Spot { building, at }
        if list.find(holder) != at or promised.has(spot) { continue }
        gives_way_to = list[at + 1..].filter(other => bound.before[other][holder])
        for other in list[at + 1..] {
          if not gives_way_to.has(other) { bound.bind(holder, other) }
        }

        bound.places.push(Place { spot, is_promise: false, gives_way_to })
      }
    }
  }

  bound
}

// Up to `count` places anywhere in the queues, which may be repeated, and may clash.
pub fn random_spots(seed: u64, queues: Queues, count: Size) -> List<Spot> {
  var rng = random.new(seed), found = List<Spot>()
  for _ in 0..count {
    building = try_below(edit rng, queues.lists.size) else continue
    at = try_below(edit rng, queues.lists[building].size) else continue
    found.push(Spot { building, at })
  }

  found
}

fn try_below(edit rng: random.Rng, limit: Size) -> Size? {
  if limit == 0 { none } else { rng.below(limit) }
}

// Up to `count` promises that can all be kept.
pub fn random_promises(seed: u64, queues: Queues, count: Size) -> List<Spot> {
  var found = List<Spot>()
  for spot in random_spots(seed, queues, count) {
    if take_turns(queues, found + [spot], 0).can_be_obeyed() { found.push(spot) }
  }

  found
}
