// Decides whom each promised or front place binds. A place binds its holder to rank before everyone
// who stood behind them there, except those to whom it gives way.
import ./queues { Applicant, Queues, Spot }

pub type Reason = promise | front

pub data Protection { spot: Spot, holder: Applicant, reason: Reason, gives_way_to: List<Applicant> }

pub fn Protection.is_kept(self) -> Bool { @gives_way_to.is_empty() }

pub fn Protection.is_obeyed(self, queues: Queues, ranks: [Int]) -> Bool {
  behind = queues.lists[@spot.building][@spot.at + 1..]
  behind.all(other => ranks[@holder] < ranks[other] or @gives_way_to.has(other))
}

// Returns the promised places, and then the other places among the first `front` of each queue, in
// the order of their turns.
pub fn protect(queues: Queues, promised: [Spot], front: Size) -> List<Protection> {
  (spots, promises) = (queues.spots(), Set.of(promised))
  var found = List<Protection>(), by_building = List.filled(queues.lists.size, List<Protection>())
  for spot in turns(queues, promises, front) {
    list = queues.lists[spot.building]
    var place = Protection { spot, holder: list[spot.at], reason: :promise, gives_way_to: [] }
    if not promises.has(spot) {
      is_before = bound_before(place.holder, spots, by_building)
      place.reason = :front
      place.gives_way_to = list[spot.at + 1..].filter(other => is_before[other])
    }

    edit places = by_building[spot.building]
    places.insert(places.partition_point(other => other.spot.at < spot.at), place)
    found.push(place)
  }

  found
}

fn turns(queues: Queues, promises: Set<Spot>, front: Size) -> List<Spot> {
  var found = List<Spot>()
  for building, list in queues.lists {
    for at in 0..list.size {
      spot = Spot { building, at }
      if at < front or promises.has(spot) { found.push(spot) }
    }
  }

  // A lower applicant has more credited time, or else the lower member number.
  found.sorted_by(spot => (not promises.has(spot), spot.at, queues.lists[spot.building][spot.at]))
}

// Flags the applicant, and those who are bound to rank before them, directly or through others.
// `by_building` has each queue's protected places so far, front first.
fn bound_before(
  applicant: Applicant,
  spots: [List<Spot>],
  by_building: [List<Protection>],
) -> List<Bool> {
  var is_found = List.filled(spots.size, false), pending: List<Applicant> = [applicant]
  is_found[applicant] = true

  // For each queue, how many of its first places have holders who are found. Skipping those keeps
  // the search linear.
  var done = List.filled(by_building.size, 0)
  while pending.pop() is some(one) {
    for spot in spots[one] {
      places = by_building[spot.building]
      edit first = done[spot.building]
      while first < places.size and is_found[places[first].holder] { first += 1 }

      for place in places[first..] {
        if place.spot.at >= spot.at { break }
        if is_found[place.holder] or place.gives_way_to.has(one) { continue }
        is_found[place.holder] = true
        pending.push(place.holder)
      }
    }
  }

  is_found
}
