// Decides whom each promised or front place binds. A place binds its holder to rank before everyone
// who stood behind them there, except those to whom it gives way.
import ./queues { Applicant, Queues, Spot }

pub type Reason = promise | front

pub data Protection { spot: Spot, holder: Applicant, reason: Reason, gives_way_to: List<Applicant> }

pub fn Protection.is_kept(self) -> Bool { @gives_way_to.is_empty() }

pub fn Protection.is_obeyed(self, queues: Queues, ranks: [Int]) -> Bool {
  claim if result and queues.stands_at(@holder, @spot) and ranks.size == queues.applicant_count {
    obeys(ranks, queues, self)
  }

  behind = queues.lists[@spot.building][@spot.at + 1..]
  behind.all(other => ranks[@holder] < ranks[other] or @gives_way_to.has(other))
}

// Whether these ranks put the holder before all who stood behind them, except where it gives way.
pub spec fn obeys(ranks: [Int], queues: Queues, place: Protection) -> Bool {
  ranks.size == queues.applicant_count
    and queues.stands_at(place.holder, place.spot)
    and every at, other in queues.lists[place.spot.building] {
      at <= place.spot.at or ranks[place.holder] < ranks[other] or place.gives_way_to.has(other)
    }
}

// Whether these places leave no way to rank `second` before `first`.
pub spec fn is_bound_before(queues: Queues, places: [Protection], first: Int, second: Int) -> Bool {
  0 <= first < queues.applicant_count
    and 0 <= second < queues.applicant_count
    and every ranks: List<Int> {
      if ranks.size == queues.applicant_count
          and (every place in places { obeys(ranks, queues, place) }) {
        ranks[first] <= ranks[second]
      }
    }
}

// Each place only gives way to those behind it whom earlier turns have bound to rank before it.
pub spec fn only_give_way_when_bound(queues: Queues, places: [Protection]) -> Bool {
  every turn, place in places {
    queues.stands_at(place.holder, place.spot) and every other in place.gives_way_to {
      queues.lists[place.spot.building][place.spot.at + 1..].has(other)
        and is_bound_before(queues, places[..turn], other, place.holder)
    }
  }
}

// Promises come first. Then it goes by the old place, and then by seniority.
pub spec fn is_no_later(one: Protection, other: Protection) -> Bool {
  one.reason is :promise
    or (other.reason is :front
      and (one.spot.at < other.spot.at
        or (one.spot.at == other.spot.at and one.holder <= other.holder)))
}

// Returns the promised places, and then the other places among the first `front` of each queue, in
// the order of their turns.
pub fn protect(queues: Queues, promised: [Spot], front: Size) -> List<Protection> {
  // Each promised or front place has one turn, and no other has any.
  claim result.all_distinct(place => place.spot)
  claim every building, list in queues.lists {
    every at in 0..list.size {
      if at < front or promised.has(Spot { building, at }) {
        any place in result { place.spot == Spot { building, at } }
      }
    }
  }

  claim every place in result {
    queues.stands_at(place.holder, place.spot)
      and if promised.has(place.spot) {
        place.reason is :promise and place.is_kept()
      } else {
        place.reason is :front and place.spot.at < front
      }
  }

  claim every j in 0..result.size {
    every i in 0..j { is_no_later(result[i], result[j]) }
  }

  claim only_give_way_when_bound(queues, result)

  (spots, promises) = (queues.spots(), Set.of(promised))
  var found = List<Protection>(), by_building = List.filled(queues.lists.size, List<Protection>())
  in_turn = turns(queues, promises, front)
  for turn, spot in in_turn {
    invariant found.size == turn and every i, place in found { place.spot == in_turn[i] }

    // Saying this at each turn keeps the proof of the turns' order quick.
    invariant every place in found {
      queues.stands_at(place.holder, place.spot)
        and (place.reason is :promise) == promises.has(place.spot)
    }

    invariant by_building.size == queues.lists.size and every building, places in by_building {
      every place in places { place.spot.building == building and found.has(place) }
    }

    list = queues.lists[spot.building]
    var place = Protection { spot, holder: list[spot.at], reason: :promise, gives_way_to: [] }
    if not promises.has(spot) {
      is_before = bound_before(place.holder, spots, by_building)
      prove every other in 0..is_before.size {
        if is_before[other] { is_bound_before(queues, found, other, place.holder) }
      }

      place.reason = :front
      place.gives_way_to = list[spot.at + 1..].filter(other => is_before[other])
    }

    edit places = by_building[spot.building]
    places.insert(places.partition_point(other => other.spot.at < spot.at), place)
    found.push(place)
  }

  found
}

spec fn has_turn(queues: Queues, promises: Set<Spot>, front: Int, spot: Spot) -> Bool {
  spot.building < queues.lists.size
    and spot.at < queues.lists[spot.building].size
    and (spot.at < front or promises.has(spot))
}

fn turns(queues: Queues, promises: Set<Spot>, front: Size) -> List<Spot> {
  claim result.all_distinct(spot => spot)
  claim every spot: Spot { result.has(spot) == has_turn(queues, promises, front, spot) }
  claim every j in 0..result.size {
    every i in 0..j {
      (one, other) = (result[i], result[j])
      promises.has(one)
        or (not promises.has(other)
          and (one.at < other.at
            or (one.at == other.at
              and queues.lists[one.building][one.at] <= queues.lists[other.building][other.at])))
    }
  }

  var found = List<Spot>()
  for building, list in queues.lists {
    invariant found.all_distinct(spot => spot)

    for at in 0..list.size {
      invariant every spot: Spot {
        found.has(spot)
          == ((spot.building < building or (spot.building == building and spot.at < at))
            and has_turn(queues, promises, front, spot))
      }

      spot = Spot { building, at }
      if at < front or promises.has(spot) { found.push(spot) }
    }
  }

  // A lower applicant has more credited time, or else the lower member number.
  found.sorted_by(spot => (not promises.has(spot), spot.at, queues.lists[spot.building][spot.at]))
}

// Whether the ranks obey all these places, in the terms that the search below has.
spec fn follows(ranks: [Int], spots: [List<Spot>], by_building: [List<Protection>]) -> Bool {
  every one, own in spots {
    every spot in own {
      spot.building < by_building.size and every place in by_building[spot.building] {
        spot.at <= place.spot.at
          or place.gives_way_to.has(one)
          or (place.holder < ranks.size and one < ranks.size and ranks[place.holder] < ranks[one])
      }
    }
  }
}

// Flags the applicant, and those who are bound to rank before them, directly or through others.
// `by_building` has each queue's protected places so far, front first.
fn bound_before(
  applicant: Applicant,
  spots: [List<Spot>],
  by_building: [List<Protection>],
) -> List<Bool> {
  claim result.size == spots.size
  claim every ranks: List<Int> {
    if ranks.size == spots.size and follows(ranks, spots, by_building) {
      every one, is_before in result {
        if is_before { ranks[one] <= ranks[applicant] }
      }
    }
  }

  var is_found = List.filled(spots.size, false), pending: List<Applicant> = [applicant]
  is_found[applicant] = true

  // For each queue, how many of its first places have holders who are found. Skipping those keeps
  // the search linear.
  var done = List.filled(by_building.size, 0)
  while pending.pop() is some(one) {
    invariant every other in pending { other < spots.size and is_found[other] }

    for spot in spots[one] {
      places = by_building[spot.building]
      edit first = done[spot.building]
      while first < places.size and is_found[places[first].holder] { first += 1 }

      for place in places[first..] {
        if place.spot.at >= spot.at { break }
        if is_found[place.holder] or place.gives_way_to.has(one) { continue }
        is_found[place.holder] = true
        pending.push(place.holder)
      }
    }
  }

  is_found
}
