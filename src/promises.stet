// Finds the place that each promise is for, and the promises that can't all be kept.
import graph
import ./faithful
import ./queues { Queues, Spot }
import ./records { Choice, Entry, Origin, PromiseEntry }
import ./register { Register }

pub data Promise { origin: Origin, spot: Spot }

pub data Located {
  found: List<Promise> = [],
  unplaced: List<PromiseEntry> = [],  // The rows whose member isn't on that list.
}

pub fn locate(rows: [PromiseEntry], lists: [List<Entry>]) -> Located {
  claim result.unplaced.is_empty() == every row in rows { has_place(row, lists) }
  claim if result.unplaced.is_empty() { are_for_the_rows(result.found, rows, lists) }

  var located = Located {}
  if rows.is_empty() { return located }

  spots = spots_by_choice(lists)
  for at, row in rows {
    invariant located.unplaced.is_empty() == every i in 0..at { has_place(rows[i], lists) }
    invariant if located.unplaced.is_empty() { are_for_the_rows(located.found, rows[..at], lists) }

    match spots.get(row.choice()) {
      some(spot) => located.found.push(Promise { origin: row.origin, spot })
      none => located.unplaced.push(row)
    }
  }

  located
}

fn spots_by_choice(lists: [List<Entry>]) -> Map<Choice, Spot> {
  claim every choice, spot in result {
    is_place_of(spot, choice.member, choice.building_key, lists)
  }

  claim every list in lists {
    every entry in list {
      result.has(Choice { member: entry.member, building_key: faithful.key_of(entry.building) })
    }
  }

  var spots = Map<Choice, Spot>()
  for building, list in lists {
    for at, entry in list { spots[entry.choice()] = Spot { building, at } }
  }

  spots
}

pub spec fn has_place(row: PromiseEntry, lists: [List<Entry>]) -> Bool {
  any list in lists {
    any entry in list {
      entry.member == row.member and faithful.is_for(entry, row.building)
    }
  }
}

// Whether each promise is for the place that its row's member has in that building.
pub spec fn are_for_the_rows(found: [Promise], rows: [PromiseEntry], lists: [List<Entry>]) -> Bool {
  found.size == rows.size and every index, promise in found {
    row = rows[index]
    promise.origin == row.origin
      and is_place_of(promise.spot, row.member, faithful.key_of(row.building), lists)
  }
}

spec fn is_place_of(spot: Spot, member: Int, key: Str, lists: [List<Entry>]) -> Bool {
  spot.building < lists.size
    and spot.at < lists[spot.building].size
    and lists[spot.building][spot.at].member == member
    and faithful.key_of(lists[spot.building][spot.at].building) == key
}

// Promises can all be kept unless some of them form a circle, in which each binds its holder to
// rank before the next one's. This describes one such circle, or returns nothing if there's none.
pub fn problems(given: Register) -> List<Text> {
  circle = find_circle(given.queues, given.promised()) else return []
  members = circle.map(spot => given.people[given.queues.lists[spot.building][spot.at]].member)
  var lines: List<Text> = ["these promises form a circle, so they can't all be kept:"]
  for at, spot in circle {
    first_row = given.promises.first_where(promise => promise.spot == spot)
      else panic("a circle is made of promises")
    (holder, behind) = (members[at], members[(at + 1) % members.size])
    building = given.buildings[spot.building]
    lines.push(
      "{first_row.origin}: member {holder} must stay ahead of member {behind} in {building}"
    )
  }

  lines
}

// Returns promised places of which each is ahead of the next one's holder, and the last is ahead of
// the first one's. None of them could be left out.
fn find_circle(queues: Queues, promised: [Spot]) -> List<Spot>? {
  claim if result is some(circle) {
    is_circle(queues, circle) and every spot in circle { promised.has(spot) }
  }

  places = Set.of(promised).keys().sorted_by(spot => (spot.building, spot.at))
  spots = queues.spots()

  // The nearest promise ahead is enough, since any that are further forward are ahead of that one.
  ahead = places.map(place => {
    spots[queues.lists[place.building][place.at]].filter_map(spot => nearest_ahead(places, spot))
  })

  _ = graph.Graph.of_lists(ahead).reverse_toposort() catch cycle {
    return without_detours(queues, spots, cycle.nodes.reversed().map(node => places[node]))
  }

  none
}

spec fn is_circle(queues: Queues, places: [Spot]) -> Bool {
  places.size > 0
    and is_ahead_of_holder(queues, places[places.size - 1], places[0])
    and every i in 1..places.size { is_ahead_of_holder(queues, places[i - 1], places[i]) }
}

spec fn is_ahead_of_holder(queues: Queues, place: Spot, other: Spot) -> Bool {
  other.building < queues.lists.size
    and other.at < queues.lists[other.building].size
    and any spot: Spot {
      queues.stands_at(queues.lists[other.building][other.at], spot)
        and spot.building == place.building
        and spot.at > place.at
    }
}

// The index of the last of the sorted `places` that's ahead of `spot` in its queue.
fn nearest_ahead(places: [Spot], spot: Spot) -> Int? {
  at = places.partition_point(place => (place.building, place.at) < (spot.building, spot.at)) - 1
  if at >= 0 and places[at].building == spot.building { at } else { none }
}

// Goes around the circle by the longest steps, and closes it as soon and as tightly as it can.
fn without_detours(queues: Queues, spots: [List<Spot>], circle: [Spot]) -> List<Spot> {
  proved require every one, own in spots {
    every spot in own { queues.stands_at(one, spot) }
  }

  claim is_circle(queues, result) and every spot in result { circle.has(spot) }

  var path: List<Spot> = [circle[0]]
  loop {
    invariant path.size > 0 and every spot in path { circle.has(spot) }
    invariant every i in 1..path.size { is_ahead_of_holder(queues, path[i - 1], path[i]) }

    last = path[path.size - 1]
    if path.find_last_where(place => binds_holder(queues, spots, last, place)) is some(start) {
      return path[start..]
    }

    path.push(
      circle.last_where(place => binds_holder(queues, spots, last, place))
        else panic("a circle goes on")
    )
  }
}

fn binds_holder(queues: Queues, spots: [List<Spot>], place: Spot, other: Spot) -> Bool {
  holder = queues.lists[other.building][other.at]
  spots[holder].any(spot => spot.building == place.building and spot.at > place.at)
}
