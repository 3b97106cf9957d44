// Who has to rank before whom, in the form that the search needs.
import ./protections { Protection }
import ./queues { Applicant, Queues, Spot }

// Only the direct bindings are stored. An order that obeys those obeys what follows from them.
pub type Bindings {
  ahead: Map<Applicant, List<Applicant>>,
  behind: Map<Applicant, List<Applicant>>,
}

pub fn Bindings.new() -> Bindings { Bindings { ahead: Map(), behind: Map() } }

pub fn Bindings.add(edit self, first: Applicant, second: Applicant) {
  @ahead.get_or_insert(second, []).push(first)
  @behind.get_or_insert(first, []).push(second)
}

// Those who have to rank before the applicant.
pub fn Bindings.before(self, applicant: Applicant) -> [Applicant] { @ahead.get(applicant) else [] }

// Those who have to rank after the applicant.
pub fn Bindings.after(self, applicant: Applicant) -> [Applicant] { @behind.get(applicant) else [] }

// Passes each holder to `bind`, with each applicant whom they have to rank before. It stops at the
// first of those who has a kept place in that queue, since that place binds all the rest.
pub fn each_pair(queues: Queues, places: [Protection], bind: fn(Applicant, Applicant)) {
  kept = Set.of(places.filter(place => place.is_kept()).map(place => place.spot))
  for place in places {
    (building, list) = (place.spot.building, queues.lists[place.spot.building])
    for at in place.spot.at + 1..list.size {
      if place.gives_way_to.has(list[at]) { continue }
      bind(place.holder, list[at])
      if kept.has(Spot { building, at }) { break }
    }
  }
}

// Returns the order with each holder brought forward just as far as the bindings need. Holding back
// those whom they bind would cost far more reversals, since one holder can bind a whole queue.
pub fn Bindings.impose_on(self, order: [Applicant]) -> List<Applicant> {
  var places = List.filled(order.size, 0), free = Heap<Int>()
  var waiting_for = List.filled_by(order.size, applicant => @after(applicant).size)
  for place, applicant in order {
    places[applicant] = place
    if waiting_for[applicant] == 0 { free.push(place, (a, b) => a > b) }
  }

  // This fills the new order from the back.
  var found = List<Applicant>()
  while free.pop((a, b) => a > b) is some(place) {
    found.push(order[place])
    for holder in @before(order[place]) {
      waiting_for[holder] -= 1
      if waiting_for[holder] == 0 { free.push(places[holder], (a, b) => a > b) }
    }
  }

  if found.size < order.size { panic("the bindings form a circle") }
  found.reversed()
}
