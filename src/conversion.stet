// Everything that the reports say, worked out before any of it is written.
import ./changes
import ./circles
import ./protections { Protection }
import ./queues { Applicant, Queues, Spot }
import ./ranking { Ranking }
import ./register { Register }

// `new_places` and `overtakers` are laid out like the old lists: by building, and then by old
// place.
pub data Conversion {
  register: Register,
  ranking: Ranking,
  spots: List<List<Spot>>,
  new_places: List<List<Int>>,
  overtakers: List<List<List<Applicant>>>,
  contradictions: List<Int?>,  // For each applicant, their index in `ranking.circles`.
  protected: Map<Spot, Protection>,
  has_holder: List<Bool>,  // For each contradiction, whether anyone in it holds a protected place.
}

// `front` is how many places are protected at the front of each queue.
pub fn convert(take input: Register, front: Size) -> Conversion {
  // The reports get the register as it was, and the ranks and spots that belong to it.
  claim identical(result.register, old input)
  claim result.ranking == ranking.rank(
    result.register.queues,
    protections.protect(result.register.queues, result.register.promised(), front),
  )
  claim result.spots == result.register.queues.spots()
  claim result.follows_ranks()

  // An applicant has the number of the contradiction that they're in, and none if there's none.
  claim are_numbers(result.contradictions, result.ranking.circles)
  claim result.contradictions.size == result.register.queues.applicant_count

  // A reversal is reported under a contradiction that both of its applicants are in.
  claim every building, list in result.register.queues.lists {
    every at, applicant in list {
      have_same_number(result.contradictions, applicant, result.overtakers[building][at])
    }
  }

  // The places that are reported as protected are the promised and front places, as their turns
  // left them.
  claim every building, list in result.register.queues.lists {
    every at in 0..list.size {
      result.protected.has(Spot { building, at })
        == (at < front or result.register.promised().has(Spot { building, at }))
    }
  }

  claim if protections.protect(
    result.register.queues,
    result.register.promised(),
    front,
  ) returns turns {
    every spot, place in result.protected { place.spot == spot and turns.has(place) }
  }

  // Nobody overtakes a place that was promised, and any protected place is overtaken by just those
  // to whom it gives way. So it's reported as kept just when nobody overtakes it.
  claim every spot, place in result.protected {
    named = result.overtakers[spot.building][spot.at]
    (if result.register.promised().has(spot) { named.is_empty() })
      and place.is_kept() == named.is_empty()
      and are_the_same(place.gives_way_to, named)
  }

  places = protections.protect(input.queues, input.promised(), front)
  ranked = ranking.rank(input.queues, places)
  contradictions = circle_numbers(input.queues, ranked.circles)
  overtakers = input.queues.lists.map(list => changes.overtakers(list, ranked.ranks))
  prove every building, list in input.queues.lists {
    every at, applicant in list {
      have_same_number(contradictions, applicant, overtakers[building][at])
    }
  } by {
    overtakers_share_a_number(
      input.queues,
      ranked,
      contradictions,
      building,
      at,
      overtakers[building][at],
    )
  }

  prove every place in places {
    are_the_same(place.gives_way_to, overtakers[place.spot.building][place.spot.at])
  } by {
    gives_way_just_as_bound(
      input.queues,
      places,
      ranked.ranks,
      place,
      overtakers[place.spot.building][place.spot.at],
    )
  }

  holders = Set.of(places.map(place => place.holder))
  Conversion {
    spots: input.queues.spots(),
    new_places: input.queues.lists.map(list => changes.new_places(list, ranked.ranks)),
    overtakers,
    contradictions,
    protected: Map.of(places, place => (place.spot, place)),
    has_holder: ranked.circles.map(members => members.any(member => holders.has(member))),
    ranking: ranked,
    register: input,
  }
}

// In every building, the new places and the overtakers are the ones that the final ranks give. A
// new place is the number of people in that building who have an earlier rank.
pub spec fn Conversion.follows_ranks(self) -> Bool {
  (lists, ranks) = (@register.queues.lists, @ranking.ranks)
  ranks.size == @register.queues.applicant_count
    and ranks.all_distinct(rank => rank)
    and @new_places.size == lists.size
    and @overtakers.size == lists.size
    and (every building, list in lists {
      @new_places[building].size == list.size and every at, applicant in list {
        @new_places[building][at] == list.count(other => ranks[other] < ranks[applicant])
      }
    })
    and every building, list in lists {
      @overtakers[building].size == list.size and every at in 0..list.size {
        changes.are_overtakers(@overtakers[building][at], list, at, ranks)
      }
    }
}

pub spec fn have_same_number(numbers: [Int?], applicant: Applicant, others: [Applicant]) -> Bool {
  every other in others {
    applicant < numbers.size
      and other < numbers.size
      and numbers[applicant] is not none
      and numbers[other] == numbers[applicant]
  }
}

pub spec fn reversals_in(list: [Applicant], ranks: [Int]) -> Int {
  if any applicant in list { applicant >= ranks.size } { return 0 }  // Queues rules this out.
  range_list(0, list.size).sum(at => changes.overtaker_count(list, at, ranks))
}

pub spec fn are_numbers(numbers: [Int?], groups: [List<Applicant>]) -> Bool {
  every applicant, number in numbers {
    (if number is some(index) { 0 <= index < groups.size })
      and every index, members in groups { members.has(applicant) == (number == index) }
  }
}

fn circle_numbers(queues: Queues, groups: [List<Applicant>]) -> List<Int?> {
  proved require circles.are_the_contradictions(queues, groups)
  claim result.size == queues.applicant_count and are_numbers(result, groups)

  prove every j in 0..groups.size {
    every i in 0..j {
      every a in groups[i] { not groups[j].has(a) }
    }
  } by {
    circles.are_apart(queues, groups, i, j)
  }

  var numbers = List<Int?>.filled(queues.applicant_count, none)
  for index, members in groups {
    for member in members {
      invariant every a, number in numbers {
        if number is some(i) { 0 <= i <= index and groups[i].has(a) }
      }

      invariant every i in 0..index {
        every a in groups[i] { numbers[a] == i }
      }

      numbers[member] = index
    }
  }

  numbers
}

proof fn overtakers_share_a_number(
  queues: Queues,
  ranked: Ranking,
  numbers: [Int?],
  building: Int,
  at: Int,
  named: [Applicant],
) {
  require circles.are_the_contradictions(queues, ranked.circles),
    are_numbers(numbers, ranked.circles)
  require ranking.only_reverses_contradictions(queues, ranked.ranks),
    numbers.size == queues.applicant_count
  require 0 <= building < queues.lists.size, 0 <= at < queues.lists[building].size

  spec list = queues.lists[building]

  require changes.are_overtakers(named, list, at, ranked.ranks)

  claim have_same_number(numbers, list[at], named)
}

pub spec fn are_the_same(these: [Applicant], those: [Applicant]) -> Bool {
  these.is_empty() == those.is_empty() and every one: Applicant { these.has(one) == those.has(one) }
}

proof fn gives_way_just_as_bound(
  queues: Queues,
  places: [Protection],
  ranks: [Int],
  place: Protection,
  named: [Applicant],
) {
  require places.has(place), ranks.all_distinct(rank => rank)
  require every one in places { protections.obeys(ranks, queues, one) }
  require protections.only_give_way_when_bound(queues, places)
  require changes.are_overtakers(named, queues.lists[place.spot.building], place.spot.at, ranks)
  claim are_the_same(place.gives_way_to, named)
}

pub fn Conversion.overtakers_at(self, spot: Spot) -> [Applicant] {
  @overtakers[spot.building][spot.at]
}

pub fn Conversion.new_place(self, spot: Spot) -> Int { @new_places[spot.building][spot.at] }

// How many the applicant has moved ahead of. Each overtaker puts them one place back, so the rest
// of the change is their own.
pub fn Conversion.passed_at(self, spot: Spot) -> Int {
  claim if @follows_ranks() {
    result == changes.passed_count(@register.queues.lists[spot.building], spot.at, @ranking.ranks)
  } by {
    changes.places_add_up(@register.queues.lists[spot.building], spot.at, @ranking.ranks)
  }

  spot.at + @overtakers_at(spot).size - @new_place(spot)
}

pub fn Conversion.reversal_count(self) -> Int {
  claim if @follows_ranks() {
    result == @register.queues.lists.sum(list => reversals_in(list, @ranking.ranks))
  }

  @overtakers.sum(list => list.sum(others => others.size))
}
