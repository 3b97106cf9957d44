// The waiting lists with names and dates left out, and the terms that the rules use for them.

// Applicants are numbered from 0 by seniority, so a lower number has more credited waiting time.
pub type Applicant = Size

// Each list is one building's queue, front first.
pub type Queues { pub readonly applicant_count: Size, pub readonly lists: List<List<Applicant>> }
  where lists.all(list => list.all(applicant => applicant < applicant_count))
  claim every list in @lists { has_nobody_twice(list) }

pub fn Queues.new(applicant_count: Size, take lists: List<List<Applicant>>) -> Queues {
  proved require every list in lists { has_nobody_twice(list) }

  Queues { applicant_count, lists }
}

pub spec fn has_nobody_twice(list: [Applicant]) -> Bool {
  list.all_distinct(applicant => applicant)
}

// Where an applicant stands: the index of a list, and the index in that list.
pub data Spot { building: Size, at: Size }

// Returns each applicant's spots, in the order of the buildings.
pub fn Queues.spots(self) -> List<List<Spot>> {
  claim result.size == @applicant_count

  // An applicant has a spot wherever they stand, and nowhere else.
  claim every building, list in @lists {
    every at, applicant in list { result[applicant].has(Spot { building, at }) }
  }

  claim every applicant, own in result {
    every spot in own { @stands_at(applicant, spot) }
  }

  // No building is given twice.
  claim every own in result { are_by_building(own) }

  var spots = List.filled(@applicant_count, List<Spot>())
  for building, list in @lists {
    invariant every own in spots {
      are_by_building(own) and every spot in own { spot.building < building }
    }

    for at, applicant in list {
      invariant every own in spots { are_by_building(own) }
      invariant every one, own in spots {
        every spot in own {
          spot.building < building
            or (spot.building == building and spot.at < at and list[spot.at] == one)
        }
      }

      spots[applicant].push(Spot { building, at })
    }
  }

  spots
}

pub spec fn are_by_building(spots: [Spot]) -> Bool {
  every j in 0..spots.size {
    every i in 0..j { spots[i].building < spots[j].building }
  }
}

pub spec fn Queues.stands_at(self, applicant: Int, spot: Spot) -> Bool {
  spot.building < @lists.size
    and spot.at < @lists[spot.building].size
    and @lists[spot.building][spot.at] == applicant
}

// Whether `ahead` stands in front of `behind` in some building's queue.
pub spec fn Queues.is_ahead(self, ahead: Int, behind: Int) -> Bool {
  any list in @lists {
    any j in 0..list.size {
      list[j] == behind and any i in 0..j { list[i] == ahead }
    }
  }
}

// Whether these ranks, one for each applicant, keep every queue as it is.
pub spec fn Queues.is_kept_by(self, ranks: [Int]) -> Bool {
  ranks.size == @applicant_count and every list in @lists {
    every j in 0..list.size {
      every i in 0..j { ranks[list[i]] < ranks[list[j]] }
    }
  }
}

pub spec data Chain { people: List<Int> }

// Whether the chain runs from `first` to `last`, with each of its people ahead of the next.
pub spec fn Queues.is_chain(self, chain: Chain, first: Int, last: Int) -> Bool {
  people = chain.people
  people.size > 0
    and people[0] == first
    and people[people.size - 1] == last
    and every i in 1..people.size { @is_ahead(people[i - 1], people[i]) }
}

pub spec fn Queues.leads_to(self, first: Int, last: Int) -> Bool {
  any chain: Chain { @is_chain(chain, first, last) }
}

// Two applicants are caught in the same contradiction if the queues put each before the other,
// directly or through other people.
pub spec fn Queues.in_same_contradiction(self, a: Int, b: Int) -> Bool {
  @leads_to(a, b) and @leads_to(b, a)
}

test "an applicant has a spot in each list that they're on" {
  spots = Queues { applicant_count: 3, lists: [[1, 0], [0]] }.spots()
  expect spots[0] == [Spot { building: 0, at: 1 }, Spot { building: 1, at: 0 }]
  expect spots[1] == [Spot { building: 0, at: 0 }]
  expect spots[2].is_empty()
}
