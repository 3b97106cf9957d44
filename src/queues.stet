// The waiting lists with names and dates left out, and the terms that the rules use for them.

// Applicants are numbered from 0 by seniority, so a lower number has more credited waiting time.
pub type Applicant = Size

// Each list is one building's queue, front first, and has no applicant twice.
pub data Queues { applicant_count: Size, lists: List<List<Applicant>> }
  where lists.all(list => list.all(applicant => applicant < applicant_count))

// Where an applicant stands: the index of a list, and the index in that list.
pub data Spot { building: Size, at: Size }

// Returns each applicant's spots, in the order of the buildings.
pub fn Queues.spots(self) -> List<List<Spot>> {
  claim result.size == @applicant_count

  // An applicant has a spot wherever they stand, and nowhere else.
  claim every building, list in @lists {
    every at, applicant in list { result[applicant].has(Spot { building, at }) }
  }

  claim every applicant, own in result {
    every spot in own { @stands_at(applicant, spot) }
  }

  var spots = List.filled(@applicant_count, List<Spot>())
  for building, list in @lists {
    for at, applicant in list { spots[applicant].push(Spot { building, at }) }
  }

  spots
}

pub spec fn Queues.stands_at(self, applicant: Int, spot: Spot) -> Bool {
  spot.building < @lists.size
    and spot.at < @lists[spot.building].size
    and @lists[spot.building][spot.at] == applicant
}

test "an applicant has a spot in each list that they're on" {
  spots = Queues { applicant_count: 3, lists: [[1, 0], [0]] }.spots()
  expect spots[0] == [Spot { building: 0, at: 1 }, Spot { building: 1, at: 0 }]
  expect spots[1] == [Spot { building: 0, at: 0 }]
  expect spots[2].is_empty()
}
