// Everything that the reports say, worked out before any of it is written.
import ./changes
import ./queues { Applicant, Spot }
import ./ranking { Ranking }
import ./register { Register }

// `new_places` and `overtakers` are laid out like the old lists: by building, and then by old
// place.
pub data Conversion {
  register: Register,
  ranking: Ranking,
  spots: List<List<Spot>>,
  new_places: List<List<Int>>,
  overtakers: List<List<List<Applicant>>>,
  contradictions: List<Int?>,  // For each applicant, their index in `ranking.circles`.
}

pub fn convert(take input: Register) -> Conversion {
  // The reports get the register as it was, and the ranks and spots that belong to it.
  claim identical(result.register, old input)
  claim result.ranking == ranking.rank(result.register.queues)
  claim result.spots == result.register.queues.spots()

  // A new place is the number of people in that building who have an earlier rank.
  claim result.new_places.size == result.register.queues.lists.size
  claim every building, list in result.register.queues.lists {
    result.new_places[building].size == list.size and every at, applicant in list {
      result.new_places[building][at]
        == list.count(other => result.ranking.ranks[other] < result.ranking.ranks[applicant])
    }
  }

  // In every building, the overtakers that are recorded are the ones that the final ranks give.
  claim result.overtakers.size == result.register.queues.lists.size
  claim every building, list in result.register.queues.lists {
    result.overtakers[building].size == list.size and every at in 0..list.size {
      changes.are_overtakers(result.overtakers[building][at], list, at, result.ranking.ranks)
    }
  }

  ranked = ranking.rank(input.queues)
  var contradictions = List<Int?>.filled(input.people.size, none)
  for index, members in ranked.circles {
    for member in members { contradictions[member] = index }
  }

  Conversion {
    spots: input.queues.spots(),
    new_places: input.queues.lists.map(list => changes.new_places(list, ranked.ranks)),
    overtakers: input.queues.lists.map(list => changes.overtakers(list, ranked.ranks)),
    contradictions,
    ranking: ranked,
    register: input,
  }
}

pub fn Conversion.overtakers_at(self, spot: Spot) -> [Applicant] {
  @overtakers[spot.building][spot.at]
}

pub fn Conversion.new_place(self, spot: Spot) -> Int { @new_places[spot.building][spot.at] }
