// Everything that the reports say, worked out before any of it is written.
import ./changes
import ./circles
import ./queues { Applicant, Queues, Spot }
import ./ranking { Ranking }
import ./register { Register }

// `new_places` and `overtakers` are laid out like the old lists: by building, and then by old
// place.
pub data Conversion {
  register: Register,
  ranking: Ranking,
  spots: List<List<Spot>>,
  new_places: List<List<Int>>,
  overtakers: List<List<List<Applicant>>>,
  contradictions: List<Int?>,  // For each applicant, their index in `ranking.circles`.
}

pub fn convert(take input: Register) -> Conversion {
  // The reports get the register as it was, and the ranks and spots that belong to it.
  claim identical(result.register, old input)
  claim result.ranking == ranking.rank(result.register.queues)
  claim result.spots == result.register.queues.spots()

  // A new place is the number of people in that building who have an earlier rank.
  claim result.new_places.size == result.register.queues.lists.size
  claim every building, list in result.register.queues.lists {
    result.new_places[building].size == list.size and every at, applicant in list {
      result.new_places[building][at]
        == list.count(other => result.ranking.ranks[other] < result.ranking.ranks[applicant])
    }
  }

  // In every building, the overtakers that are recorded are the ones that the final ranks give.
  claim result.overtakers.size == result.register.queues.lists.size
  claim every building, list in result.register.queues.lists {
    result.overtakers[building].size == list.size and every at in 0..list.size {
      changes.are_overtakers(result.overtakers[building][at], list, at, result.ranking.ranks)
    }
  }

  // An applicant has the number of the contradiction that they're in, and none if there's none.
  claim are_numbers(result.contradictions, result.ranking.circles)
  claim result.contradictions.size == result.register.queues.applicant_count

  // A reversal is reported under a contradiction that both of its applicants are in.
  claim every building, list in result.register.queues.lists {
    every at, applicant in list {
      every other in result.overtakers[building][at] {
        result.contradictions[applicant] is not none
          and result.contradictions[other] == result.contradictions[applicant]
      }
    }
  }

  ranked = ranking.rank(input.queues)
  contradictions = circle_numbers(input.queues, ranked.circles)
  overtakers = input.queues.lists.map(list => changes.overtakers(list, ranked.ranks))
  prove every building, list in input.queues.lists {
    every at, applicant in list {
      every other in overtakers[building][at] {
        contradictions[applicant] is not none and contradictions[other] == contradictions[applicant]
      }
    }
  } by {
    prove changes.are_overtakers(overtakers[building][at], list, at, ranked.ranks)
    prove list[at + 1..].has(other) and ranked.ranks[other] < ranked.ranks[applicant]
    prove input.queues.in_same_contradiction(applicant, other)
    share_a_number(input.queues, ranked.circles, contradictions, applicant, other)
  }

  Conversion {
    spots: input.queues.spots(),
    new_places: input.queues.lists.map(list => changes.new_places(list, ranked.ranks)),
    overtakers,
    contradictions,
    ranking: ranked,
    register: input,
  }
}

pub spec fn are_numbers(numbers: [Int?], groups: [List<Applicant>]) -> Bool {
  every applicant, number in numbers {
    (if number is some(index) { 0 <= index < groups.size })
      and every index, members in groups { members.has(applicant) == (number == index) }
  }
}

fn circle_numbers(queues: Queues, groups: [List<Applicant>]) -> List<Int?> {
  proved require circles.are_the_contradictions(queues, groups)
  claim result.size == queues.applicant_count and are_numbers(result, groups)

  prove every j in 0..groups.size {
    every i in 0..j {
      every a in groups[i] { not groups[j].has(a) }
    }
  } by {
    circles.are_apart(queues, groups, i, j)
  }

  var numbers = List<Int?>.filled(queues.applicant_count, none)
  for index, members in groups {
    invariant every a, number in numbers {
      if number is some(i) { 0 <= i < index and groups[i].has(a) }
    }

    invariant every i in 0..index {
      every a in groups[i] { numbers[a] == i }
    }

    for at, member in members {
      invariant every a, number in numbers {
        if number is some(i) { 0 <= i <= index and groups[i].has(a) }
      }

      invariant every i in 0..index {
        every a in groups[i] { numbers[a] == i }
      }

      invariant every k in 0..at { numbers[members[k]] == index }

      numbers[member] = index
    }
  }

  numbers
}

proof fn share_a_number(
  queues: Queues,
  groups: [List<Applicant>],
  numbers: [Int?],
  a: Applicant,
  b: Applicant,
) {
  require circles.are_the_contradictions(queues, groups), are_numbers(numbers, groups)
  require numbers.size == queues.applicant_count, a < numbers.size, b < numbers.size
  require a != b, queues.in_same_contradiction(a, b)
  claim numbers[a] is not none and numbers[b] == numbers[a]
}

pub fn Conversion.overtakers_at(self, spot: Spot) -> [Applicant] {
  @overtakers[spot.building][spot.at]
}

pub fn Conversion.new_place(self, spot: Spot) -> Int { @new_places[spot.building][spot.at] }
