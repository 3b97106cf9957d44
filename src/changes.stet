// What the new ranks do to one building's queue.
import ./queues { Applicant, has_nobody_twice }

// For each applicant in the old list, those who were behind them and are now ahead. It takes time
// in proportion to the reversals, and not to all pairs.
pub fn overtakers(list: [Applicant], ranks: [Int]) -> List<List<Applicant>> {
  require list.all(applicant => applicant < ranks.size)
  proved require has_nobody_twice(list)
  claim result.size == list.size
  claim every at in 0..list.size { are_overtakers(result[at], list, at, ranks) }

  // `behind` has the applicants that the loop has passed, sorted with the first-ranked last.
  var found = List.filled(list.size, List<Applicant>()), behind = List<Applicant>()
  for at, applicant in reverse list {
    invariant is_permutation(behind, list[at..])
    invariant found.size == list.size
      and every i in at..list.size { are_overtakers(found[i], list, i, ranks) }

    cut = first_ranked_before(behind, ranks, ranks[applicant])
    prove behind.count(other => ranks[other] < ranks[applicant]) == behind.size - cut
    found[at] = behind[cut..]
    behind.insert(cut, applicant)
  }

  found
}

// Whether `named` has everyone who overtakes the applicant at `at`, once each, and nobody else.
pub spec fn are_overtakers(named: [Applicant], list: [Applicant], at: Int, ranks: [Int]) -> Bool {
  has_nobody_twice(named)
    and named.size == overtaker_count(list, at, ranks)
    and every other: Applicant {
      named.has(other) == (list[at + 1..].has(other) and ranks[other] < ranks[list[at]])
    }
}

// How many stood behind the applicant at `at`, and have an earlier rank.
pub spec fn overtaker_count(list: [Applicant], at: Int, ranks: [Int]) -> Int {
  list[at + 1..].count(other => ranks[other] < ranks[list[at]])
}

// How many stood ahead of the applicant at `at`, and have a later rank.
pub spec fn passed_count(list: [Applicant], at: Int, ranks: [Int]) -> Int {
  list[..at].count(other => ranks[other] > ranks[list[at]])
}

// Each overtaker puts the applicant one place back, and each whom they pass one place forward.
pub proof fn places_add_up(list: [Applicant], at: Int, ranks: [Int]) {
  require 0 <= at < list.size, has_nobody_twice(list), ranks.all_distinct(rank => rank)
  require every applicant in list { applicant < ranks.size }
  claim list.count(other => ranks[other] < ranks[list[at]])
    == at + overtaker_count(list, at, ranks) - passed_count(list, at, ranks)

  prove list == list[..at] + [list[at]] + list[at + 1..]
}

fn first_ranked_before(sorted: [Applicant], ranks: [Int], rank: Int) -> Size {
  proved require every other in sorted { other < ranks.size }
  proved require every j in 0..sorted.size {
    every i in 0..j { ranks[sorted[i]] >= ranks[sorted[j]] }
  }

  claim result <= sorted.size
  claim every i, other in sorted { (ranks[other] < rank) == (i >= result) }

  var cut = sorted.size
  while cut > 0 and ranks[sorted[cut - 1]] < rank { cut -= 1 }
  cut
}

// For each applicant in the old list, their index in the new one.
pub fn new_places(list: [Applicant], ranks: [Int]) -> List<Int> {
  require list.all(applicant => applicant < ranks.size)
  claim result.size == list.size
  claim every at, applicant in list {
    result[at] == list.count(other => ranks[other] < ranks[applicant])
  }

  taken = list.map(applicant => ranks[applicant]).sorted()
  list.map(applicant => count_below(taken, ranks[applicant]))
}

fn count_below(sorted: [Int], limit: Int) -> Int {
  proved require sorted.is_sorted()
  claim result == sorted.count(value => value < limit)

  sorted.partition_point(value => value < limit)
}
