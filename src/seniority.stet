// Checks that waiting time only gives way to the queues.
import ./queues { Applicant, Queues }
import ./ranking { are_inverse }

// If a junior got a rank before I did, then somebody who stood ahead of me had none yet.
pub spec fn is_respected(queues: Queues, ranks: [Int]) -> Bool {
  every junior in 0..ranks.size {
    every senior in 0..junior {
      if ranks[junior] < ranks[senior] {
        any other in 0..ranks.size {
          queues.is_ahead(other, senior) and ranks[other] >= ranks[junior]
        }
      }
    }
  }
}

pub fn is_followed(queues: Queues, order: [Applicant], ranks: [Int]) -> Bool {
  require ranks.size == queues.applicant_count
  proved require are_inverse(order, ranks)
  claim if result { is_respected(queues, ranks) }

  (ahead, juniors) = (last_ranked_ahead(queues, ranks), last_juniors(order))
  for applicant, rank in ranks {
    junior_rank = juniors[rank] else continue
    other = ahead[applicant] else return false
    if ranks[other] < junior_rank { return false }
  }

  true
}

// For each applicant, the last-ranked of those who stand ahead of them in any queue.
fn last_ranked_ahead(queues: Queues, ranks: [Int]) -> List<Applicant?> {
  require ranks.size == queues.applicant_count
  claim result.size == ranks.size
  claim every applicant, found in result {
    if found is some(other) { other < ranks.size and queues.is_ahead(other, applicant) }
  }

  var found = List<Applicant?>.filled(ranks.size, none)
  for list in queues.lists {
    var last = 0
    for at in 1..list.size {
      if ranks[list[at - 1]] > ranks[list[last]] { last = at - 1 }
      if found[list[at]] is some(other) and ranks[other] > ranks[list[last]] { continue }
      found[list[at]] = list[last]
    }
  }

  found
}

// For each rank, the last earlier rank that went to a junior of its holder.
fn last_juniors(order: [Applicant]) -> List<Size?> {
  claim result.size == order.size
  claim every at, found in result { all_between_are_senior(order, found else -1, at) }

  var found = List<Size?>()
  for at, applicant in order {
    // A senior's own seniors can be skipped, so all of this takes linear time.
    var junior = Size.of(at - 1)
    while junior is some(earlier) and order[earlier] <= applicant {
      // All who have been skipped so far are seniors.
      invariant all_between_are_senior(order, junior else -1, at)

      junior = found[earlier]
    }

    found.push(junior)
  }

  found
}

spec fn all_between_are_senior(order: [Applicant], start: Int, end: Int) -> Bool {
  -1 <= start < end < order.size and every at in start + 1..end { order[at] <= order[end] }
}
