// Gives each applicant one rank. The search only proposes an order, and proved checks accept it.
import ./chains
import ./circles
import ./merge { merge_settled }
import ./queues { Applicant, Queues }
import ./seniority
import ./settle { settle }

pub data Ranking {
  order: List<Applicant>,
  ranks: List<Int>,                // Each applicant's index in `order`.
  circles: List<List<Applicant>>,  // Each contradiction's members, most senior first.
}

pub fn rank(queues: Queues) -> Ranking {
  // Each applicant has exactly one rank, and each rank has exactly one applicant.
  claim result.order.size == queues.applicant_count and are_inverse(result.order, result.ranks)

  // If any order keeps all the old lists, so does this one.
  claim every other: List<Int> {
    if queues.is_kept_by(other) { queues.is_kept_by(result.ranks) }
  } by {
    no_contradiction_with(queues, other, result.ranks)
  }

  claim only_reverses_contradictions(queues, result.ranks)
  claim seniority.is_respected(queues, result.ranks)
  claim circles.are_the_contradictions(queues, result.circles)

  leaders = circles.find_leaders(queues)
  groups = circles.contradictions(leaders)
  order = merge_settled(queues, settled(queues, leaders, groups))

  ranks = ranks_in(order, queues.applicant_count) else panic("an applicant has no rank, or two")
  if not queues.lists.all(list => keeps_circles_apart(list, leaders, ranks)) {
    panic("an applicant is overtaken from outside their contradiction")
  }

  if not seniority.is_followed(queues, order, ranks) {
    panic("a junior is ranked before a senior who had nobody left ahead of them")
  }

  Ranking { order, ranks, circles: groups }
}

pub spec fn are_inverse(order: [Applicant], ranks: [Int]) -> Bool {
  order.size == ranks.size
    and (every at, applicant in order { applicant < ranks.size and ranks[applicant] == at })
    and (every applicant, at in ranks { 0 <= at < order.size and order[at] == applicant })
}

// Whoever was ahead of somebody still is, unless the two are caught in the same contradiction.
pub spec fn only_reverses_contradictions(queues: Queues, ranks: [Int]) -> Bool {
  ranks.size == queues.applicant_count and every list in queues.lists {
    every j in 0..list.size {
      every i in 0..j {
        ranks[list[i]] < ranks[list[j]] or queues.in_same_contradiction(list[i], list[j])
      }
    }
  }
}

proof fn no_contradiction_with(queues: Queues, common: [Int], ranks: [Int]) {
  require queues.is_kept_by(common), only_reverses_contradictions(queues, ranks)
  claim queues.is_kept_by(ranks)

  // A common order rises along every chain, so it leaves no room for a chain that leads back.
  prove every a in 0..ranks.size {
    every b in 0..ranks.size {
      if queues.leads_to(a, b) { common[a] <= common[b] }
    }
  } by {
    chains.common_order_follows(queues, common, a, b)
  }
}

// Returns the queues with each circle's members put in that circle's settled order, so that the
// queues no longer contradict each other. In a queue, a circle's members always stand together,
// since anyone between two of them is in the circle too.
fn settled(queues: Queues, leaders: [Applicant], groups: [List<Applicant>]) -> Queues {
  // An applicant's number within their circle. These keep the order of seniority.
  var numbers = List.filled(leaders.size, Applicant(0))
  for members in groups {
    for number, member in members { numbers[member] = number }
  }

  var stretches = List.filled(leaders.size, List<List<Applicant>>())
  for list in queues.lists {
    for stretch in list.chunks_by(member => leaders[member]) {
      if stretch.size > 1 {
        stretches[leaders[stretch[0]]].push(stretch.map(member => numbers[member]))
      }
    }
  }

  var turns = List.filled(leaders.size, 0)
  for members in groups {
    circle = Queues { applicant_count: members.size, lists: stretches[leaders[members[0]]] }
    for turn, number in settle(circle) { turns[members[number]] = turn }
  }

  lists = queues.lists.map(list => {
    list
      .chunks_by(member => leaders[member])
      .flat_map(stretch => stretch.sorted_by(member => turns[member]))
  })

  Queues { applicant_count: queues.applicant_count, lists }
}

// Returns each applicant's index in `order`, or none unless it has each applicant exactly once.
fn ranks_in(order: [Applicant], applicant_count: Size) -> List<Int>? {
  claim if result is some(found) { order.size == applicant_count and are_inverse(order, found) }

  if order.size != applicant_count { return none }
  var ranks = List.filled(applicant_count, -1)
  for at, applicant in order {
    invariant every a, i in ranks { i == -1 or (0 <= i < at and order[i] == a) }

    if applicant >= applicant_count or ranks[applicant] != -1 { return none }
    ranks[applicant] = at
  }

  if ranks.has(-1) { none } else { ranks }
}

// Whether the ranks keep the order of every two in the list who have different leaders.
fn keeps_circles_apart(list: [Applicant], leaders: [Applicant], ranks: [Int]) -> Bool {
  require leaders.size == ranks.size, list.all(applicant => applicant < ranks.size)
  claim if result {
    every j in 0..list.size {
      every i in 0..j {
        ranks[list[i]] < ranks[list[j]] or leaders[list[i]] == leaders[list[j]]
      }
    }
  }

  var last_so_far = -1, last_in_earlier_circles = -1
  for at, applicant in list {
    invariant every i in 0..at {
      ranks[list[i]] <= last_in_earlier_circles or leaders[list[i]] == leaders[list[at - 1]]
    }

    if at > 0 and leaders[applicant] != leaders[list[at - 1]] {
      last_in_earlier_circles = last_so_far
    }

    if ranks[applicant] <= last_in_earlier_circles { return false }
    last_so_far = max(last_so_far, ranks[applicant])
  }

  true
}
