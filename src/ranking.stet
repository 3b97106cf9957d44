// Gives each applicant one rank. The search only proposes an order, and proved checks accept it.
import ./bindings { Bindings }
import ./chains
import ./circles
import ./improve { improve }
import ./merge { merge_settled }
import ./protections { Protection }
import ./queues { Applicant, Queues, has_nobody_twice }
import ./seniority
import ./settle { settle }

pub data Ranking {
  order: List<Applicant>,
  ranks: List<Int>,                // Each applicant's index in `order`.
  circles: List<List<Applicant>>,  // Each contradiction's members, most senior first.
}

pub fn rank(queues: Queues, protected: [Protection] = []) -> Ranking {
  // Each applicant has exactly one rank, and each rank has exactly one applicant.
  claim result.order.size == queues.applicant_count and are_inverse(result.order, result.ranks)

  // If any order keeps all the old lists, so does this one.
  claim every other: List<Int> {
    if queues.is_kept_by(other) { queues.is_kept_by(result.ranks) }
  } by {
    no_contradiction_with(queues, other, result.ranks)
  }

  claim only_reverses_contradictions(queues, result.ranks)
  claim every place in protected {
    if queues.stands_at(place.holder, place.spot) { protections.obeys(result.ranks, queues, place) }
  }

  claim seniority.is_respected(queues, result.ranks)
  claim circles.are_the_contradictions(queues, result.circles)

  // No contradiction is reported just when nobody is overtaken.
  claim result.circles.is_empty() == queues.is_kept_by(result.ranks) by {
    circles_cost_reversals(queues, result.circles, result.ranks)
  }

  leaders = circles.find_leaders(queues)
  groups = circles.contradictions(leaders)
  order = search(queues, protected, leaders, groups)

  ranks = ranks_in(order, queues.applicant_count) else panic("an applicant has no rank, or two")
  if not queues.lists.all(list => keeps_circles_apart(list, leaders, ranks)) {
    panic("an applicant is overtaken from outside their contradiction")
  }

  if not seniority.is_followed(queues, order, ranks) {
    panic("a junior is ranked before a senior who had nobody left ahead of them")
  }

  if not protected.all(place => place.is_obeyed(queues, ranks)) {
    panic("a protected place is overtaken by someone to whom it doesn't give way")
  }

  Ranking { order, ranks, circles: groups }
}

pub spec fn are_inverse(order: [Applicant], ranks: [Int]) -> Bool {
  order.size == ranks.size
    and (every at, applicant in order { applicant < ranks.size and ranks[applicant] == at })
    and (every applicant, at in ranks { 0 <= at < order.size and order[at] == applicant })
}

// Whoever was ahead of somebody still is, unless the two are caught in the same contradiction.
pub spec fn only_reverses_contradictions(queues: Queues, ranks: [Int]) -> Bool {
  ranks.size == queues.applicant_count and every list in queues.lists {
    every j in 0..list.size {
      every i in 0..j {
        ranks[list[i]] < ranks[list[j]] or queues.in_same_contradiction(list[i], list[j])
      }
    }
  }
}

proof fn no_contradiction_with(queues: Queues, common: [Int], ranks: [Int]) {
  require queues.is_kept_by(common), only_reverses_contradictions(queues, ranks)
  claim queues.is_kept_by(ranks)

  // A common order rises along every chain, so it leaves no room for a chain that leads back.
  prove every a in 0..ranks.size {
    every b in 0..ranks.size {
      if queues.leads_to(a, b) { common[a] <= common[b] }
    }
  } by {
    chains.common_order_follows(queues, common, a, b)
  }
}

proof fn circles_cost_reversals(queues: Queues, groups: [List<Applicant>], ranks: [Int]) {
  require circles.are_the_contradictions(queues, groups),
    only_reverses_contradictions(queues, ranks)
  require ranks.all_distinct(rank => rank)
  claim groups.is_empty() == queues.is_kept_by(ranks)

  // Ranks that kept every queue would put each of two members of a circle before the other.
  if not groups.is_empty() and queues.is_kept_by(ranks) {
    chains.common_order_follows(queues, ranks, groups[0][0], groups[0][1])
    chains.common_order_follows(queues, ranks, groups[0][1], groups[0][0])
  }
}

// Settles each circle, and merges the queues. A merge moves people too, which can open up a move
// that helps, so the two take turns. That ends, since a move lowers the cost and a merge never
// raises it. A merge breaks no binding, since each is between two people in one queue, and has them
// in the same order on the old list as on the settled one.
fn search(
  queues: Queues,
  protected: [Protection],
  leaders: [Applicant],
  groups: [List<Applicant>],
) -> List<Applicant> {
  proved require leaders.size == queues.applicant_count

  stretches = stretches_by_leader(queues, leaders)
  insides = groups.map(members => Queues(members.size, stretches[leaders[members[0]]]))
  var by_leader = bindings_by_leader(queues, protected, leaders)
  bound = groups.map(members => replace(edit by_leader[leaders[members[0]]], Bindings()))
  var orders = List.filled_by(groups.size, at => settle(insides[at], bound[at]))
  loop {
    order = merge_settled(queues, settled(queues, leaders, groups, orders))
    ranks = ranks_in(order, queues.applicant_count) else panic("a merge calls everyone once")
    merged = groups.map(members => numbers_by_rank(members, ranks))
    orders = List.filled_by(groups.size, at => improve(insides[at], merged[at], bound[at]))
    if orders == merged { return order }
  }
}

// The members' numbers within their circle, in the order of their ranks.
fn numbers_by_rank(members: [Applicant], ranks: [Int]) -> List<Applicant> {
  List
    .filled_by(members.size, number => Applicant(number))
    .sorted_by(number => ranks[members[number]])
}

// Returns the queues with each circle's members put in that circle's order, so that the queues no
// longer contradict each other. In a queue, a circle's members always stand together, since anyone
// between two of them is in the circle too.
fn settled(
  queues: Queues,
  leaders: [Applicant],
  groups: [List<Applicant>],
  orders: [List<Applicant>],
) -> Queues {
  var turns = List.filled(leaders.size, 0)
  for at, members in groups {
    for turn, number in orders[at] { turns[members[number]] = turn }
  }

  Queues(queues.applicant_count, queues.lists.map(list => rearranged(list, leaders, turns)))
}

// For each leader, the parts of the queues in which their circle stands, by its members' numbers.
fn stretches_by_leader(queues: Queues, leaders: [Applicant]) -> List<List<List<Applicant>>> {
  proved require leaders.size == queues.applicant_count
  claim every own in result {
    every stretch in own { has_nobody_twice(stretch) }
  }

  numbers = numbers_in_circles(leaders)
  var found = List.filled(leaders.size, List<List<Applicant>>())
  for list in queues.lists {
    proof stretches_have_nobody_twice(list, leaders)
    for stretch in list.chunks_by(member => leaders[member]) {
      if stretch.size > 1 {
        prove every member in stretch { leaders[member] == leaders[stretch[0]] }
        prove has_nobody_twice(stretch)
        numbered = stretch.map(member => numbers[member])
        prove has_nobody_twice(numbered)
        found[leaders[stretch[0]]].push(numbered)
      }
    }
  }

  found
}

// For each leader, the bindings within their circle, by its members' numbers. The others need no
// care, since nobody is overtaken from outside their circle.
fn bindings_by_leader(
  queues: Queues,
  protected: [Protection],
  leaders: [Applicant],
) -> List<Bindings> {
  numbers = numbers_in_circles(leaders)
  var found = List.filled(leaders.size, Bindings())
  bindings.each_pair(queues, protected, (first, second) => {
    if leaders[first] == leaders[second] {
      found[leaders[first]].add(numbers[first], numbers[second])
    }
  })

  found
}

// Each applicant's number within their circle. These keep the order of seniority.
fn numbers_in_circles(leaders: [Applicant]) -> List<Applicant> {
  claim result.size == leaders.size
  claim every b, leader in leaders {
    every a in 0..b {
      if leaders[a] == leader { result[a] < result[b] }
    }
  }

  var numbers = List<Applicant>(), sizes = List.filled(leaders.size, Size(0))
  for at, leader in leaders {
    invariant numbers.size == at
      and every a in 0..at { leaders[a] < sizes.size and numbers[a] < sizes[leaders[a]] }
    invariant every b in 0..at {
      every a in 0..b {
        if leaders[a] == leaders[b] { numbers[a] < numbers[b] }
      }
    }

    numbers.push(sizes[leader])
    sizes[leader] += 1
  }

  numbers
}

// The list with each circle's stretch of it sorted by turn.
fn rearranged(list: [Applicant], leaders: [Applicant], turns: [Int]) -> List<Applicant> {
  claim is_permutation(result, list)
  claim has_nobody_twice(result) == has_nobody_twice(list)

  var found = List<Applicant>()
  stretches = list.chunks_by(member => leaders[member])
  for at, stretch in stretches {
    invariant is_permutation(found, stretches[..at].flat_map(one => one))

    found += stretch.sorted_by(member => turns[member])
  }

  found
}

proof fn stretches_have_nobody_twice(list: [Applicant], leaders: [Applicant]) {
  require has_nobody_twice(list), every member in list { member < leaders.size }
  claim every stretch in list.chunks_by(member => leaders[member]) { has_nobody_twice(stretch) }
}

// Returns each applicant's index in `order`, or none unless it has each applicant exactly once.
fn ranks_in(order: [Applicant], applicant_count: Size) -> List<Int>? {
  claim if result is some(found) { order.size == applicant_count and are_inverse(order, found) }

  if order.size != applicant_count { return none }
  var ranks = List.filled(applicant_count, -1)
  for at, applicant in order {
    invariant every a, i in ranks { i == -1 or (0 <= i < at and order[i] == a) }

    if applicant >= applicant_count or ranks[applicant] != -1 { return none }
    ranks[applicant] = at
  }

  if ranks.has(-1) { none } else { ranks }
}

// Whether the ranks keep the order of every two in the list who have different leaders.
fn keeps_circles_apart(list: [Applicant], leaders: [Applicant], ranks: [Int]) -> Bool {
  require leaders.size == ranks.size, list.all(applicant => applicant < ranks.size)
  claim if result {
    every j in 0..list.size {
      every i in 0..j {
        ranks[list[i]] < ranks[list[j]] or leaders[list[i]] == leaders[list[j]]
      }
    }
  }

  var last_so_far = -1, last_in_earlier_circles = -1
  for at, applicant in list {
    invariant every i in 0..at {
      ranks[list[i]] <= last_in_earlier_circles or leaders[list[i]] == leaders[list[at - 1]]
    }

    if at > 0 and leaders[applicant] != leaders[list[at - 1]] {
      last_in_earlier_circles = last_so_far
    }

    if ranks[applicant] <= last_in_earlier_circles { return false }
    last_so_far = max(last_so_far, ranks[applicant])
  }

  true
}
