// Finds the contradictions. A circle is a largest group of applicants in which the queues put
// everyone before everyone else. Someone who's in no contradiction is a circle of one.
import graph
import ./chains
import ./queues { Applicant, Queues }

// Returns a leader for each applicant: one member of their circle, who stands for all of it.
pub fn find_leaders(queues: Queues) -> List<Applicant> {
  claim result.size == queues.applicant_count
  claim every a, leader in result { queues.in_same_contradiction(a, leader) }
  claim every a, leader in result {
    every b, other in result { (leader == other) == queues.in_same_contradiction(a, b) }
  }

  components = graph.Graph.of_lists(neighbors(queues, :backward)).strongly_connected_components()
  leaders =
    List.filled_by(queues.applicant_count, applicant => Applicant(components.root_of(applicant)))

  // The library's components aren't proved, so each one is walked both ways.
  if not reaches_all(queues, leaders, :backward) or not reaches_all(queues, leaders, :forward) {
    panic("a circle isn't a contradiction")
  }

  // The library numbers them so that no queue leads back to one that it has left.
  levels = components.labels
  if not queues.lists.all(list => goes_down(list, levels)) { panic("a contradiction is split") }

  prove every a in 0..levels.size {
    every b in 0..levels.size {
      if queues.leads_to(a, b) { levels[a] >= levels[b] }
    }
  } by {
    chains.level_follows(queues, levels, a, b)
  }

  prove every a, leader in leaders {
    every b, other in leaders {
      if leader == other { queues.leads_to(a, b) }
    }
  } by {
    chains.leads_through(queues, a, leader, b)
  }

  leaders
}

fn goes_down(list: [Applicant], levels: [u32]) -> Bool {
  require list.all(applicant => applicant < levels.size)
  claim result == chains.never_rises(list, levels)

  for at in 1..list.size {
    if levels[list[at]] > levels[list[at - 1]] { return false }
  }

  true
}

// The circles that have more than one member, in the order of their most senior members.
pub fn contradictions(leaders: [Applicant]) -> List<List<Applicant>> {
  claim are_grouped(leaders, result)

  circles = followers(leaders)
  var found = List<List<Applicant>>()
  for applicant, leader in leaders {
    invariant are_in_order(found)
    invariant every members in found {
      members[0] < applicant and members == circles[leaders[members[0]]]
    }

    invariant every a in 0..applicant {
      if circles[leaders[a]].size > 1 {
        any members in found { members.has(a) }
      }
    }

    members = circles[leader]
    if members.size > 1 and members[0] == applicant { found.push(members) }
  }

  found
}

// For each applicant, those who have them as their leader.
fn followers(leaders: [Applicant]) -> List<List<Applicant>> {
  claim result.size == leaders.size
  claim every a, leader in leaders { leader < result.size and result[leader].has(a) }
  claim every leader, members in result {
    is_rising(members) and every a in members { a < leaders.size and leaders[a] == leader }
  }

  var found = List.filled(leaders.size, List<Applicant>())
  for applicant, leader in leaders {
    invariant every one, members in found {
      is_rising(members) and every a in members { a < applicant and leaders[a] == one }
    }

    found[leader].push(applicant)
  }

  found
}

pub spec fn are_grouped(leaders: [Applicant], groups: [List<Applicant>]) -> Bool {
  are_in_order(groups)
    and (every members in groups {
      every a in members {
        a < leaders.size
          and every b in 0..leaders.size { members.has(b) == (leaders[a] == leaders[b]) }
      }
    })
    and every a in 0..leaders.size {
      every b in 0..leaders.size {
        if a != b and leaders[a] == leaders[b] {
          any members in groups { members.has(a) }
        }
      }
    }
}

// Each group is one whole contradiction and nobody else, and no contradiction is left out.
pub spec fn are_the_contradictions(queues: Queues, groups: [List<Applicant>]) -> Bool {
  count = queues.applicant_count
  are_in_order(groups)
    and (every members in groups {
      every a in members {
        a < count and every b in 0..count { members.has(b) == queues.in_same_contradiction(a, b) }
      }
    })
    and every a in 0..count {
      every b in 0..count {
        if a != b and queues.in_same_contradiction(a, b) {
          any members in groups { members.has(a) }
        }
      }
    }
}

// Each group has two members or more, most senior first, and the groups go by their first members.
pub spec fn are_in_order(groups: [List<Applicant>]) -> Bool {
  (every members in groups { members.size > 1 and is_rising(members) })
    and every j in 0..groups.size {
      every i in 0..j { groups[i][0] < groups[j][0] }
    }
}

pub spec fn is_rising(members: [Applicant]) -> Bool {
  every j in 0..members.size {
    every i in 0..j { members[i] < members[j] }
  }
}

// Nobody is in two contradictions.
pub proof fn are_apart(queues: Queues, groups: [List<Applicant>], i: Int, j: Int) {
  require are_the_contradictions(queues, groups), 0 <= i < j < groups.size
  claim every a in groups[i] { not groups[j].has(a) }

  prove every a in groups[i] {
    if groups[j].has(a) { groups[j].has(groups[i][0]) }
  }
}

// Which way to walk along a queue. Forward is toward its front.
type Direction = forward | backward

spec fn can_walk(queues: Queues, direction: Direction, start: Int, end: Int) -> Bool {
  if direction is :backward { queues.leads_to(start, end) } else { queues.leads_to(end, start) }
}

// For each applicant, those who stand right next to them in that direction.
fn neighbors(queues: Queues, direction: Direction) -> List<List<Int>> {
  claim result.size == queues.applicant_count
  claim every a, own in result {
    every b in own { can_walk(queues, direction, a, b) }
  }

  var found = List.filled(queues.applicant_count, List<Int>())
  for list in queues.lists {
    for at in 1..list.size {
      (ahead, behind) = (list[at - 1], list[at])
      proof chains.ahead_leads(queues, ahead, behind)
      match direction {
        :forward => found[behind].push(ahead)
        :backward => found[ahead].push(behind)
      }
    }
  }

  found
}

// Whether one can walk from each leader to all of their circle, without leaving it.
fn reaches_all(queues: Queues, leaders: [Applicant], direction: Direction) -> Bool {
  require leaders.size == queues.applicant_count
  claim if result {
    every a, leader in leaders { can_walk(queues, direction, leader, a) }
  }

  next = neighbors(queues, direction)
  var is_reached = List.filled(leaders.size, false), pending = List<Int>()
  for applicant, leader in leaders {
    if leader != applicant { continue }
    proof chains.leads_to_self(queues, leader)
    is_reached[leader] = true
    pending.push(leader)
  }

  while pending.pop() is some(here) {
    invariant every a, leader in leaders {
      if is_reached[a] { can_walk(queues, direction, leader, a) }
    }

    invariant every a in pending { 0 <= a < leaders.size and is_reached[a] }

    for there in next[here] {
      if is_reached[there] or leaders[there] != leaders[here] { continue }
      proof walks_on(queues, direction, leaders[here], here, there)
      is_reached[there] = true
      pending.push(there)
    }
  }

  is_reached.all(flag => flag)
}

proof fn walks_on(queues: Queues, direction: Direction, a: Int, b: Int, c: Int) {
  require can_walk(queues, direction, a, b), can_walk(queues, direction, b, c)
  claim can_walk(queues, direction, a, c)

  // A walk toward the front follows the same chains from their other end.
  if direction is :backward {
    chains.leads_through(queues, a, b, c)
  } else {
    chains.leads_through(queues, c, b, a)
  }
}
