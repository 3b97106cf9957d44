// Finds the contradictions. A circle is a largest group of applicants in which the queues put
// everyone before everyone else. Someone who's in no contradiction is a circle of one.
import graph
import ./chains
import ./queues { Applicant, Queues }

// Returns a leader for each applicant: one member of their circle, who stands for all of it.
pub fn find_leaders(queues: Queues) -> List<Applicant> {
  claim result.size == queues.applicant_count
  claim every a, leader in result { queues.in_same_contradiction(a, leader) }

  components = graph.Graph.of_lists(neighbors(queues, :backward)).strongly_connected_components()
  leaders =
    List.filled_by(queues.applicant_count, applicant => Applicant(components.root_of(applicant)))

  // The library's components aren't proved, so each one is walked both ways.
  if not reaches_all(queues, leaders, :backward) or not reaches_all(queues, leaders, :forward) {
    panic("a circle isn't a contradiction")
  }

  leaders
}

// Which way to walk along a queue. Forward is toward its front.
type Direction = forward | backward

spec fn can_walk(queues: Queues, direction: Direction, start: Int, end: Int) -> Bool {
  if direction is :backward { queues.leads_to(start, end) } else { queues.leads_to(end, start) }
}

// For each applicant, those who stand right next to them in that direction.
fn neighbors(queues: Queues, direction: Direction) -> List<List<Int>> {
  claim result.size == queues.applicant_count
  claim every a, own in result {
    every b in own { can_walk(queues, direction, a, b) }
  }

  var found = List.filled(queues.applicant_count, List<Int>())
  for list in queues.lists {
    for at in 1..list.size {
      (ahead, behind) = (list[at - 1], list[at])
      proof chains.ahead_leads(queues, ahead, behind)
      match direction {
        :forward => found[behind].push(ahead)
        :backward => found[ahead].push(behind)
      }
    }
  }

  found
}

// Whether one can walk from each leader to all of their circle, without leaving it.
fn reaches_all(queues: Queues, leaders: [Applicant], direction: Direction) -> Bool {
  require leaders.size == queues.applicant_count
  claim if result {
    every a, leader in leaders { can_walk(queues, direction, leader, a) }
  }

  next = neighbors(queues, direction)
  var is_reached = List.filled(leaders.size, false), pending = List<Int>()
  for applicant, leader in leaders {
    if leader != applicant { continue }
    proof chains.leads_to_self(queues, leader)
    is_reached[leader] = true
    pending.push(leader)
  }

  while pending.pop() is some(here) {
    invariant every a, leader in leaders {
      if is_reached[a] { can_walk(queues, direction, leader, a) }
    }

    invariant every a in pending { 0 <= a < leaders.size and is_reached[a] }

    for there in next[here] {
      if is_reached[there] or leaders[there] != leaders[here] { continue }
      proof walks_on(queues, direction, leaders[here], here, there)
      is_reached[there] = true
      pending.push(there)
    }
  }

  is_reached.all(flag => flag)
}

proof fn walks_on(queues: Queues, direction: Direction, a: Int, b: Int, c: Int) {
  require can_walk(queues, direction, a, b), can_walk(queues, direction, b, c)
  claim can_walk(queues, direction, a, c)

  // A walk toward the front follows the same chains from their other end.
  if direction is :backward {
    chains.leads_through(queues, a, b, c)
  } else {
    chains.leads_through(queues, c, b, a)
  }
}
