// Lemmas about chains of applicants, each of whom is ahead of the next.
import ./queues { Applicant, Chain, Queues }

pub proof fn leads_to_self(queues: Queues, a: Int) {
  claim queues.leads_to(a, a)
  prove queues.is_chain(Chain { people: [a] }, a, a)
}

pub proof fn ahead_leads(queues: Queues, a: Int, b: Int) {
  require queues.is_ahead(a, b)
  claim queues.leads_to(a, b)
  prove queues.is_chain(Chain { people: [a, b] }, a, b)
}

pub proof fn leads_through(queues: Queues, a: Int, b: Int, c: Int) {
  require queues.leads_to(a, b), queues.leads_to(b, c)
  claim queues.leads_to(a, c)
  prove every front: Chain {
    every back: Chain {
      if queues.is_chain(front, a, b) and queues.is_chain(back, b, c) { queues.leads_to(a, c) }
    }
  } by {
    prove queues.is_chain(Chain { people: front.people + back.people[1..] }, a, c)
  }
}

// A common order only rises along a chain.
pub proof fn common_order_follows(queues: Queues, ranks: [Int], a: Int, b: Int) {
  require queues.is_kept_by(ranks), queues.leads_to(a, b)
  require 0 <= a < ranks.size, 0 <= b < ranks.size
  claim ranks[a] <= ranks[b]
}

// A level that never rises toward the back of a queue doesn't rise along a chain either.
pub proof fn level_follows(queues: Queues, levels: [u32], a: Int, b: Int) {
  require levels.size == queues.applicant_count, 0 <= a < levels.size, 0 <= b < levels.size
  require every list in queues.lists { never_rises(list, levels) }
  require queues.leads_to(a, b)
  claim levels[a] >= levels[b]

  prove every chain: Chain {
    if queues.is_chain(chain, a, b) { levels[a] >= levels[b] }
  } by {
    level_along(queues, levels, chain, a, b, chain.people.size - 1)
  }
}

proof fn level_along(queues: Queues, levels: [u32], chain: Chain, a: Int, b: Int, at: Int) {
  require levels.size == queues.applicant_count, 0 <= a < levels.size
  require every list in queues.lists { never_rises(list, levels) }
  require queues.is_chain(chain, a, b), 0 <= at < chain.people.size
  claim 0 <= chain.people[at] < levels.size and levels[a] >= levels[chain.people[at]]
  decreases at

  if at > 0 { level_along(queues, levels, chain, a, b, at - 1) }
}

pub spec fn never_rises(list: [Applicant], levels: [u32]) -> Bool {
  (every one in list { one < levels.size }) and every j in 0..list.size {
    every i in 0..j { levels[list[i]] >= levels[list[j]] }
  }
}
