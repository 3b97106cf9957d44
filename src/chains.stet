// Lemmas about chains of applicants, each of whom is ahead of the next.
import ./queues { Chain, Queues }

pub proof fn leads_to_self(queues: Queues, a: Int) {
  claim queues.leads_to(a, a)
  prove queues.is_chain(Chain { people: [a] }, a, a)
}

pub proof fn ahead_leads(queues: Queues, a: Int, b: Int) {
  require queues.is_ahead(a, b)
  claim queues.leads_to(a, b)
  prove queues.is_chain(Chain { people: [a, b] }, a, b)
}

pub proof fn leads_through(queues: Queues, a: Int, b: Int, c: Int) {
  require queues.leads_to(a, b), queues.leads_to(b, c)
  claim queues.leads_to(a, c)
  prove every front: Chain {
    every back: Chain {
      if queues.is_chain(front, a, b) and queues.is_chain(back, b, c) { queues.leads_to(a, c) }
    }
  } by {
    prove queues.is_chain(Chain { people: front.people + back.people[1..] }, a, c)
  }
}

// A common order only rises along a chain.
pub proof fn common_order_follows(queues: Queues, ranks: [Int], a: Int, b: Int) {
  require queues.is_kept_by(ranks), queues.leads_to(a, b)
  require 0 <= a < ranks.size, 0 <= b < ranks.size
  claim ranks[a] <= ranks[b]
}
