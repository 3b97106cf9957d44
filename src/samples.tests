// Generated queues, and slow, plain answers about them, for the other tests.
import random
import ./queues { Applicant, Queues }

// Random queues, each with some of the applicants in any order.
pub fn random_queues(seed: u64, applicant_count: Size, list_count: Size, longest: Size) -> Queues {
  var rng = random.new(seed), lists = List<List<Applicant>>()
  for _ in 0..list_count {
    var list = everyone(applicant_count)
    rng.shuffle(edit list)
    list.truncate(rng.below(longest + 1))
    lists.push(list)
  }

  Queues(applicant_count, lists)
}

// Random queues that all follow one hidden order, which has nothing to do with seniority.
pub fn agreeing_queues(seed: u64, applicant_count: Size, list_count: Size) -> Queues {
  var rng = random.new(seed), hidden = everyone(applicant_count), lists = List<List<Applicant>>()
  rng.shuffle(edit hidden)
  for _ in 0..list_count { lists.push(hidden.filter(_ => rng.below(3) == 0)) }
  Queues(applicant_count, lists)
}

// Random queues that follow one hidden order, except within groups of up to `largest` neighbors in
// it. So they usually have several contradictions, with some applicants outside them all.
pub fn clustered_queues(
  seed: u64,
  applicant_count: Size,
  list_count: Size,
  largest: Size,
) -> Queues {
  var rng = random.new(seed), hidden = everyone(applicant_count), groups = List<List<Applicant>>()
  rng.shuffle(edit hidden)
  while not hidden.is_empty() {
    groups.push(hidden.split_off(max(hidden.size - 1 - rng.below(largest), 0)))
  }

  var lists = List.filled(list_count, List<Applicant>())
  for edit list in lists {
    for edit group in groups {
      rng.shuffle(edit group)
      list += group.filter(_ => rng.below(2) == 0)
    }
  }

  Queues(applicant_count, lists)
}

pub fn everyone(count: Size) -> List<Applicant> { List.filled_by(count, applicant => applicant) }

// Every order of the applicants, sorted so that those which begin with seniors come first.
pub fn all_orders(applicants: [Applicant]) -> List<List<Applicant>> {
  if applicants.is_empty() { return [[]] }
  var orders = List<List<Applicant>>()
  for first in applicants {
    for rest in all_orders(applicants.filter(other => other != first)) {
      var order: List<Applicant> = [first]
      orders.push(order + rest)
    }
  }

  orders
}

// Each pair that `order` reverses, as (overtaken, overtaker), once for each queue that has both.
pub fn reversals(queues: Queues, order: [Applicant]) -> List<(Applicant, Applicant)> {
  var ranks = List.filled(order.size, 0), found = List<(Applicant, Applicant)>()
  for rank, applicant in order { ranks[applicant] = rank }
  for list in queues.lists {
    for at, ahead in list {
      for behind in list[at + 1..] {
        if ranks[behind] < ranks[ahead] { found.push((ahead, behind)) }
      }
    }
  }

  found
}

// For each two applicants, whether a chain of people who are ahead of each other joins them.
pub fn chain_table(queues: Queues) -> List<List<Bool>> {
  count = queues.applicant_count
  var leads = List.filled_by(count, a => List.filled_by(count, b => a == b))
  for list in queues.lists {
    for at, ahead in list {
      for behind in list[at..] { leads[ahead][behind] = true }
    }
  }

  for middle in 0..count {
    for a in 0..count {
      for b in 0..count {
        if leads[a][middle] and leads[middle][b] { leads[a][b] = true }
      }
    }
  }

  leads
}

// Each contradiction's members, most senior first, in the order of their most senior members.
pub fn contradictions_in(queues: Queues) -> List<List<Applicant>> {
  leads = chain_table(queues)
  var found = List<List<Applicant>>()
  for a in 0..queues.applicant_count {
    members = everyone(queues.applicant_count).filter(b => leads[a][b] and leads[b][a])
    if members.size > 1 and members[0] == a { found.push(members) }
  }

  found
}

// The number of reversals, and then of juniors who are before a senior in the same queue.
pub fn score(queues: Queues, order: [Applicant]) -> (Int, Int) {
  by_seniority = Queues(queues.applicant_count, queues.lists.map(list => list.sorted()))
  (reversals(queues, order).size, reversals(by_seniority, order).size)
}
