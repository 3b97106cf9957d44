// Chooses the order within one circle. An order is better if it has fewer reversals. Between
// equals, it's better if it has fewer cases of a junior before a senior in the same queue. Only
// orders that obey the bindings are considered.
import ./bindings { Bindings }
import ./costs { pair_cost }
import ./improve { improve }
import ./merge { merge }
import ./queues { Applicant, Queues }

// The exact search takes twice as long for each further applicant.
const largest_exact_circle = 12

// `circle` has just the circle's members, and the parts of the queues that they stand in.
pub fn settle(circle: Queues, bindings: Bindings = Bindings()) -> List<Applicant> {
  if circle.applicant_count <= largest_exact_circle { return best_order(circle, bindings) }
  improve(circle, bindings.impose_on(merge(circle)), bindings)
}

// The best order of all. Of several, it's the one that has seniors earliest.
fn best_order(circle: Queues, bindings: Bindings) -> List<Applicant> {
  require circle.applicant_count <= largest_exact_circle

  count = circle.applicant_count
  costs = pair_costs(circle)

  // Bit n of a group is set if it has applicant n. For each group, this finds the least cost of
  // ordering it, and who then goes first.
  var least = List.filled(1 << count, 0), firsts = List.filled(1 << count, Applicant(0))
  for group in 1..least.size {
    least[group] = Int.max_value()
    for first in 0..count {
      if not has_member(group, first) { continue }
      if bindings.before(first).any(other => has_member(group, other)) { continue }
      var cost = least[group - (1 << first)]
      for other in 0..count {
        if has_member(group, other) { cost += costs[first][other] }
      }

      if cost < least[group] {
        least[group] = cost
        firsts[group] = first
      }
    }
  }

  var order = List<Applicant>(), left = least.size - 1
  while left > 0 {
    order.push(firsts[left])
    left -= 1 << firsts[left]
  }

  order
}

fn has_member(group: Int, applicant: Applicant) -> Bool { (group >> applicant) & 1 == 1 }

// For each two applicants, what it costs over all queues to rank the first before the second.
fn pair_costs(circle: Queues) -> List<List<Int>> {
  count = circle.applicant_count
  reversal_cost = circle.lists.sum(list => list.size * list.size)
  var costs = List.filled(count, List.filled(count, 0))
  for list in circle.lists {
    for i, first in list {
      for j, second in list {
        costs[first][second] += pair_cost(first, second, j < i, reversal_cost)
      }
    }
  }

  costs
}
