// What an order within a circle costs. The exact search and the moves both go by this.
import ./queues { Applicant }

// What it costs, in one queue, to rank `first` before `second`. A `reversal_cost` above any
// possible total of the other costs makes reversals count first.
pub fn pair_cost(
  first: Applicant,
  second: Applicant,
  is_reversal: Bool,
  reversal_cost: Size,
) -> Int {
  (if is_reversal { reversal_cost } else { 0 }) + (if first > second { 1 } else { 0 })
}

// How that cost changes when `first`, who was after `second`, comes to be before them.
pub fn swap_cost(
  first: Applicant,
  second: Applicant,
  is_reversal: Bool,
  reversal_cost: Size,
) -> Int {
  pair_cost(first, second, is_reversal, reversal_cost)
    - pair_cost(second, first, not is_reversal, reversal_cost)
}
