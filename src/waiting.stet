// Credited waiting time.
import time { DayNumber }

// Both of its ends are paused days. A pause with no last day is still going on.
pub data Pause { first: DayNumber, last: DayNumber? }

pub fn is_paused(pauses: [Pause], day: Int) -> Bool {
  pauses.any(pause => pause.first <= day and day <= (pause.last else day))
}

// Counts the days from `joined` up to, but not including, `changeover` on which the member wasn't
// paused. The pauses may overlap, come in any order and reach outside those days.
pub fn credited_days(joined: DayNumber, changeover: DayNumber, pauses: [Pause]) -> Int {
  require joined <= changeover
  claim result == range_list(joined, changeover).count(day => not is_paused(pauses, day))

  // A pause never adds waiting time, and never takes away more than there was.
  claim 0 <= result <= changeover - joined

  if pauses.is_empty() { return changeover - joined }

  var credited = 0
  for day in joined..changeover {
    if not is_paused(pauses, day) { credited += 1 }
  }

  credited
}

test "paused days aren't credited" {
  expect credited_days(100, 200, []) == 100
  expect credited_days(100, 100, []) == 0
  expect credited_days(100, 200, [Pause { first: 110, last: 119 }]) == 90
  expect credited_days(100, 200, [Pause { first: 110, last: 110 }]) == 99
  expect credited_days(100, 200, [Pause { first: 150, last: none }]) == 50
}

test "a day in two pauses is only taken off once" {
  pauses = [Pause { first: 115, last: 129 }, Pause { first: 110, last: 119 }]
  expect credited_days(100, 200, pauses) == 80
}

test "only the part of a pause that falls in the wait counts" {
  expect credited_days(100, 200, [Pause { first: 0, last: 99 }]) == 100
  expect credited_days(100, 200, [Pause { first: 0, last: 109 }]) == 90
  expect credited_days(100, 200, [Pause { first: 200, last: none }]) == 100
  expect credited_days(100, 200, [Pause { first: 0, last: 2_000_000 }]) == 0
}
