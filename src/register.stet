// The association as its files give it. No credit or place depends on the order of rows or files.
import time { Date }
import ./faithful
import ./old_lists
import ./people { Person, credit_is_limited, people_of }
import ./promises { Promise }
import ./queues { Queues, Spot }
import ./records { Entry, Files, Rows }
import ./refusals

// An Applicant is an index in `people`, and `buildings` names the lists in `queues`.
pub data Register {
  changeover: Date,
  people: List<Person>,
  buildings: List<Text>,
  queues: Queues,
  promises: List<Promise>,  // One for each row, so a place may be repeated.
  dropped: List<Entry>,     // The repeated rows that have no place, as they were read.
}

pub fn Register.promised(self) -> List<Spot> { @promises.map(promise => promise.spot) }

pub data BadInput { problems: List<Text> }

pub fn read(files: Files, changeover: Date, drop_repeats: Bool = false) -> Register {
  claim if records.read_all(files) returns given {
    succeeds
      == (given.problems.is_empty()
        and faithful.can_be_queued(given.entries, given.pauses, changeover, drop_repeats)
        and faithful.have_possible_years(given.entries, given.pauses, changeover)
        and faithful.are_on_the_lists(given.promises, given.entries)
        and if given.buildings is some(listed) { faithful.are_listed(given.entries, listed) })
  }

  claim if succeeds and records.read_all(files) returns given {
    faithful.is_the_register(result, given.entries, given.pauses, changeover, drop_repeats)
      and faithful.has_the_promises(result, given.promises)
  }

  // However many rows somebody had for a building, they have one place there, by their foremost
  // row.
  claim if succeeds and records.read_all(files) returns given {
    faithful.has_one_place_each(result, given.entries)
  }

  // Whatever the files hold, nobody is credited with more than a lifetime.
  claim if succeeds {
    every one in result.people { one.credited_days <= 101 * 366 }
  }

  // Once the office has said which buildings it has, there's no queue for any other.
  claim if succeeds and records.read_all(files) returns given {
    files.buildings.is_empty() or every name in result.buildings {
      any listed in (given.buildings else []) { faithful.is_same_name(listed, name) }
    }
  }

  found = records.read_all(files)

  // The checks across rows would be misled by the rows that are missing.
  if not found.problems.is_empty() { fail BadInput { problems: found.problems } }
  register = join(found, changeover, drop_repeats)
  prove every one in register.people { one.credited_days <= 101 * 366 } by {
    credit_is_limited(one, found.entries, found.pauses, changeover)
  }

  register
}

fn join(rows: Rows, changeover: Date, drop_repeats: Bool) -> Register {
  claim succeeds
    == (faithful.can_be_queued(rows.entries, rows.pauses, changeover, drop_repeats)
      and faithful.have_possible_years(rows.entries, rows.pauses, changeover)
      and faithful.are_on_the_lists(rows.promises, rows.entries)
      and if rows.buildings is some(listed) { faithful.are_listed(rows.entries, listed) })
  claim if succeeds {
    faithful.is_the_register(result, rows.entries, rows.pauses, changeover, drop_repeats)
      and faithful.has_the_promises(result, rows.promises)
      and faithful.has_one_place_each(result, rows.entries)
  }

  lists = old_lists.arrange(rows.entries, drop_repeats)
  promised = promises.locate(rows.promises, lists.by_building)
  problems = refusals.find(rows, lists, promised.unplaced, changeover)
  proof old_lists.can_be_queued_if_sound(lists, rows.entries, changeover, drop_repeats)
  if not problems.is_empty() { fail BadInput { problems } }

  people = people_of(rows.entries, rows.pauses, changeover)
  buildings = lists.buildings()
  queues = old_lists.queues_of(lists.by_building, people)
  proof old_lists.queues_are_faithful(
    lists, buildings, queues, people, rows.entries, changeover, drop_repeats,
  )

  Register {
    changeover,
    people,
    buildings,
    queues,
    promises: promised.found,
    dropped: lists.dropped,
  }
}
