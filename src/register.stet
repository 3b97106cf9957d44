// Joins the entries by member number. No credit or place depends on the order of the rows or files.
import time { Date }
import ./faithful
import ./names
import ./old_lists { OldLists }
import ./people { Person, credit_is_limited, people_of }
import ./promises { Promise }
import ./queues { Queues, Spot }
import ./records { Entry, Files, PauseEntry, PromiseEntry, Rows }

// An Applicant is an index in `people`, and `buildings` names the lists in `queues`.
pub data Register {
  changeover: Date,
  people: List<Person>,
  buildings: List<Text>,
  queues: Queues,
  promises: List<Promise>,  // One for each row, so a place may be repeated.
  dropped: List<Entry>,     // The repeated rows that have no place, as they were read.
}

pub fn Register.promised(self) -> List<Spot> { @promises.map(promise => promise.spot) }

pub data BadInput { problems: List<Text> }

pub fn read(files: Files, changeover: Date, drop_repeats: Bool = false) -> Register {
  claim if records.read_all(files) returns given {
    succeeds
      == (given.problems.is_empty()
        and faithful.can_be_queued(given.entries, given.pauses, changeover, drop_repeats)
        and faithful.have_possible_years(given.entries, given.pauses, changeover)
        and faithful.are_on_the_lists(given.promises, given.entries)
        and if given.buildings is some(listed) { faithful.are_listed(given.entries, listed) })
  }

  claim if succeeds and records.read_all(files) returns given {
    faithful.is_the_register(result, given.entries, given.pauses, changeover, drop_repeats)
      and faithful.has_the_promises(result, given.promises)
  }

  // However many rows somebody had for a building, they have one place there, by their foremost
  // row.
  claim if succeeds and records.read_all(files) returns given {
    faithful.has_one_place_each(result, given.entries)
  }

  // Whatever the files hold, nobody is credited with more than a lifetime.
  claim if succeeds {
    every one in result.people { one.credited_days <= 101 * 366 }
  }

  // Once the office has said which buildings it has, there's no queue for any other.
  claim if succeeds and records.read_all(files) returns given {
    files.buildings.is_empty() or every name in result.buildings {
      any listed in (given.buildings else []) { faithful.is_same_name(listed, name) }
    }
  }

  found = records.read_all(files)

  // The checks across rows would be misled by the rows that are missing.
  if not found.problems.is_empty() { fail BadInput { problems: found.problems } }
  register = join(found, changeover, drop_repeats)
  prove every one in register.people { one.credited_days <= 101 * 366 } by {
    credit_is_limited(one, found.entries, found.pauses, changeover)
  }

  register
}

fn join(rows: Rows, changeover: Date, drop_repeats: Bool) -> Register {
  claim succeeds
    == (faithful.can_be_queued(rows.entries, rows.pauses, changeover, drop_repeats)
      and faithful.have_possible_years(rows.entries, rows.pauses, changeover)
      and faithful.are_on_the_lists(rows.promises, rows.entries)
      and if rows.buildings is some(listed) { faithful.are_listed(rows.entries, listed) })
  claim if succeeds {
    faithful.is_the_register(result, rows.entries, rows.pauses, changeover, drop_repeats)
      and faithful.has_the_promises(result, rows.promises)
      and faithful.has_one_place_each(result, rows.entries)
  }

  lists = old_lists.arrange(rows.entries, drop_repeats)
  promised = promises.locate(rows.promises, lists.by_building)
  var problems = lists.by_building.flat_map(list => list_problems(list, changeover))
  problems += repeat_problems(lists, changeover)
  proof old_lists.can_be_queued_if_sound(lists, rows.entries, changeover, drop_repeats)
  problems += pause_problems(rows.pauses, rows.entries)
  prove problems.is_empty()
    == faithful.can_be_queued(rows.entries, rows.pauses, changeover, drop_repeats)
  problems += year_problems(rows.entries, rows.pauses, changeover)
  if rows.buildings is some(listed) { problems += building_problems(rows.entries, listed) }
  problems += promise_problems(promised.unplaced)
  if not problems.is_empty() { fail BadInput { problems } }

  people = people_of(rows.entries, rows.pauses, changeover)
  buildings = lists.buildings()
  numbered = old_lists.queues_of(lists.by_building, people)
  spec queued = faithful.queued_rows(rows.entries, drop_repeats)
  prove faithful.are_the_buildings(buildings, queued)
  prove faithful.are_the_buildings(buildings, rows.entries)
  prove every building, list in numbered.lists {
    faithful.is_the_queue(list, buildings[building], people, queued)
  } by {
    old_lists.numbering_keeps_queue(list, lists.by_building[building], people, queued, changeover)
  }

  prove every building, list in numbered.lists {
    faithful.goes_by_foremost_rows(list, buildings[building], people, rows.entries)
  } by {
    old_lists.dropping_keeps_queue(list, buildings[building], people, queued, rows.entries)
  }

  Register {
    changeover,
    people,
    buildings,
    queues: numbered,
    promises: promised.found,
    dropped: lists.dropped,
  }
}

// `list` is one building's entries, sorted by position.
fn list_problems(list: [Entry], changeover: Date) -> List<Text> {
  proved require old_lists.is_by_position(list)
  claim result.is_empty() == old_lists.is_sound(list, changeover)

  var problems = List<Text>(), seen_at = Map<Int, Int>()
  for at, entry in list {
    invariant every member, i in seen_at { 0 <= i < at and list[i].member == member }
    invariant every i in 0..at { seen_at.has(list[i].member) }

    first = list[seen_at.get_or_insert(entry.member, at)]
    if seen_at.get(entry.member) != at {
      problems.push(
        "{entry.origin}: member {entry.member} is already on the list for {entry.building}, at {first.origin}"
      )
    } else if at > 0 and list[at - 1].position == entry.position {
      problems.push(
        "{entry.origin}: position {entry.position} in {entry.building} is already taken, at {list[at - 1].origin}"
      )
    }

    if late_problem(entry, changeover) is some(problem) { problems.push(problem) }
  }

  problems
}

fn late_problem(entry: Entry, changeover: Date) -> Text? {
  if entry.joined <= changeover { return none }
  "{entry.origin}: joined is after the changeover on {changeover}"
}

fn repeat_problems(lists: OldLists, changeover: Date) -> List<Text> {
  claim result.is_empty()
    == (lists.name_problems.is_empty()
      and every entry in lists.dropped { entry.joined <= changeover })

  lists.name_problems + lists.dropped.filter_map(entry => late_problem(entry, changeover))
}

fn pause_problems(pauses: [PauseEntry], entries: [Entry]) -> List<Text> {
  claim result.is_empty() == every pause in pauses {
    any entry in entries { entry.member == pause.member }
  }

  members = Set.of(entries.map(entry => entry.member))
  pauses
    .filter(pause => not members.has(pause.member))
    .map(pause => "{pause.origin}: member {pause.member} isn't on any list")
}

// An earlier date is a slip, such as 0219 for 2019, or an export's 1899-12-30 for no date.
const max_years_back = 100

fn year_problems(entries: [Entry], pauses: [PauseEntry], changeover: Date) -> List<Text> {
  claim result.is_empty() == faithful.have_possible_years(entries, pauses, changeover)

  earliest = changeover.year - max_years_back
  rule = "the earliest year allowed is {earliest}"
  in_lists = entries
    .filter(entry => entry.joined.year < earliest)
    .map(entry => "{entry.origin}: joined is {entry.joined}, but {rule}")
  in_pauses = pauses
    .filter(pause => pause.first.year < earliest)
    .map(pause => "{pause.origin}: from is {pause.first}, but {rule}")
  in_lists + in_pauses
}

fn building_problems(entries: [Entry], listed: [Text]) -> List<Text> {
  claim result.is_empty() == faithful.are_listed(entries, listed)

  keys = Set.of(listed.map(name => names.key(name)))
  entries
    .filter(entry => not keys.has(names.key(entry.building)))
    .map(entry => "{entry.origin}: building \"{entry.building}\" isn't in any buildings file")
}

fn promise_problems(unplaced: [PromiseEntry]) -> List<Text> {
  unplaced.map(row => "{row.origin}: member {row.member} isn't on the list for {row.building}")
}
