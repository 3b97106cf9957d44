// Finds what's wrong with rows that could all be read.
import time { Date }
import ./faithful
import ./names
import ./old_lists { OldLists }
import ./records { Entry, PauseEntry, PromiseEntry, Rows }

// A line for each mistake. `lists` is made from the rows, and `unplaced` is those of their promises
// that have no place on it.
pub fn find(rows: Rows, lists: OldLists, unplaced: [PromiseEntry], changeover: Date) -> List<Text> {
  proved require every list in lists.by_building { old_lists.is_by_position(list) }
  claim result.is_empty()
    == (lists.are_sound(changeover)
      and faithful.are_for_members(rows.pauses, rows.entries)
      and faithful.have_possible_years(rows.entries, rows.pauses, changeover)
      and (if rows.buildings is some(listed) { faithful.are_listed(rows.entries, listed) })
      and unplaced.is_empty())

  var problems = list_problems(lists, changeover)
  problems += pause_problems(rows.pauses, rows.entries)
  problems += year_problems(rows.entries, rows.pauses, changeover)
  if rows.buildings is some(listed) { problems += building_problems(rows.entries, listed) }
  problems + promise_problems(unplaced)
}

// A mistake in a list's row. The dropped rows count as one more list, after those of the buildings.
data RowProblem { list: Int, at: Int, text: Text }

// These are listed row by row, except that the dropped rows' names come before any of their dates.
fn list_problems(lists: OldLists, changeover: Date) -> List<Text> {
  proved require every list in lists.by_building { old_lists.is_by_position(list) }
  claim result.is_empty() == lists.are_sound(changeover)

  var found = List<RowProblem>(), all_rows = List<[Entry]>()
  for index, list in lists.by_building {
    invariant found.is_empty()
      == every i in 0..index { old_lists.has_no_clash(lists.by_building[i]) }
    invariant all_rows.size == index and every i in 0..index { all_rows[i] == lists.by_building[i] }

    found += clashes(list, index)
    all_rows.push(list)
  }

  found += lists.name_problems.map(text => RowProblem { list: all_rows.size, at: 0, text })
  all_rows.push(lists.dropped)
  found += late_signups(all_rows, changeover)
  found.sort_by(problem => (problem.list, problem.at))
  found.map(problem => problem.text)
}

// The rows of one building whose member or position is also an earlier row's.
fn clashes(list: [Entry], index: Int) -> List<RowProblem> {
  proved require old_lists.is_by_position(list)
  claim result.is_empty() == old_lists.has_no_clash(list)

  var found = List<RowProblem>(), seen_at = Map<Int, Int>()
  for at, entry in list {
    invariant every member, i in seen_at { 0 <= i < at and list[i].member == member }
    invariant every i in 0..at { seen_at.has(list[i].member) }

    first = seen_at.get_or_insert(entry.member, at)
    clash = if first != at {
      "member {entry.member} is already on the list for {entry.building}, at {list[first].origin}"
    } else if at > 0 and list[at - 1].position == entry.position {
      "position {entry.position} in {entry.building} is already taken, at {list[at - 1].origin}"
    } else {
      continue
    }

    found.push(RowProblem { list: index, at, text: "{entry.origin}: {clash}" })
  }

  found
}

fn late_signups(lists: [[Entry]], changeover: Date) -> List<RowProblem> {
  claim result.is_empty() == every list in lists {
    every entry in list { entry.joined <= changeover }
  }

  var found = List<RowProblem>()
  for list, entries in lists {
    for at, entry in entries {
      if entry.joined <= changeover { continue }
      text = "{entry.origin}: joined is after the changeover on {changeover}"
      found.push(RowProblem { list, at, text })
    }
  }

  found
}

fn pause_problems(pauses: [PauseEntry], entries: [Entry]) -> List<Text> {
  claim result.is_empty() == faithful.are_for_members(pauses, entries)

  members = Set.of(entries.map(entry => entry.member))
  pauses
    .filter(pause => not members.has(pause.member))
    .map(pause => "{pause.origin}: member {pause.member} isn't on any list")
}

// An earlier date is a slip, such as 0219 for 2019, or an export's 1899-12-30 for no date.
const max_years_back = 100

fn year_problems(entries: [Entry], pauses: [PauseEntry], changeover: Date) -> List<Text> {
  claim result.is_empty() == faithful.have_possible_years(entries, pauses, changeover)

  earliest = changeover.year - max_years_back
  rule = "the earliest year allowed is {earliest}"
  in_lists = entries
    .filter(entry => entry.joined.year < earliest)
    .map(entry => "{entry.origin}: joined is {entry.joined}, but {rule}")
  in_pauses = pauses
    .filter(pause => pause.first.year < earliest)
    .map(pause => "{pause.origin}: from is {pause.first}, but {rule}")
  in_lists + in_pauses
}

fn building_problems(entries: [Entry], listed: [Text]) -> List<Text> {
  claim result.is_empty() == faithful.are_listed(entries, listed)

  keys = Set.of(listed.map(name => names.key(name)))
  entries
    .filter(entry => not keys.has(names.key(entry.building)))
    .map(entry => "{entry.origin}: building \"{entry.building}\" isn't in any buildings file")
}

fn promise_problems(unplaced: [PromiseEntry]) -> List<Text> {
  unplaced.map(row => "{row.origin}: member {row.member} isn't on the list for {row.building}")
}
