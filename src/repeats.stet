// Finds the rows that repeat a member on one building's list.
import ./faithful
import ./names
import ./records { Choice, Entry }

// The rows are in the order in which they were read.
pub data Repeats {
  kept: List<Entry>,
  dropped: List<Entry>,
  problems: List<Text>,  // A line for each dropped row that may be another person's.
}

// Keeps each member's foremost row for each building.
pub fn find(entries: [Entry]) -> Repeats {
  claim result.kept == faithful.kept_rows(entries)
  claim result.dropped == faithful.dropped_rows(entries)
  claim result.problems.is_empty() == faithful.have_one_name_per_list(entries)

  // No row is lost or made up, and nobody loses their only row for a building.
  claim result.kept.size + result.dropped.size == entries.size
  claim every entry in entries { result.kept.has(entry) or result.dropped.has(entry) }
  claim every entry in result.kept { entries.has(entry) }
  claim every entry in result.dropped { entries.has(entry) }
  claim every entry in entries {
    any own in result.kept {
      faithful.is_same_choice(own, entry) and own.position <= entry.position
    }
  }

  foremost = foremost_rows(entries)
  var kept = List<Entry>(), dropped = List<Entry>(), problems = List<Text>()
  for at, entry in entries {
    invariant kept
      == range_list(0, at).filter(i => faithful.is_foremost(entries, i)).map(i => entries[i])
    invariant dropped
      == range_list(0, at).filter(i => not faithful.is_foremost(entries, i)).map(i => entries[i])
    invariant problems.is_empty() == every i in 0..at {
      faithful.is_same_name(entries[i].name, entries[foremost[i]].name)
    }

    invariant every i in 0..at {
      if foremost[i] == i { kept.has(entries[i]) }
    }

    prove (foremost[at] == at) == faithful.is_foremost(entries, at)
    if foremost[at] == at {
      kept.push(entry)
      continue
    }

    dropped.push(entry)
    first = entries[foremost[at]]
    if names.key(entry.name) != names.key(first.name) {
      problems.push(
        "{entry.origin}: member {entry.member}, {entry.name}, is already on the list for {entry.building} as {first.name}, at {first.origin}, so they may be two people"
      )
    }
  }

  prove every i, a in entries {
    every j, b in entries {
      if faithful.is_same_choice(a, b) { foremost[i] == foremost[j] }
    }
  }

  prove every i in 0..entries.size { kept.has(entries[foremost[i]]) }

  Repeats { kept, dropped, problems }
}

// For each row, the index of its member's foremost row for that building. Rows are told apart by
// index, since a file that's given twice has rows that are equal even in their origin.
fn foremost_rows(entries: [Entry]) -> List<Int> {
  claim result.size == entries.size and every at, index in result {
    faithful.is_foremost(entries, index) and faithful.is_same_choice(entries[index], entries[at])
  }

  choices = entries.map(entry => entry.choice())
  var foremost = Map<Choice, Int>()
  for at, choice in choices {
    invariant every own, index in foremost { 0 <= index < at and choices[index] == own }
    invariant every i in 0..at {
      foremost.get(choices[i]) is some(index)
        and (entries[index].position < entries[i].position
          or (entries[index].position == entries[i].position and index <= i))
    }

    so_far = foremost.get(choice) else at
    foremost[choice] = if entries[at].position < entries[so_far].position { at } else { so_far }
  }

  choices.map(choice => foremost.get(choice) else panic("every row was looked at"))
}
