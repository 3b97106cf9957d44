// Finds the rows that repeat a member on one building's list.
import unicode
import ./records { Entry }

// The rows are in the order in which they were read.
pub data Repeats {
  kept: List<Entry> = [],
  dropped: List<Entry> = [],
  problems: List<Text> = [],  // A line for each dropped row that may be another person's.
}

// Keeps each member's foremost row for each building.
pub fn find(entries: [Entry]) -> Repeats {
  foremost = foremost_rows(entries)
  var kept = List<Entry>(), dropped = List<Entry>(), problems = List<Text>()
  for at, entry in entries {
    if foremost[at] == at {
      kept.push(entry)
      continue
    }

    dropped.push(entry)
    first = entries[foremost[at]]
    if unicode.name_key(entry.name) != unicode.name_key(first.name) {
      problems.push(
        "{entry.origin}: member {entry.member}, {entry.name}, is already on the list for {entry.building} as {first.name}, at {first.origin}, so they may be two people"
      )
    }
  }

  Repeats { kept, dropped, problems }
}

// For each row, the index of its member's foremost row for that building. Rows are told apart by
// index, since a file that's given twice has rows that are equal even in their origin.
fn foremost_rows(entries: [Entry]) -> List<Int> {
  keys = entries.map(entry => (entry.member, unicode.name_key(entry.building)))
  var foremost = Map<(Int, Text), Int>()
  for at, key in keys {
    so_far = foremost.get(key) else at
    foremost[key] = if entries[at].position < entries[so_far].position { at } else { so_far }
  }

  keys.map(key => foremost.get(key) else panic("every row was looked at"))
}
