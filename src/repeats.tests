import ./records { Files, Source }

fn entries_of(lines: [Text]) -> List<Entry> {
  rows = lines.map(line => "{line},2020-01-01\n").join("")
  list = Source { name: "lists", text: "building,position,member,name,joined\n{rows}" }
  records.read_all(Files { lists: [list] }).entries
}

fn lines_of(entries: [Entry]) -> List<Int> { entries.map(entry => entry.origin.line) }

test "the lowest position stays, and of equal ones the first that was read" {
  found = find(entries_of(["A,10,1,Ann", "A,9,1,Ann", "B,1,1,Ann", "A,9,2,Bo", "a,9,001,Ann"]))
  expect lines_of(found.kept) == [3, 4, 5]
  expect lines_of(found.dropped) == [2, 6]
  expect found.problems.is_empty()
}

test "of a file that's read twice, one copy stays" {
  once = entries_of(["A,1,1,Ann", "A,2,2,Bo"])
  expect find(once + once) == Repeats { kept: once, dropped: once, problems: [] }
}

test "no rows have no repeats" {
  expect find([]) == Repeats { kept: [], dropped: [], problems: [] }
}

test "each row whose name isn't the foremost row's is a problem" {
  found = find(entries_of(["A,3,1,Cai", "A,1,1,Åse", "A,2,1,ÅSE", "A,4,1,Cai", "B,1,1,Dea"]))
  expect found.problems == [
    "lists:2: member 1, Cai, is already on the list for A as Åse, at lists:3, so they may be two people",
    "lists:5: member 1, Cai, is already on the list for A as Åse, at lists:3, so they may be two people",
  ]
}
