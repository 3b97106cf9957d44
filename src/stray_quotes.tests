// These tests also use the helpers in records.tests.
import random

test "a stray quote in the header can't swallow rows either" {
  text =
    "building,position,member,name,joined,\"note\nA,1,1,Ann,2020-01-01,\"\nA,2,2,Bo,2020-01-01,"
  expect problems_in(text)
    == [`in:1: a quoted cell seems to hold other rows, so look for a stray "`]
}

test "two ditto marks don't make a promise disappear" {
  text = each(
    "member,building,note\n1,Engen,\"\n2,Havnen,\"\n",
    "note;member;building\n\";1;Engen\n\";2;Havnen\n",
    "building,note,member\nEngen,\",1\nÅen,appeal,3\nHavnen,\",2\n",
  )
  expect promises_in(text).1 == ["in:2: {stray_quote}"]
  expect promises_in("member,building,\"\n1,Engen,\"\n").1 == ["in:1: {stray_quote}"]
}

test "a short row, or the header, can't swallow a complete row with fewer separators" {
  expect problems_in("""
    building,position,member,name,joined,street,town,phone
    Engen,2,2,Bo,2020-01-01,Bygade 2,"
    Engen,3,3,Cai,2021-01-01,Cvej 3,",33333333
    """)
    == ["in:2: {stray_quote}"]
  expect promises_in("member,reason,building,\"\n1,\",Engen,x\n").1 == ["in:1: {stray_quote}"]
}

test "a file of blank lines lacks a header, even if they're in quotes" {
  expect promises_in(each("\"\n\"", "\"\n\n\"\n\n\n")).1
    == ["in:1: {stray_quote}", "in: the header lacks member, building"]
}

test "a promise may have a note of several lines, within the limit" {
  expect promises_in("member,building,note\n1,Engen,\"Appeal\n2026-05-04, item 7\"\n")
    == ([(2, 1, "Engen")], [])
  expect promises_in("member,building,note\n1,Engen,\"Appeal,\n2026-05-04, item 7\"\n")
    == ([], ["in:2: {stray_quote}"])
}

test "a note of several lines isn't taken for a row, wherever its column is" {
  text = each(
    "note,member,building\n\"Appeal\nitem 7\",1,Engen\n",
    "member,note,building\n1,\"Appeal, May\nitem 7\",Engen\n",
    "building,note,member\nEngen,\"Appeal\nMay, item 7\",1\n",
    "member,building,\"Board\nmeeting\",item,note\n1,Engen,,,\n",
  )
  (promises, problems) = promises_in(text)
  expect promises.map(one => (one.1, one.2)) == [(1, "Engen")] and problems == []
  expect with_buildings("building,address,flats\nEngen,\"Algade\nValby, DK\",4\n", ",").problems
    == []
}

// The columns that this kind of file needs, and then rows for members or buildings 1 to `count`.
fn FileKind.sample(self, count: Int) -> List<List<Text>> {
  rows = List.filled_by(count, at => @sample_row("{at + 1}"))
  [copy @columns] + rows
}

fn FileKind.sample_row(self, number: Text) -> List<Text> {
  match self {
    :list => ["A", number, number, "Ann", "1.2.2020"]
    :pauses => [number, " 2021-01-01", ""]
    :buildings => [number]
    :promises => [number, "A"]
  }
}

// Joins the cells as they are, and returns the members or buildings that are read, and the
// mistakes.
fn FileKind.read(self, lines: [List<Text>], separator: Str) -> (List<Text>, List<Text>) {
  file = [Source { name: "in", text: lines.map(cells => cells.join(separator) + "\n").join("") }]
  list = [Source { name: "list", text: header.replace(",", separator) }]
  found = read_all(match self {
    :list => Files { lists: file }
    :pauses => Files { lists: list, pauses: file }
    :buildings => Files { lists: list, buildings: file }
    :promises => Files { lists: list, promises: file }
  })

  members = found.entries.map(one => one.member)
    + found.pauses.map(one => one.member)
    + found.promises.map(one => one.member)
  (members.map(member => "{member}") + (found.buildings else []), found.problems)
}

// Adds up to `max_columns` columns, and at least one, anywhere among the others. Their cells are
// drawn from `notes`.
fn add_notes(edit lines: [List<Text>], notes: [Text], max_columns: Size, edit rng: random.Rng) {
  for _ in 0..=rng.below(max_columns) {
    at = rng.below(lines[0].size + 1)
    lines[0].insert(at, "note")
    for edit cells in lines[1..] { cells.insert(at, notes[rng.below(notes.size)]) }
  }
}

// Notes that often have a stray quote.
const marks: List<Text> = ["\"", "\"", "\"", "\"Bo", "Bo\"", "x", "x", "x", ""]

test "whatever the notes hold, no row is lost without a message" (seed: u64) {
  var rng = random.new(seed)
  (kind, separator) = (each(FileKind.list, FileKind.pauses), each(",", ";"))
  sound: List<Text> = ["", "by phone", "\"Engen 1, 2. tv.; Valby\nmoved\n2020-01-01\""]
  stray: List<Text> = ["\"", "\"Bo", "Bo\""]
  var lines = kind.sample(4)
  add_notes(edit lines, sound + stray, 1, edit rng)

  (numbers, problems) = kind.read(lines, separator)
  expect numbers.size == 4 or not problems.is_empty()
  if not lines.any(cells => cells.any(text => stray.has(text))) { expect problems == [] }
}

test "in every kind of file, wherever quotes stray, each row is read or the file is refused" (
  seed: u64,
) {
  var rng = random.new(seed)
  (kind, separator) = (each(FileKind.all), each(",", ";"))
  for _ in 0..50 {
    var lines = kind.sample(2 + rng.below(3))
    if rng.below(2) == 0 { lines[2][rng.below(lines[2].size)] = "31/03/2020" }
    add_notes(edit lines, marks, 4, edit rng)

    (numbers, problems) = kind.read(lines, separator)
    expect numbers.size == lines.size - 1 or not problems.is_empty()
  }
}

test "a complete row isn't lost to a quote in the header or in a short row either" (seed: u64) {
  var rng = random.new(seed)
  (kind, separator) = (each(FileKind.list, FileKind.pauses, FileKind.promises), each(",", ";"))
  for _ in 0..200 {
    var lines = kind.sample(1 + rng.below(3))
    add_notes(edit lines, marks, 4, edit rng)
    at = rng.below(lines.size - 1)
    if at > 0 {
      needed = 1 + (lines[0].find_last_where(name => name != "note") else panic("no columns"))
      lines[at].truncate(needed + rng.below(lines[at].size - needed + 1))
    } else {
      lines[0] =
        lines[0].map(name => if name == "note" and rng.below(2) == 0 { "\"" } else { name })
    }

    // The short row isn't complete, so it doesn't have to be read.
    (numbers, problems) = kind.read(lines, separator)
    for number in 1..lines.size {
      expect number == at or numbers.has("{number}") or not problems.is_empty()
    }
  }
}

test "a row or header of several lines may hold fewer separators than stand between the columns" (
  seed: u64,
) {
  var rng = random.new(seed)
  (kind, separator) = (each(FileKind.all), each(",", ";"))
  var lines = kind.sample(2), notes = List<Text>.filled(1 + rng.below(3), "x")
  between = lines[0].size + notes.size - 1

  // The other separator doesn't count, and it doesn't matter which cells hold the rest.
  (at, held) = (rng.below(lines.size), rng.below(between + 2))
  line_break = ["", "\n", "\r\n", "\r"][rng.below(4)]
  for _ in 0..held {
    notes[rng.below(notes.size)] += separator + ["", "7", "1.2.2020"][rng.below(3)]
  }

  notes[rng.below(notes.size)] += line_break + (if separator == "," { ";" } else { "," }).repeat(9)
  for line, edit cells in lines {
    cells += notes.map(note => if line == at { "\"{note}\"" } else { "" })
  }

  (numbers, problems) = kind.read(lines, separator)
  if line_break != "" and held >= between {
    expect problems == ["in:{at + 1}: {stray_quote}"]
  } else {
    expect numbers == ["1", "2"] and problems == []
  }
}
