import random

const header = "building,position,member,name,joined\n"

fn problems_in(text: Str) -> List<Text> {
  var problems = List<Text>()
  _ = read_entries(Source { name: "in", text }, edit problems)
  problems
}

test "a Danish spreadsheet's export is read" {
  text = "\u{feff}Member; Name ;Phone;Building;Position;Joined\r\n"
    + "007; Ørsted, Åse ;1;Solgården;4;1.3.2019\r\n;;;;;\r\n"
  var problems = List<Text>()
  expect read_entries(Source { name: "in", text }, edit problems) == [
    Entry {
      origin: Origin { file: "in", line: 2 },
      building: "Solgården",
      position: 4,
      member: 7,
      name: "Ørsted, Åse",
      joined: Date { year: 2019, month: 3, day: 1 },
    },
  ]
  expect problems.is_empty()
}

test "a date has its year or its day first, and has to exist" {
  expect parse_date(each("2020-02-29", "29-02-2020", "29.2.2020")) == Date.of(2020, 2, 29)
  expect parse_date(each("2019-02-29", "02-29-2020", "01-02-20", "1/2/2020", "", "..")) is none
}

test "every bad row is reported, with its line" {
  rows = "A,-1,1,Ann,2020-01-01\n,1,1,Ann,2020-01-01\nA,1,1,\"A\nB\",2020-01-01\nA,1,1,Ann,soon\n"
  expect problems_in(header + rows) == [
    `in:2: position is "-1", but has to be a number of up to 18 digits`,
    "in:3: building is blank",
    "in:4: name has a line break or another control character",
    `in:6: joined is "soon", but has to be a date such as 2019-03-31 or 31-03-2019`,
  ]
}

test "a file that isn't a list is refused" {
  expect problems_in("building,member,name\n") == ["in: the header lacks position, joined"]
  expect problems_in("Member,{header}") == ["in: the header repeats member"]
  expect problems_in("").size == 1
  expect problems_in(header + "A,1\n")[0].starts_with("in:2: ")
  expect problems_in(header + "A,1,99999999999999999999,Ann,2020-01-01\n").size == 1
}

test "a pause may be open, but can't run backward" {
  text = "member,from,to\n1,2020-01-01,\n2,2020-01-02,2020-01-01\n3,2020-01-01,2020-01-01\n"
  var problems = List<Text>()
  pauses = read_pauses(Source { name: "in", text }, edit problems)
  expect pauses.map(pause => (pause.member, pause.last)) == [(1, none), (3, Date.of(2020, 1, 1))]
  expect problems == ["in:3: the pause ends before it begins"]
}

// The table as some program might export it, with its columns in any order, others beside them, and
// blank rows anywhere.
fn exported(cells: [List<Text>], edit rng: random.Rng) -> Text {
  separator = [",", ";"][rng.below(2)]
  exported_with(separator, cells, edit rng)
}

fn exported_with(separator: Str, cells: [List<Text>], edit rng: random.Rng) -> Text {
  others = ["", "Note", "note", "a, b, c, d, e, f, g, h, i, j", "a;b;c;d;e;f;g;h;i;j", "x\n\"y\""]
  var columns = List.filled_by(cells[0].size + rng.below(4), at => at)
  rng.shuffle(edit columns)
  fillers = columns.map(_ => others[rng.below(others.size)])
  ending = ["\n", "\r\n"][rng.below(2)]

  var text = if rng.below(2) == 0 { "\u{feff}" } else { "" }
  for row in cells {
    while rng.below(3) == 0 {
      text.add(["", " ", "\u{a0}"][rng.below(3)] + separator.repeat(rng.below(9)) + ending)
    }

    padding = ["", " ", "\u{a0}"][rng.below(3)]
    var line = columns.map(at => if at < row.size { row[at] + padding } else { copy fillers[at] })

    // A row that holds this many separators has to stay on one line.
    if line.join("").count(separator) >= line.size - 1 {
      line = line.map(one => one.replace("\n", " "))
    }

    text.add(line.map(one => quoted(one, separator)).join(separator) + ending)
  }

  text
}

fn quoted(text: Str, separator: Str) -> Text {
  needs_quotes = text.contains(separator) or text.has('"') or text.has('\n')
  if needs_quotes { "\"{text.replace("\"", "\"\"")}\"" } else { "{text}" }
}

test "a file's layout doesn't change what's read from it" (seed: u64) {
  var rng = random.new(seed)
  list = exported(
    [
      ["Building", "Position", "Member", "Name", "Joined"],
      ["Engen", "1", "7", "Holm, Ann", "2020-01-01"],
      ["Engen; syd", "2", "8", "Bo \"B\" Lund", "2021-01-01"],
    ],
    edit rng,
  )
  paused = exported([["member", "from", "to"], ["7", "2022-01-01", ""]], edit rng)

  found = read_all(Files {
    lists: [Source { name: "list", text: list }],
    pauses: [Source { name: "paused", text: paused }],
  })

  expect found.problems == []
  expect found.entries.map(
    one => "{one.building}|{one.position}|{one.member}|{one.name}|{one.joined}"
  ) == ["Engen|1|7|Holm, Ann|2020-01-01", "Engen; syd|2|8|Bo \"B\" Lund|2021-01-01"]
  expect found.pauses.map(one => (one.member, "{one.first}", one.last)) == [(7, "2022-01-01", none)]
}

test "a short row doesn't hide the mistakes after it" {
  expect problems_in(header + "A,1\nA,x,2,Bo,2020-01-01\n") == [
    "in:2: a row has a different number of cells than the header",
    `in:3: position is "x", but has to be a number of up to 18 digits`,
  ]
}

test "a cell can't add a line or a terminal's code to its message" {
  expect problems_in(header + "A,\"1\n\u{1b}[8m\",1,Ann,2020-01-01\n")
    == ["in:2: position has a line break or another control character"]
}

test "each row is read, or else has one printable line that says where it is" (seed: u64) {
  var rng = random.new(seed), text = copy header, good = List<Int>(), bad = List<Int>()
  for _ in 0..12 {
    var cells: List<Text> = ["A", "1", "1", "Ann", "2020-01-01"]
    (line, at, damage) = (text.count("\n") + 1, rng.below(cells.size), rng.below(8))
    match damage {
      0 => { _ = cells.remove(at) }
      1 => cells.insert(at, "extra")
      2 => cells[at] = ""
      3 => cells[at] = "\"1\n2\""
      4 => cells[at] = "1\u{1b}[8m"
      else => {}
    }

    if damage <= 4 { bad.push(line) } else { good.push(line) }
    text.add(cells.join(",") + "\n")
  }

  found = read_all(Files { lists: [Source { name: "in", text }] })
  expect found.entries.map(entry => entry.origin.line) == good
  expect found.problems.map(problem => "{problem.cut(' ').0}") == bad.map(line => "in:{line}:")
  expect not found.problems.join("").chars.any(char => char.is_unsafe_to_print())
}

test "a stray quote in the header can't swallow rows either" {
  text =
    "building,position,member,name,joined,\"note\nA,1,1,Ann,2020-01-01,\"\nA,2,2,Bo,2020-01-01,"
  expect problems_in(text)
    == [`in:1: a quoted cell seems to hold other rows, so look for a stray "`]
}

test "whatever the notes hold, no row is lost without a message" (seed: u64) {
  var rng = random.new(seed)
  (kind, separator) = (each(FileKind.list, FileKind.pauses), each(",", ";"))
  sound: List<Text> = ["", "by phone", "\"Engen 1, 2. tv.; Valby\nmoved\n2020-01-01\""]
  stray: List<Text> = ["\"", "\"Bo", "Bo\""]
  var lines = kind.sample(4)
  add_notes(edit lines, sound + stray, 1, edit rng)

  (numbers, problems) = kind.read(lines, separator)
  expect numbers.size == 4 or not problems.is_empty()
  if not lines.any(cells => cells.any(text => stray.has(text))) { expect problems == [] }
}

// Reads a buildings file beside a first list that has this separator, and a second that hasn't.
fn with_buildings(text: Str, separator: Str) -> Rows {
  lists = [separator, "\t"].map(one => Source { name: "list", text: header.replace(",", one) })
  read_all(Files { lists, buildings: [Source { name: "in", text }] })
}

test "a buildings file of one column has the first list's separator" {
  expect with_buildings("building\nAfd. 12, Engen\n;\n", ";").buildings == ["Afd. 12, Engen"]
  expect with_buildings("building\nEngen; syd\n,\n", ",").buildings == ["Engen; syd"]
  expect with_buildings("building\nAfd. 12, Engen\n", ",").problems
    == ["in:2: a row has a different number of cells than the header"]
}

test "a buildings file of several columns has its own separator" {
  text = each("flats;building\n4;Afd. 12, Engen\n", "building,flats\n\"Afd. 12, Engen\",4\n")
  found = with_buildings(text, each(",", ";"))
  expect found.buildings == ["Afd. 12, Engen"] and found.problems == []
}

test "a bad header or row in a buildings file is a mistake" {
  expect with_buildings(each("", "Engen\nHavnen\n", "name;flats\n"), ",").problems
    == ["in: the header lacks building"]
  expect with_buildings("building;Building\n", ",").problems == ["in: the header repeats building"]
  expect with_buildings("building,flats\n,4\nEngen\n\"A\nB\",4\nHavnen,4\n", ",").problems == [
    "in:2: building is blank",
    "in:3: a row has a different number of cells than the header",
    "in:4: building has a line break or another control character",
  ]
}

test "a buildings file's layout doesn't change what's read from it" (seed: u64) {
  var rng = random.new(seed)
  cells: List<List<Text>> = [["Building"], ["Afd. 12, Engen"], ["Engen; syd"], ["\"Havnen\""]]
  separator = each(",", ";")
  found = with_buildings(exported_with(separator, cells, edit rng), separator)
  expect found.problems == []
  expect found.buildings == ["Afd. 12, Engen", "Engen; syd", "\"Havnen\""]
}

// The promises in a file, as (line, member, building), and the mistakes in it.
fn promises_in(text: Str) -> (List<(Int, Int, Text)>, List<Text>) {
  var problems = List<Text>()
  promises = read_promises(Source { name: "in", text }, edit problems)
  (promises.map(one => (one.origin.line, one.member, one.building)), problems)
}

test "a promises file has its own separator, and may have other columns and blank rows" {
  expect promises_in("Building;note;member\nAfd. 12,  Engen;appeal;002\n\nÅen;;1\n")
    == ([(2, 2, "Afd. 12, Engen"), (4, 1, "Åen")], [])
}

test "every bad row of a promises file is reported" {
  expect promises_in("member\n1\n").1 == ["in: the header lacks building"]
  expect promises_in("member,building\nBo,Engen\n2,\n").1 == [
    `in:2: member is "Bo", but has to be a number of up to 18 digits`,
    "in:3: building is blank",
  ]
}

test "two ditto marks don't make a promise disappear" {
  text = each(
    "member,building,note\n1,Engen,\"\n2,Havnen,\"\n",
    "note;member;building\n\";1;Engen\n\";2;Havnen\n",
    "building,note,member\nEngen,\",1\nÅen,appeal,3\nHavnen,\",2\n",
  )
  expect promises_in(text).1 == ["in:2: {stray_quote}"]
  expect promises_in("member,building,\"\n1,Engen,\"\n").1 == ["in:1: {stray_quote}"]
}

test "a promise may have a note of several lines, within the limit" {
  expect promises_in("member,building,note\n1,Engen,\"Appeal\n2026-05-04, item 7\"\n")
    == ([(2, 1, "Engen")], [])
  expect promises_in("member,building,note\n1,Engen,\"Appeal,\n2026-05-04, item 7\"\n")
    == ([], ["in:2: {stray_quote}"])
}

// The columns that this kind of file needs, and then rows for members or buildings 1 to `count`.
fn FileKind.sample(self, count: Int) -> List<List<Text>> {
  rows = List.filled_by(count, at => @sample_row("{at + 1}"))
  [copy @columns] + rows
}

fn FileKind.sample_row(self, number: Text) -> List<Text> {
  match self {
    :list => ["A", number, number, "Ann", "1.2.2020"]
    :pauses => [number, " 2021-01-01", ""]
    :buildings => [number]
    :promises => [number, "A"]
  }
}

// Joins the cells as they are, and returns the members or buildings that are read, and the
// mistakes.
fn FileKind.read(self, lines: [List<Text>], separator: Str) -> (List<Text>, List<Text>) {
  file = [Source { name: "in", text: lines.map(cells => cells.join(separator) + "\n").join("") }]
  list = [Source { name: "list", text: header.replace(",", separator) }]
  found = read_all(match self {
    :list => Files { lists: file }
    :pauses => Files { lists: list, pauses: file }
    :buildings => Files { lists: list, buildings: file }
    :promises => Files { lists: list, promises: file }
  })

  members = found.entries.map(one => one.member)
    + found.pauses.map(one => one.member)
    + found.promises.map(one => one.member)
  (members.map(member => "{member}") + (found.buildings else []), found.problems)
}

// Adds up to `max_columns` columns, and at least one, anywhere among the others. Their cells are
// drawn from `notes`.
fn add_notes(edit lines: [List<Text>], notes: [Text], max_columns: Size, edit rng: random.Rng) {
  for _ in 0..=rng.below(max_columns) {
    at = rng.below(lines[0].size + 1)
    lines[0].insert(at, "note")
    for edit cells in lines[1..] { cells.insert(at, notes[rng.below(notes.size)]) }
  }
}

// Notes that often have a stray quote.
const marks: List<Text> = ["\"", "\"", "\"", "\"Bo", "Bo\"", "x", "x", "x", ""]

test "in every kind of file, wherever quotes stray, each row is read or the file is refused" (
  seed: u64,
) {
  var rng = random.new(seed)
  (kind, separator) = (each(FileKind.all), each(",", ";"))
  for _ in 0..50 {
    var lines = kind.sample(2 + rng.below(3))
    if rng.below(2) == 0 { lines[2][rng.below(lines[2].size)] = "31/03/2020" }
    add_notes(edit lines, marks, 4, edit rng)

    (numbers, problems) = kind.read(lines, separator)
    expect numbers.size == lines.size - 1 or not problems.is_empty()
  }
}

test "a row or header of several lines may hold fewer separators than stand between the columns" (
  seed: u64,
) {
  var rng = random.new(seed)
  (kind, separator) = (each(FileKind.all), each(",", ";"))
  var lines = kind.sample(2), notes = List<Text>.filled(1 + rng.below(3), "x")
  between = lines[0].size + notes.size - 1

  // The other separator doesn't count, and it doesn't matter which cells hold the rest.
  (at, held) = (rng.below(lines.size), rng.below(between + 2))
  line_break = ["", "\n", "\r\n", "\r"][rng.below(4)]
  for _ in 0..held {
    notes[rng.below(notes.size)] += separator + ["", "7", "1.2.2020"][rng.below(3)]
  }

  notes[rng.below(notes.size)] += line_break + (if separator == "," { ";" } else { "," }).repeat(9)
  for line, edit cells in lines {
    cells += notes.map(note => if line == at { "\"{note}\"" } else { "" })
  }

  (numbers, problems) = kind.read(lines, separator)
  if line_break != "" and held >= between {
    expect problems == ["in:{at + 1}: {stray_quote}"]
  } else {
    expect numbers == ["1", "2"] and problems == []
  }
}

test "a short row, or the header, can't swallow a complete row with fewer separators" {
  expect problems_in("""
    building,position,member,name,joined,street,town,phone
    Engen,2,2,Bo,2020-01-01,Bygade 2,"
    Engen,3,3,Cai,2021-01-01,Cvej 3,",33333333
    """)
    == ["in:2: {stray_quote}"]
  expect promises_in("member,reason,building,\"\n1,\",Engen,x\n").1 == ["in:1: {stray_quote}"]
}

test "a complete row isn't lost to a quote in the header or in a short row either" (seed: u64) {
  var rng = random.new(seed)
  (kind, separator) = (each(FileKind.list, FileKind.pauses, FileKind.promises), each(",", ";"))
  for _ in 0..200 {
    var lines = kind.sample(1 + rng.below(3))
    add_notes(edit lines, marks, 4, edit rng)
    at = rng.below(lines.size - 1)
    if at > 0 {
      needed = 1 + (lines[0].find_last_where(name => name != "note") else panic("no columns"))
      lines[at].truncate(needed + rng.below(lines[at].size - needed + 1))
    } else {
      lines[0] =
        lines[0].map(name => if name == "note" and rng.below(2) == 0 { "\"" } else { name })
    }

    // The short row isn't complete, so it doesn't have to be read.
    (numbers, problems) = kind.read(lines, separator)
    for number in 1..lines.size {
      expect number == at or numbers.has("{number}") or not problems.is_empty()
    }
  }
}

test "a note of several lines isn't taken for a row, wherever its column is" {
  text = each(
    "note,member,building\n\"Appeal\nitem 7\",1,Engen\n",
    "member,note,building\n1,\"Appeal, May\nitem 7\",Engen\n",
    "building,note,member\nEngen,\"Appeal\nMay, item 7\",1\n",
    "member,building,\"Board\nmeeting\",item,note\n1,Engen,,,\n",
  )
  (promises, problems) = promises_in(text)
  expect promises.map(one => (one.1, one.2)) == [(1, "Engen")] and problems == []
  expect with_buildings("building,address,flats\nEngen,\"Algade\nValby, DK\",4\n", ",").problems
    == []
}

test "a file of blank lines lacks a header, even if they're in quotes" {
  expect promises_in(each("\"\n\"", "\"\n\n\"\n\n\n")).1
    == ["in:1: {stray_quote}", "in: the header lacks member, building"]
}
