import random

const header = "building,position,member,name,joined\n"

fn problems_in(text: Str) -> List<Text> {
  var problems = List<Text>()
  _ = read_entries(Source { name: "in", text }, edit problems)
  problems
}

// Reads a buildings file beside a first list that has this separator, and a second that hasn't.
fn with_buildings(text: Str, separator: Str) -> Rows {
  lists = [separator, "\t"].map(one => Source { name: "list", text: header.replace(",", one) })
  read_all(Files { lists, buildings: [Source { name: "in", text }] })
}

// The promises in a file, as (line, member, building), and the mistakes in it.
fn promises_in(text: Str) -> (List<(Int, Int, Text)>, List<Text>) {
  var problems = List<Text>()
  promises = read_promises(Source { name: "in", text }, edit problems)
  (promises.map(one => (one.origin.line, one.member, one.building)), problems)
}

test "a Danish spreadsheet's export is read" {
  text = "\u{feff}Member; Name ;Phone;Building;Position;Joined\r\n"
    + "007; Ørsted, Åse ;1;Solgården;4;1.3.2019\r\n;;;;;\r\n"
  var problems = List<Text>()
  expect read_entries(Source { name: "in", text }, edit problems) == [
    Entry {
      origin: Origin { file: "in", line: 2 },
      building: "Solgården",
      position: 4,
      member: 7,
      name: "Ørsted, Åse",
      joined: Date { year: 2019, month: 3, day: 1 },
    },
  ]
  expect problems.is_empty()
}

test "a date has its year or its day first, and has to exist" {
  expect parse_date(each("2020-02-29", "29-02-2020", "29.2.2020")) == Date.of(2020, 2, 29)
  expect parse_date(each("2019-02-29", "02-29-2020", "01-02-20", "1/2/2020", "", "..")) is none
}

test "a file that isn't a list is refused" {
  expect problems_in("building,member,name\n") == ["in: the header lacks position, joined"]
  expect problems_in("Member,{header}") == ["in: the header repeats member"]
  expect problems_in("").size == 1
  expect problems_in(header + "A,1\n")[0].starts_with("in:2: ")
  expect problems_in(header + "A,1,99999999999999999999,Ann,2020-01-01\n").size == 1
}

test "every bad row is reported, with its line" {
  rows = "A,-1,1,Ann,2020-01-01\n,1,1,Ann,2020-01-01\nA,1,1,\"A\nB\",2020-01-01\nA,1,1,Ann,soon\n"
  expect problems_in(header + rows) == [
    `in:2: position is "-1", but has to be a number of up to 18 digits`,
    "in:3: building is blank",
    "in:4: name has a line break or another control character",
    `in:6: joined is "soon", but has to be a date such as 2019-03-31 or 31-03-2019`,
  ]
}

test "a short row doesn't hide the mistakes after it" {
  expect problems_in(header + "A,1\nA,x,2,Bo,2020-01-01\n") == [
    "in:2: a row has a different number of cells than the header",
    `in:3: position is "x", but has to be a number of up to 18 digits`,
  ]
}

test "a cell can't add a line or a terminal's code to its message" {
  expect problems_in(header + "A,\"1\n\u{1b}[8m\",1,Ann,2020-01-01\n")
    == ["in:2: position has a line break or another control character"]
}

test "each row is read, or else has one printable line that says where it is" (seed: u64) {
  var rng = random.new(seed), text = copy header, good = List<Int>(), bad = List<Int>()
  for _ in 0..12 {
    var cells: List<Text> = ["A", "1", "1", "Ann", "2020-01-01"]
    (line, at, damage) = (text.count("\n") + 1, rng.below(cells.size), rng.below(8))
    match damage {
      0 => { _ = cells.remove(at) }
      1 => cells.insert(at, "extra")
      2 => cells[at] = ""
      3 => cells[at] = "\"1\n2\""
      4 => cells[at] = "1\u{1b}[8m"
      else => {}
    }

    if damage <= 4 { bad.push(line) } else { good.push(line) }
    text.add(cells.join(",") + "\n")
  }

  found = read_all(Files { lists: [Source { name: "in", text }] })
  expect found.entries.map(entry => entry.origin.line) == good
  expect found.problems.map(problem => "{problem.cut(' ').0}") == bad.map(line => "in:{line}:")
  expect not found.problems.join("").chars.any(char => char.is_unsafe_to_print())
}

test "a pause may be open, but can't run backward" {
  text = "member,from,to\n1,2020-01-01,\n2,2020-01-02,2020-01-01\n3,2020-01-01,2020-01-01\n"
  var problems = List<Text>()
  pauses = read_pauses(Source { name: "in", text }, edit problems)
  expect pauses.map(pause => (pause.member, pause.last)) == [(1, none), (3, Date.of(2020, 1, 1))]
  expect problems == ["in:3: the pause ends before it begins"]
}

test "a buildings file of one column has the first list's separator" {
  expect with_buildings("building\nAfd. 12, Engen\n;\n", ";").buildings == ["Afd. 12, Engen"]
  expect with_buildings("building\nEngen; syd\n,\n", ",").buildings == ["Engen; syd"]
  expect with_buildings("building\nAfd. 12, Engen\n", ",").problems
    == ["in:2: a row has a different number of cells than the header"]
}

test "a buildings file of several columns has its own separator" {
  text = each("flats;building\n4;Afd. 12, Engen\n", "building,flats\n\"Afd. 12, Engen\",4\n")
  found = with_buildings(text, each(",", ";"))
  expect found.buildings == ["Afd. 12, Engen"] and found.problems == []
}

test "a bad header or row in a buildings file is a mistake" {
  expect with_buildings(each("", "Engen\nHavnen\n", "name;flats\n"), ",").problems
    == ["in: the header lacks building"]
  expect with_buildings("building;Building\n", ",").problems == ["in: the header repeats building"]
  expect with_buildings("building,flats\n,4\nEngen\n\"A\nB\",4\nHavnen,4\n", ",").problems == [
    "in:2: building is blank",
    "in:3: a row has a different number of cells than the header",
    "in:4: building has a line break or another control character",
  ]
}

test "a promises file has its own separator, and may have other columns and blank rows" {
  expect promises_in("Building;note;member\nAfd. 12,  Engen;appeal;002\n\nÅen;;1\n")
    == ([(2, 2, "Afd. 12, Engen"), (4, 1, "Åen")], [])
}

test "every bad row of a promises file is reported" {
  expect promises_in("member\n1\n").1 == ["in: the header lacks building"]
  expect promises_in("member,building\nBo,Engen\n2,\n").1 == [
    `in:2: member is "Bo", but has to be a number of up to 18 digits`,
    "in:3: building is blank",
  ]
}

// The table as some program might export it, with its columns in any order, others beside them, and
// blank rows anywhere.
fn exported(cells: [List<Text>], edit rng: random.Rng) -> Text {
  separator = [",", ";"][rng.below(2)]
  exported_with(separator, cells, edit rng)
}

fn exported_with(separator: Str, cells: [List<Text>], edit rng: random.Rng) -> Text {
  others = ["", "Note", "note", "a, b, c, d, e, f, g, h, i, j", "a;b;c;d;e;f;g;h;i;j", "x\n\"y\""]
  var columns = List.filled_by(cells[0].size + rng.below(4), at => at)
  rng.shuffle(edit columns)
  fillers = columns.map(_ => others[rng.below(others.size)])
  ending = ["\n", "\r\n"][rng.below(2)]

  var text = if rng.below(2) == 0 { "\u{feff}" } else { "" }
  for row in cells {
    while rng.below(3) == 0 {
      text.add(["", " ", "\u{a0}"][rng.below(3)] + separator.repeat(rng.below(9)) + ending)
    }

    padding = ["", " ", "\u{a0}"][rng.below(3)]
    var line = columns.map(at => if at < row.size { row[at] + padding } else { copy fillers[at] })

    // A row that holds this many separators has to stay on one line.
    if line.join("").count(separator) >= line.size - 1 {
      line = line.map(one => one.replace("\n", " "))
    }

    text.add(line.map(one => quoted(one, separator)).join(separator) + ending)
  }

  text
}

fn quoted(text: Str, separator: Str) -> Text {
  needs_quotes = text.contains(separator) or text.has('"') or text.has('\n')
  if needs_quotes { "\"{text.replace("\"", "\"\"")}\"" } else { "{text}" }
}

test "a file's layout doesn't change what's read from it" (seed: u64) {
  var rng = random.new(seed)
  list = exported(
    [
      ["Building", "Position", "Member", "Name", "Joined"],
      ["Engen", "1", "7", "Holm, Ann", "2020-01-01"],
      ["Engen; syd", "2", "8", "Bo \"B\" Lund", "2021-01-01"],
    ],
    edit rng,
  )
  paused = exported([["member", "from", "to"], ["7", "2022-01-01", ""]], edit rng)

  found = read_all(Files {
    lists: [Source { name: "list", text: list }],
    pauses: [Source { name: "paused", text: paused }],
  })

  expect found.problems == []
  expect found.entries.map(
    one => "{one.building}|{one.position}|{one.member}|{one.name}|{one.joined}"
  ) == ["Engen|1|7|Holm, Ann|2020-01-01", "Engen; syd|2|8|Bo \"B\" Lund|2021-01-01"]
  expect found.pauses.map(one => (one.member, "{one.first}", one.last)) == [(7, "2022-01-01", none)]
}

test "a buildings file's layout doesn't change what's read from it" (seed: u64) {
  var rng = random.new(seed)
  cells: List<List<Text>> = [["Building"], ["Afd. 12, Engen"], ["Engen; syd"], ["\"Havnen\""]]
  separator = each(",", ";")
  found = with_buildings(exported_with(separator, cells, edit rng), separator)
  expect found.problems == []
  expect found.buildings == ["Afd. 12, Engen", "Engen; syd", "\"Havnen\""]
}
