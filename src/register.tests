import random
import unicode
import ./records { Source }

// Each of `buildings` gets a file of its own.
fn register_of(
  lines: [Text],
  pauses: [Text] = [],
  buildings: [Text] = [],
  promises: [Text] = [],
  drop_repeats: Bool = false,
) -> Register {
  list = Source { name: "lists", text: "building,position,member,name,joined\n" + lines.join("\n") }
  paused = Source { name: "pauses", text: "member,from,to\n" + pauses.join("\n") }
  building_files = buildings.map(name => Source { name: "buildings", text: "building\n{name}" })
  promised = Source { name: "promises", text: "member,building\n" + promises.join("\n") }
  changeover = Date { year: 2027, month: 1, day: 31 }
  files = Files { lists: [list], pauses: [paused], buildings: building_files, promises: [promised] }
  read(files, changeover, drop_repeats)
}

fn problems_in(
  lines: [Text],
  pauses: [Text] = [],
  buildings: [Text] = [],
  promises: [Text] = [],
  drop_repeats: Bool = false,
) -> List<Text> {
  _ = register_of(lines, pauses, buildings, promises, drop_repeats) catch e { return e.problems }
  []
}

const rows: List<Text> = [
  "Solgården,30,7,Ann Holm,2027-01-21",
  "solgården,5,8,Bo,2027-01-11",
  "Engen,1,007,Ann Lund,2027-01-01",
  "Engen,2,6,Cai,2027-01-11",
]

// The words as they might be pasted from a web page or a letter. A reader sees no difference.
fn pasted(words: [Str], edit rng: random.Rng) -> Text {
  spaces = [" ", "  ", "\u{a0}", " \u{a0}", "\u{2009}", "\u{202f}", "\u{200b} \u{200b} "]
  unseen = ["", "", "", "", "\u{ad}", "\u{200b}", "\u{200d}", "\u{2060}", "\u{fe0f}", "\u{feff}"]
  var text = ""
  for at, word in words {
    if at > 0 or rng.below(2) == 0 { text.add(spaces[rng.below(spaces.size)]) }
    for char in word.chars { text.add("{unseen[rng.below(unseen.size)]}{char}") }
  }

  text + unseen[rng.below(unseen.size)]
}

// A day of the year, in one of the forms that the files may use. It's often the first or the last.
fn drawn_date(year: Int, edit rng: random.Rng) -> (Date, Text) {
  (month, day) = [(1, 1), (12, 31), (1 + rng.below(12), 1 + rng.below(28))][rng.below(3)]
  date = Date.of(year, month, day) else panic("every year has that day")
  padded = year.zero_pad(4)
  (date, ["{date}", "{day}-{month}-{padded}", "{day}.{month}.{padded}"][rng.below(3)])
}

// People and their places

test "entries are joined by member number, and wait from the earliest sign-up" {
  register = register_of(rows)
  expect register.people.map(one => (one.member, one.credited_days)) == [(7, 30), (6, 20), (8, 20)]
  expect register.buildings == ["Engen", "solgården"]
  expect register.queues.lists == [[0, 1], [2, 0]]
}

test "the newest name is used, and the others are kept" {
  ann = register_of(rows).people[0]
  expect ann.name == "Ann Holm" and ann.other_names == ["Ann Lund"]
  expect register_of(["A,1,1,ÅSE,2020-01-01", "B,1,1,Åse,2021-01-01"]).people[0].other_names
    .is_empty()
}

test "a pause lowers seniority, but keeps the member's places" {
  register = register_of(rows, ["7,2027-01-16,", "6,2027-01-30,2027-01-30"])
  expect register.people.map(one => (one.member, one.credited_days, one.is_paused))
    == [(8, 20, false), (6, 19, false), (7, 15, true)]
  expect register.queues.lists == [[2, 1], [0, 2]]
}

test "the order of the rows doesn't matter" {
  expect register_of(rows.reversed()) == register_of(rows)
}

test "a promise finds its place by the number and the name, as they match in the lists" {
  promises =
    register_of(rows, promises: ["007,SOLGÅRDEN", "7,En\u{ad}gen", "8, Solgården"]).promises
  expect promises.map(one => (one.origin.line, one.spot.building, one.spot.at))
    == [(2, 1, 1), (3, 0, 0), (4, 1, 0)]
}

// Names

test "buildings are the same just when their names read the same" (seed: u64) {
  names = ["Blok A", "Blok B", "Blok A 1", "Blok A1", "Blok Å", "Afd. 1-2"]
  var rng = random.new(seed), plain = List<Text>(), untidy = List<Text>()
  for member in 0..20 {
    name = names[member % names.size]
    rest = "{member},{member},N,2020-01-{10 + rng.below(20)}"
    plain.push("{name},{rest}")
    untidy.push("{pasted(name.words().list(), edit rng)},{rest}")
  }

  expect register_of(plain).buildings.size == names.size
  expect register_of(untidy) == register_of(plain)
}

test "a member's names are the same just when they read the same, in any case" (seed: u64) {
  // Each name has two spellings. No two names are the same.
  names = [
    ("Åse Lund", "ÅSE LUND"),
    ("ÅseLund", "a\u{30a}selund"),
    ("Ase Lund", "ase lund"),
    ("Åse Lund Holm", "åse lund holm"),
  ]
  var rng = random.new(seed), drawn = List<Int>(), typed = List<Text>()
  for _ in 0..3 {
    at = rng.below(2) * rng.below(names.size)
    drawn.push(at)
    typed.push(pasted([names[at].0, names[at].1][rng.below(2)].words().list(), edit rng))
  }

  on_one_list = List.filled_by(3, at => "A,{at},1,{typed[at]},202{at}-01-01")
  expect problems_in(on_one_list, drop_repeats: true).size == drawn.count(at => at != drawn[0])

  on_three = List.filled_by(3, at => "B{at},1,1,{typed[at]},202{at}-01-01")
  one = register_of(on_three).people[0]
  expect one.other_names.size == Set.of(drawn).size - 1
  expect one.name == unicode.trim(typed[2])
}

test "a name or a building with nothing to see is blank" {
  nothing = each("\u{200b}", "\u{feff} \u{ad}", "\u{a0}")
  expect problems_in(["{nothing},1,1,Ann,2020-01-01", "A,1,1,{nothing},2020-01-01"])
    == ["lists:2: building is blank", "lists:3: name is blank"]
}

// Dropped rows

test "those behind a dropped row move up, and a promise is for the place that stays" {
  lines: List<Text> = [
    "A,3,3,Cai,2020-01-03",
    "A,2,1,Ann,2020-01-01",
    "A,1,1,Ann,2020-01-01",
    "A,2,2,Bo,2020-01-02",
  ]
  register = register_of(lines, promises: ["1,A", "3,A"], drop_repeats: true)
  expect register.queues.lists == [[0, 1, 2]]
  expect register.promised().map(spot => spot.at) == [0, 2]
  expect register.dropped.map(entry => entry.origin.line) == [3]
}

test "without repeats, dropping them changes nothing" {
  expect register_of(rows, drop_repeats: true) == register_of(rows)
}

test "a dropped row's sign-up is still credited, whichever row is read first" {
  position = each(1, 2)
  lines: List<Text> = ["A,1,1,Ann,2027-01-21", "A,{position},1,Ann,2027-01-01"]
  expect register_of(lines, drop_repeats: true).people[0].credited_days == 30
  expect register_of(lines.reversed(), drop_repeats: true).people[0].credited_days == 30
}

test "a building is spelled as in the front row that stays" {
  lines: List<Text> = [
    "ENGEN,2,1,Ann,2020-01-01", "Engen,1,1,Ann,2020-01-01", "engen,1,1,Ann,2020-01-01",
  ]
  expect register_of(lines, drop_repeats: true).buildings == ["Engen"]
}

// Refusals

test "rows that can't all be true are refused" {
  expect problems_in(["A,1,1,Ann,2020-01-01", "A,2,1,Ann,2020-01-01"])
    == ["lists:3: member 1 is already on the list for A, at lists:2"]
  expect problems_in(["A,1,1,Ann,2020-01-01", "A,1,2,Bo,2020-01-01"])
    == ["lists:3: position 1 in A is already taken, at lists:2"]
  expect problems_in(["A,1,1,Ann,2027-02-01"])
    == ["lists:2: joined is after the changeover on 2027-01-31"]
  expect problems_in(["A,1,1,Ann,2027-01-31"]).is_empty()
  expect problems_in(rows, ["9,2020-01-01,"]) == ["pauses:2: member 9 isn't on any list"]
}

test "each date that's too early has a message, and no other has" (seed: u64) {
  var rng = random.new(seed), expected = List<Text>()
  var list = Source { name: "lists", text: "building,position,member,name,joined\n" }
  var paused = Source { name: "pauses", text: "member,from,to\n" }
  year = each(50, 101, 2027, 2100, 9999)
  for member in 0..4 {
    for column in ["joined", "from"] {
      years_ago = min([1, 99, 100, 101, 1 + rng.below(year)][rng.below(5)], year)
      (date, written) = drawn_date(year - years_ago, edit rng)
      edit file = if column == "joined" { list } else { paused }
      file.text.add(
        if column == "joined" {
          "B{member % 2},{member},{member},N,{written}\n"
        } else {
          "{member},{written},\n"
        }
      )
      if years_ago > 100 {
        expected.push(
          "{file.name}:{member + 2}: {column} is {date}, but the earliest year allowed is {year - 100}"
        )
      }
    }
  }

  var problems = List<Text>()
  files = Files { lists: [list], pauses: [paused] }
  _ = read(files, drawn_date(year, edit rng).0) catch e { problems = e.problems }
  expect problems.sorted() == expected.sorted()
}

test "a row is refused just when no listed building's name reads the same" (seed: u64) {
  // Each building as the lists have it, and as the office does.
  names = [
    ("Blok A", "BLOK a"),
    ("Blok A 1", "blok a 1"),
    ("Blok A1", "Blok A1"),
    ("Blok Å", "Blok a\u{30a}"),
  ]
  var rng = random.new(seed), listed: List<Text> = ["Havnen"], known = Set<Int>()
  for _ in 0..rng.below(10) {
    at = rng.below(names.size)
    known.add(at)
    listed.push(pasted(names[at].1.words().list(), edit rng))
  }

  var lines = List<Text>(), expected = List<Text>()
  for member in 0..6 {
    at = rng.below(names.size)
    lines.push("{pasted(names[at].0.words().list(), edit rng)},{member},{member},N,2020-01-01")
    if not known.has(at) {
      expected.push("lists:{member + 2}: building \"{names[at].0}\" isn't in any buildings file")
    }
  }

  expect problems_in(lines, buildings: listed) == expected
  if expected.is_empty() {
    expect register_of(lines, buildings: listed) == register_of(lines)
  }
}

test "late sign-ups are listed among the clashes, by building and then from the front" {
  lines: List<Text> = [
    "B,1,1,Ann,2028-01-01",
    "B,2,1,Ann,2028-01-01",
    "A,2,3,Cai,2028-01-01",
    "A,3,2,Dea,2020-01-01",
    "A,2,4,Eli,2028-01-01",
    "A,1,2,Bo,2028-01-01",
  ]
  late = "joined is after the changeover on 2027-01-31"
  in_front: List<Text> = [
    "lists:7: {late}",
    "lists:4: {late}",
    "lists:6: position 2 in A is already taken, at lists:4",
    "lists:6: {late}",
  ]
  expect problems_in(lines)
    == in_front + [
      "lists:5: member 2 is already on the list for A, at lists:7",
      "lists:2: {late}",
      "lists:3: member 1 is already on the list for B, at lists:2",
      "lists:3: {late}",
    ]
  expect problems_in(lines, drop_repeats: true)
    == in_front + [
      "lists:2: {late}",
      "lists:5: member 2, Dea, is already on the list for A as Bo, at lists:7, so they may be two people",
      "lists:3: {late}",
    ]
}

test "one run lists the clashes, the early dates and the unknown buildings" {
  lines: List<Text> = ["A,1,1,Ann,0219-01-01", "A,1,2,Bo,2020-01-01", "B,1,1,Ann,1899-12-30"]
  expect problems_in(lines, ["9,0220-01-01,"], ["A"]) == [
    "lists:3: position 1 in A is already taken, at lists:2",
    "pauses:2: member 9 isn't on any list",
    "lists:2: joined is 0219-01-01, but the earliest year allowed is 1927",
    "lists:4: joined is 1899-12-30, but the earliest year allowed is 1927",
    "pauses:2: from is 0220-01-01, but the earliest year allowed is 1927",
    `lists:4: building "B" isn't in any buildings file`,
  ]
}

test "one run lists the clashes of rows that stay, and the names and dates of dropped ones" {
  lines: List<Text> = [
    "A,1,1,Ann,2020-01-01",
    "A,2,2,Bo,2020-01-01",
    "A,2,1,Ann,2027-02-01",
    "A,2,3,Cai,2020-01-01",
    "A,3,1,Ann,1899-12-30",
    "A,4,2,Dea,2020-01-01",
  ]
  expect problems_in(lines, drop_repeats: true) == [
    "lists:5: position 2 in A is already taken, at lists:3",
    "lists:7: member 2, Dea, is already on the list for A as Bo, at lists:3, so they may be two people",
    "lists:4: joined is after the changeover on 2027-01-31",
    "lists:6: joined is 1899-12-30, but the earliest year allowed is 1927",
  ]
}

test "one run lists each promise whose member isn't on that list, with the other mistakes" {
  promises: List<Text> = ["8,Engen", "6,Engen", "9,Engen", "7,Havnen", "8,Engen"]
  expect problems_in(rows, ["9,2020-01-01,"], promises: promises) == [
    "pauses:2: member 9 isn't on any list",
    "promises:2: member 8 isn't on the list for Engen",
    "promises:4: member 9 isn't on the list for Engen",
    "promises:5: member 7 isn't on the list for Havnen",
    "promises:6: member 8 isn't on the list for Engen",
  ]
}
