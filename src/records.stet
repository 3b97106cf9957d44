// Reads the rows of the association's CSV files. A mistake adds a line to `problems` and reading
// goes on, so that one run shows all the rows that need mending.
import csv
import time { Date }
import unicode

pub data Source { name: Text, text: Text }

pub data Origin { file: Text, line: Int }

pub Origin is Shown {
  fn text(self) -> Text { "{@file}:{@line}" }
}

// One applicant's place on one building's list.
pub data Entry {
  origin: Origin,
  building: Text,
  position: Int,
  member: Int,
  name: Text,
  joined: Date,
}

pub data PauseEntry { origin: Origin, member: Int, first: Date, last: Date? }

// The rows that could be read, and a line for each mistake.
pub data Rows { entries: List<Entry>, pauses: List<PauseEntry>, problems: List<Text> }

pub fn read_all(lists: [Source], pause_files: [Source]) -> Rows {
  var problems = List<Text>(), entries = List<Entry>(), pauses = List<PauseEntry>()
  for source in lists { entries += read_entries(source, edit problems) }
  for source in pause_files { pauses += read_pauses(source, edit problems) }
  Rows { entries, pauses, problems }
}

fn read_entries(source: Source, edit problems: List<Text>) -> List<Entry> {
  columns: List<Text> = ["building", "position", "member", "name", "joined"]
  read_rows(source, columns, edit problems, (origin, row) => Entry {
    origin,
    building: as_seen(label(row, "building")),
    position: number(row, "position"),
    member: number(row, "member"),
    name: label(row, "name"),
    joined: date(row, "joined"),
  })
}

fn read_pauses(source: Source, edit problems: List<Text>) -> List<PauseEntry> {
  read_rows(source, ["member", "from", "to"], edit problems, (origin, row) => {
    member = number(row, "member")
    first = date(row, "from")
    last: Date? = if cell(row, "to").is_empty() { none } else { date(row, "to") }
    if last is some(day) and day < first {
      fail Mistake { message: "the pause ends before it begins" }
    }

    PauseEntry { origin, member, first, last }
  })
}

type Mistake { message: Text }

fn read_rows<T: Owned>(
  source: Source,
  columns: [Text],
  edit problems: List<Text>,
  read_row: fn(Origin, csv.Reader) -> T fails Mistake,
) -> List<T> {
  var found = List<T>()
  {
    var reader = csv.named_reader(source.text, csv.guess_separator(source.text))
    reader.rename_columns(name => name.trim().lower_ascii())
    missing = columns.filter(column => not reader.names.has(column))
    if not missing.is_empty() {
      problems.push("{source.name}: the header lacks {missing.join(", ")}")
      return found
    }

    while reader.next() {
      if reader.row.all(text => text.is_blank()) { continue }
      origin = Origin { file: source.name, line: reader.line }
      record = read_row(origin, reader) catch Mistake(mistake) {
        problems.push("{origin}: {mistake.message}")
        continue
      }

      found.push(record)
    }
  } catch csv.ParseError(e) {
    problems.push("{source.name}:{e.line}: {e.kind.message()}")
  }

  found
}

fn cell(row: csv.Reader, column: Str) -> Text {
  unicode.trim(row.get(column) else panic("the header was checked"))
}

// A line break in a name could pass for a line of somebody's statement.
fn label(row: csv.Reader, column: Str) -> Text {
  text = cell(row, column)
  if as_seen(text).is_empty() { fail Mistake { message: "{column} is blank" } }
  if text.chars.any(char => char.is_unsafe_to_print()) {
    fail Mistake { message: "{column} has a line break or another control character" }
  }

  text
}

// The text without its invisible characters, and with one plain space between words. People's names
// don't go through this, since some scripts need those characters.
fn as_seen(text: Str) -> Text {
  var visible = ""
  for char in text.chars {
    if not unicode.is_default_ignorable(char) { visible.push_char(char) }
  }

  unicode.words(visible).join(" ")
}

fn number(row: csv.Reader, column: Str) -> Int {
  text = cell(row, column)
  if text.bytes.all(byte => byte.is_digit()) and text.to_int() is some(value) { return value }
  fail Mistake { message: "{column} is \"{text}\", but has to be a number of up to 18 digits" }
}

fn date(row: csv.Reader, column: Str) -> Date {
  text = cell(row, column)
  parse_date(text) else fail Mistake {
    message: "{column} is \"{text}\", but has to be a date such as 2019-03-31 or 31-03-2019",
  }
}

// Reads 2019-03-31, or the Danish 31-03-2019 or 31.03.2019.
fn parse_date(text: Str) -> Date? {
  if Date.parse(text) is some(found) { return found }
  [day, month, year] = text.split(if text.has('.') { '.' } else { '-' }).list() else return none
  Date.parse("{year}-{month.pad_start(2, '0')}-{day.pad_start(2, '0')}")
}
