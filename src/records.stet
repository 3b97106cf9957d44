// Reads the rows of the association's CSV files. A mistake adds a line to `problems` and reading
// goes on, so that one run shows all the rows that need mending. Only broken CSV, such as a
// misplaced quote, ends a file early.
part stray_quotes

import csv
import time { Date }
import unicode
import ./names

pub data Source { name: Text, text: Text }

// The files of one run, by what they hold.
pub data Files {
  lists: List<Source> = [],
  pauses: List<Source> = [],
  buildings: List<Source> = [],
  promises: List<Source> = [],
}

pub data Origin { file: Text, line: Int }

pub Origin is Shown {
  fn text(self) -> Text { "{@file}:{@line}" }
}

// One applicant's place on one building's list.
pub data Entry {
  origin: Origin,
  building: Text,
  position: Int,
  member: Int,
  name: Text,
  joined: Date,
}

pub data PauseEntry { origin: Origin, member: Int, first: Date, last: Date? }

pub data PromiseEntry { origin: Origin, member: Int, building: Text }

// A member's choice of a building. Rows have the same one, however they spell the building.
pub data Choice { member: Int, building_key: Text }

pub fn Choice.new(member: Int, building: Str) -> Choice {
  Choice { member, building_key: names.key(building) }
}

pub fn Entry.choice(self) -> Choice { Choice(@member, @building) }

pub fn PromiseEntry.choice(self) -> Choice { Choice(@member, @building) }

// The rows that could be read, and a line for each mistake.
pub data Rows {
  entries: List<Entry>,
  pauses: List<PauseEntry>,
  buildings: List<Text>?,  // This is none if there's no buildings file, and then any is allowed.
  promises: List<PromiseEntry>,
  problems: List<Text>,
}

pub fn read_all(files: Files) -> Rows {
  claim (result.buildings is none) == files.buildings.is_empty()

  var problems = List<Text>(), entries = List<Entry>(), pauses = List<PauseEntry>()
  var listed = List<Text>(), promises = List<PromiseEntry>()
  for source in files.lists { entries += read_entries(source, edit problems) }
  for source in files.pauses { pauses += read_pauses(source, edit problems) }
  for source in files.buildings {
    listed += read_buildings(source, files.lists[0], edit problems)
  }

  for source in files.promises { promises += read_promises(source, edit problems) }

  buildings: List<Text>? = if files.buildings.is_empty() { none } else { listed }
  Rows { entries, pauses, buildings, promises, problems }
}

table FileKind | columns: [Text] {
  list         | ["building", "position", "member", "name", "joined"]
  pauses       | ["member", "from", "to"]
  buildings    | ["building"]
  promises     | ["member", "building"]
}

pub fn list_separator(list: Source) -> csv.Separator { find_separator(list, :list) }

fn read_entries(source: Source, edit problems: List<Text>) -> List<Entry> {
  read_rows(source, :list, list_separator(source), edit problems, (origin, row) => Entry {
    origin,
    building: building_name(row),
    position: number(row, "position"),
    member: number(row, "member"),
    name: label(row, "name"),
    joined: date(row, "joined"),
  })
}

fn read_pauses(source: Source, edit problems: List<Text>) -> List<PauseEntry> {
  read_rows(source, :pauses, find_separator(source, :pauses), edit problems, (origin, row) => {
    member = number(row, "member")
    first = date(row, "from")
    last: Date? = if cell(row, "to").is_empty() { none } else { date(row, "to") }
    if last is some(day) and day < first {
      fail Mistake { message: "the pause ends before it begins" }
    }

    PauseEntry { origin, member, first, last }
  })
}

// A header of one column doesn't show the file's separator, so then it's the first list's.
fn read_buildings(source: Source, first_list: Source, edit problems: List<Text>) -> List<Text> {
  own = find_separator(source, :buildings)
  separator = if header_with(own, source.text).size == 1 { list_separator(first_list) } else { own }
  read_rows(source, :buildings, separator, edit problems, (_, row) => building_name(row))
}

fn read_promises(source: Source, edit problems: List<Text>) -> List<PromiseEntry> {
  read_rows(source, :promises, find_separator(source, :promises), edit problems, (origin, row) => {
    PromiseEntry { origin, member: number(row, "member"), building: building_name(row) }
  })
}

type Mistake { message: Text }

type Row { header: [Text], cells: [Text] } where cells.size == header.size

fn Row.new(header: [Text], cells: [Text]) -> Row {
  if cells.size != header.size {
    fail Mistake { message: "a row has a different number of cells than the header" }
  }

  Row { header, cells }
}

fn read_rows<T: Owned>(
  source: Source,
  kind: FileKind,
  separator: csv.Separator,
  edit problems: List<Text>,
  read_row: fn(Origin, Row) -> T fails Mistake,
) -> List<T> {
  var found = List<T>(), reader = csv.reader(source.text, separator)
  lines = source.text.lines()
  {
    header = read_header(edit reader)
    quotes = QuoteCheck { kind, separator, lines, header }
    top = Origin { file: source.name, line: reader.line }
    if quotes.refuses_header(reader, row => can_read(top, row, read_row)) {
      problems.push("{top}: {stray_quote}")
    }

    if header_problem(header, kind.columns) is some(problem) {
      problems.push("{source.name}: {problem}")
      return found
    }

    while next_filled(edit reader) {
      origin = Origin { file: source.name, line: reader.line }
      if quotes.refuses_row(reader, row => can_read(origin, row, read_row)) {
        problems.push("{origin}: {stray_quote}")
        continue
      }

      found.push(read_row(origin, Row(header, reader.row))) catch Mistake(mistake) {
        problems.push("{origin}: {mistake.message}")
      }
    }
  } catch csv.ParseError(e) {
    problems.push("{source.name}:{e.line}: {e.kind.message()}")
  }

  found
}

fn can_read<T: Owned>(
  origin: Origin,
  row: Row,
  read_row: fn(Origin, Row) -> T fails Mistake,
) -> Bool {
  _ = read_row(origin, row) catch _ { return false }
  true
}

// The separator with which the header has the most of the columns that it needs. The library's
// guess only counts cells, so commas in another column can mislead it.
fn find_separator(source: Source, kind: FileKind) -> csv.Separator {
  candidates: List<csv.Separator> = [csv.guess_separator(source.text), ',', ';']
  candidates.max_by(separator => {
    header = header_with(separator, source.text)
    kind.columns.count(column => header.has(column))
  }) else panic("there are candidates")
}

// The header as this separator splits it. It has no columns if that makes it broken CSV.
fn header_with(separator: csv.Separator, text: Str) -> List<Text> {
  var reader = csv.reader(text, separator)
  read_header(edit reader) catch _ { [] }
}

fn read_header(edit reader: csv.Reader) -> List<Text> {
  if next_filled(edit reader) { reader.row.map(column_name) } else { [] }
}

fn column_name(heading: Text) -> Text { names.as_seen(heading).lower_ascii() }

// Moves to the next row that isn't blank, or returns false if there's none.
fn next_filled(edit reader: csv.Reader) -> Bool {
  while reader.next() {
    if not reader.row.all(text => names.is_blank(text)) { return true }
  }

  false
}

fn header_problem(header: [Text], columns: [Text]) -> Text? {
  missing = columns.filter(column => not header.has(column))
  if not missing.is_empty() { return "the header lacks {missing.join(", ")}" }
  repeated = columns.filter(column => header.count(name => name == column) > 1)
  if not repeated.is_empty() { return "the header repeats {repeated.join(", ")}" }
  none
}

// A line break in a cell could pass for a line of somebody's statement, or of our own messages.
fn cell(row: Row, column: Str) -> Text {
  at = row.header.find_where(name => name == column) else panic("the header was checked")
  text = unicode.trim(row.cells[at])
  if text.chars.any(char => char.is_unsafe_to_print()) {
    fail Mistake { message: "{column} has a line break or another control character" }
  }

  text
}

fn label(row: Row, column: Str) -> Text {
  text = cell(row, column)
  if names.is_blank(text) { fail Mistake { message: "{column} is blank" } }
  text
}

fn building_name(row: Row) -> Text { names.as_seen(label(row, "building")) }

fn number(row: Row, column: Str) -> Int {
  text = cell(row, column)
  if text.bytes.all(byte => byte.is_digit()) and text.to_int() is some(value) { return value }
  fail Mistake { message: "{column} is \"{text}\", but has to be a number of up to 18 digits" }
}

fn date(row: Row, column: Str) -> Date {
  text = cell(row, column)
  parse_date(text) else fail Mistake {
    message: "{column} is \"{text}\", but has to be a date such as 2019-03-31 or 31-03-2019",
  }
}

// Reads 2019-03-31, or the Danish 31-03-2019 or 31.03.2019.
fn parse_date(text: Str) -> Date? {
  if Date.parse(text) is some(found) { return found }
  [day, month, year] = text.split(if text.has('.') { '.' } else { '-' }).list() else return none
  Date.parse("{year}-{month.pad_start(2, '0')}-{day.pad_start(2, '0')}")
}
