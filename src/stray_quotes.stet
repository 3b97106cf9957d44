// Stray quotes, such as ditto marks, can be valid CSV that makes one row of several. So a header or
// a row that runs over several lines is refused in two cases:
// - Its cells hold a whole row's separators. That finds every swallowed row, so long as all the
//   rows have all their cells.
// - One of its lines is a complete row on its own, beside another that's a row or the header. That
//   finds a row that was swallowed by the header, or by a row that leaves off its last cells.
// README.md gives the one case that neither finds.
part of records

const stray_quote = `a quoted cell seems to hold other rows, so look for a stray "`

// Checks one file. Its methods look at the row that `reader` has just read.
type QuoteCheck { kind: FileKind, separator: csv.Separator, lines: [Str], header: [Text] }

fn QuoteCheck.refuses_header(self, reader: csv.Reader, is_valid: fn(Row) -> Bool) -> Bool {
  if @holds_a_rows_separators(reader) { return true }

  // `header` may hold a swallowed row's cells, so the first line gives the columns.
  lines = @lines_to_try(reader)
  columns = (lines.first() else return false).map(column_name)
  lines[1..].any(cells => @is_row(columns, cells, is_valid))
}

fn QuoteCheck.refuses_row(self, reader: csv.Reader, is_valid: fn(Row) -> Bool) -> Bool {
  if @holds_a_rows_separators(reader) { return true }

  rows =
    @lines_to_try(reader).filter(cells => @is_row(@header.first_items(cells.size), cells, is_valid))

  // If the row as a whole has a mistake, it's refused for that instead.
  rows.size > 1
    and rows.any(cells => cells.size == @header.size)
    and @is_row(@header, reader.row, is_valid)
}

fn QuoteCheck.holds_a_rows_separators(self, reader: csv.Reader) -> Bool {
  reader.row.any(text => text.has('\n') or text.has('\r'))
    and reader.row.sum(text => text.bytes.count(byte => byte == @separator)) >= @header.size - 1
}

// If the row runs over several lines, the cells of each, with quotes taken as plain text.
fn QuoteCheck.lines_to_try(self, reader: csv.Reader) -> List<List<Text>> {
  // Any note would pass for a building, and a building that's lost can only get the run refused.
  if @kind is :buildings { return [] }

  line_breaks = reader.row.sum(text => text.count("\n"))
  if line_breaks == 0 { return [] }
  @lines[reader.line - 1..reader.line + line_breaks].map(
    line => line.split(@separator).map(part => "{part}")
  )
}

// Whether the cells would be read without a mistake in a file that has this header.
fn QuoteCheck.is_row(self, header: [Text], cells: [Text], is_valid: fn(Row) -> Bool) -> Bool {
  cells.size == header.size
    and header_problem(header, @kind.columns) is none
    and is_valid(Row { header, cells })
}
