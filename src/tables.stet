// What the positions file and the events file have in common: both are CSV with a header, and each
// row names a station and a date.
import csv
import printf
import time { Date }

pub data InvalidInput { line: Int, problem: Text }

// The cells of one row, in the order in which their columns were asked for.
pub data Row { line: Int, station: Text, date: Date, cells: List<Text> }

// A file that's being read, a row at a time.
pub type Table {
  reader: csv.Reader,
  station_at: Int,
  date_at: Int,
  places: List<Int>,
  pub readonly text: ProofOnly<Text>,
  pub readonly columns: ProofOnly<List<Text>>,
  pub readonly rows_read: ProofOnly<List<Row>>,
}

// The header and the rows of a file, as the csv library defines them. Blank lines aren't rows.
spec fn lines_of(text: [u8]) -> [List<List<u8>>] { csv.table_of(csv.without_bom(text, true), ',') }

spec fn is_column(at: Int, header: [List<u8>], name: [u8]) -> Bool {
  0 <= at < header.size and header[at].trim().lower_ascii() == name
}

spec fn is_cell(cell: [u8], line: [List<u8>], header: [List<u8>], name: [u8]) -> Bool {
  any at in 0..line.size { is_column(at, header, name) and line[at].trim() == cell }
}

spec fn Row.is_read_from(self, line: [List<u8>], header: [List<u8>], columns: [Text]) -> Bool {
  is_cell(@station, line, header, "station")
    and is_cell(time.date_text(@date), line, header, "date")
    and @cells.size == columns.size
    and every at, cell in @cells { is_cell(cell, line, header, columns[at]) }
}

// These are the file's first rows, each with the cells that stand under its columns' names.
pub spec fn are_first_rows(rows: [Row], text: [u8], columns: [Text]) -> Bool {
  lines = lines_of(text)
  rows.size < lines.size
    and every at, row in rows { row.is_read_from(lines[at + 1], lines[0], columns) }
}

pub spec fn are_all_rows(rows: [Row], text: [u8], columns: [Text]) -> Bool {
  are_first_rows(rows, text, columns) and rows.size + 1 == lines_of(text).size
}

// This lets a claim speak of a file's rows, which the program never holds all at once.
pub spec data Rows { all: List<Row> }

// The table has read the header and then `rows_read`, and the rest of the file is still to come.
pub spec fn Table.is_in_step(self) -> Bool {
  lines = lines_of(@text)
  are_first_rows(@rows_read, @text, @columns)
    and @reader.separator_byte() == ','
    and not @reader.is_exact()
    and csv.table_of(@reader.remaining(), ',') == lines[@rows_read.size + 1..]
    and is_column(@station_at, lines[0], "station")
    and is_column(@date_at, lines[0], "date")
    and @places.size == @columns.size
    and every at, place in @places { is_column(place, lines[0], @columns[at]) }
}

// Each row will have the cells of `columns`. Any other columns in the file are ignored.
pub fn Table.new(text: Str, columns: [Text]) -> Table {
  claim if succeeds {
    result.is_in_step()
      and result.text == text
      and result.columns == columns
      and result.rows_read.is_empty()
  }

  var reader = csv.named_reader(text, ',') catch e { fail invalid_csv(e) }
  proof csv.table_splits_at_first_record(reader.names, csv.without_bom(text, true), ',')
  names = reader.names.map(name => name.trim().lower_ascii())

  // This refuses two columns whose names differ only in case or spacing.
  reader.rename_columns(name => name.trim().lower_ascii()) catch e { fail invalid_csv(e) }
  station_at = find_column(names, "station")
  date_at = find_column(names, "date")
  places = columns.map(name => find_column(names, name))
  Table {
    reader,
    station_at,
    date_at,
    places,
    text: proof_only(text),
    columns: proof_only(columns),
    rows_read: proof_only([]),
  }
}

// Returns none at the end of the file.
pub fn Table.next_row(edit self) -> Row? {
  proved require @is_in_step()
  claim @text == old @text and @columns == old @columns
  claim if succeeds {
    if result is some(row) {
      @is_in_step() and @rows_read == old @rows_read + [row]
    } else {
      @rows_read == old @rows_read and are_all_rows(@rows_read, @text, @columns)
    }
  }

  spec rest = @reader.remaining()
  has_row = @reader.next() catch e { fail invalid_csv(e) }
  proof csv.table_splits_at_first_record(@reader.row, rest, ',')
  if not has_row { return none }
  line = @reader.line
  row = Row {
    line,
    station: parse_station(@reader.row[@station_at].trim(), line),
    date: parse_date(@reader.row[@date_at].trim(), line),
    cells: @places.map(at => copy @reader.row[at].trim()),
  }

  @rows_read = proof_only(@rows_read + [row])
  row
}

fn invalid_csv(error: csv.ParseError) -> InvalidInput {
  InvalidInput { line: error.line, problem: "{error.kind.message()}" }
}

fn find_column(names: [Text], name: Str) -> Int {
  names.find_where(each => each == name)
    else fail InvalidInput { line: 1, problem: "there's no column named {name}" }
}

fn parse_station(cell: Str, line: Int) -> Text {
  if cell.is_empty() or printf.replace_control_chars(cell) != cell {
    fail InvalidInput { line, problem: "a station needs a printable name" }
  }

  cell
}

fn parse_date(cell: Str, line: Int) -> Date {
  Date.parse(cell) else fail InvalidInput { line, problem: "expected a date such as 2010-02-27" }
}
