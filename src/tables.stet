// What the positions file and the events file have in common: both are CSV with a header, and each
// row names a station and a date.
import csv
import printf
import time { Date }

pub data InvalidInput { line: Int, problem: Text }

// The cells of one row, in the order in which their columns were asked for.
pub data Row { line: Int, station: Text, date: Date, cells: List<Text> }

// Visits each row, with the cells of `columns`. Any other columns in the file are ignored.
pub fn each_row(text: Str, columns: [Str], visit: fn(Row) fails InvalidInput) {
  {
    var reader = csv.named_reader(text, ',')
    reader.rename_columns(name => name.trim().lower_ascii())
    station_at = find_column(reader.names, "station")
    date_at = find_column(reader.names, "date")
    places = columns.map(name => find_column(reader.names, name))
    while reader.next() {
      line = reader.line
      visit(Row {
        line,
        station: parse_station(reader.row[station_at].trim(), line),
        date: parse_date(reader.row[date_at].trim(), line),
        cells: places.map(at => copy reader.row[at].trim()),
      })
    }
  } catch csv.ParseError(e) {
    fail InvalidInput { line: e.line, problem: "{e.kind.message()}" }
  }
}

fn find_column(names: [Text], name: Str) -> Int {
  names.find_where(each => each == name)
    else fail InvalidInput { line: 1, problem: "there's no column named {name}" }
}

fn parse_station(cell: Str, line: Int) -> Text {
  if cell.is_empty() or printf.replace_control_chars(cell) != cell {
    fail InvalidInput { line, problem: "a station needs a printable name" }
  }

  cell
}

fn parse_date(cell: Str, line: Int) -> Date {
  Date.parse(cell) else fail InvalidInput { line, problem: "expected a date such as 2010-02-27" }
}
