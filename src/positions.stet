// Reads the daily positions of every station.
import time { Date }
import ./axes { Vector }
import ./tables { InvalidInput, Row, Rows, Table, are_all_rows }

// This is many times the size of the Earth, so anything larger can't be a position.
const max_millimeters = 1e11

const columns: List<Text> = ["east_mm", "north_mm", "up_mm"]

// In the events file, this stands for every station.
pub const every_station = "*"

// What the file says about one station on one date.
pub type Reading =
  | position(Vector)
  | unreadable   // A coordinate is blank, isn't a number or is out of range.
  | conflicting  // Several rows have this date, and they differ.

pub data Day { date: Date, reading: Reading }

pub data Station { name: Text, days: List<Day> }
  where days.size > 0, every at in 1..days.size { days[at - 1].date < days[at].date }

// Returns the stations in the order in which the file first names them.
pub fn parse(text: Str) -> List<Station> {
  var readings = Map<Text, Map<Date, Reading>>()
  var table = Table(text, columns)
  while table.next_row() is some(row) {
    invariant table.is_in_step() and table.text == text and table.columns == columns

    if row.station == every_station {
      fail InvalidInput { line: row.line, problem: "a station can't be named {every_station}" }
    }

    reading: Reading = if parse_position(row.cells) is some(position) {
      :position(position)
    } else {
      :unreadable
    }

    edit known = readings.get_or_insert(row.station, Map()).get_or_insert(row.date, reading)
    if known != reading { known = :conflicting }
  }

  readings.map((name, by_date) => {
    days = by_date.map((date, reading) => Day { date, reading })
    Station { name, days: days.sorted_by(day => day.date) }
  })
}

fn parse_position(cells: [Text]) -> Vector? {
  Vector {
    east: try parse_coordinate(cells[0]),
    north: try parse_coordinate(cells[1]),
    up: try parse_coordinate(cells[2]),
  }
}

fn parse_coordinate(cell: Str) -> F64? {
  millimeters = try cell.to_float()
  if millimeters.abs() <= max_millimeters { millimeters } else { none }
}
