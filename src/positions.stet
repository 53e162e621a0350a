// Reads the daily positions of every station.
import time { Date }
import ./axes { Vector }
import ./tables { InvalidInput, Row, Rows, Table, are_all_rows }

// This is many times the size of the Earth, so anything larger can't be a position.
const max_millimeters = 1e11

const columns: List<Text> = ["east_mm", "north_mm", "up_mm"]

// In the events file, this stands for every station.
pub const every_station = "*"

// What the file says about one station on one date.
pub type Reading =
  | position(Vector)
  | unreadable   // A coordinate is blank, isn't a number or is out of range.
  | conflicting  // Several rows have this date, and they differ.

pub data Day { date: Date, reading: Reading }

pub data Station { name: Text, days: List<Day> }
  where days.size > 0, every at in 1..days.size { days[at - 1].date < days[at].date }

spec fn reading_in(row: Row) -> Reading {
  if row.cells.size == 3
      and row.cells[0].to_float() is some(east)
      and east.abs() <= 1e11
      and row.cells[1].to_float() is some(north)
      and north.abs() <= 1e11
      and row.cells[2].to_float() is some(up)
      and up.abs() <= 1e11 {
    :position(Vector { east, north, up })
  } else {
    :unreadable
  }
}

spec fn is_on(row: Row, name: Text, date: Date) -> Bool { row.station == name and row.date == date }

// Some row is on this day. The day has what its rows say, or is conflicting if they disagree.
spec fn sums_up(reading: Reading, name: Text, date: Date, rows: [Row]) -> Bool {
  if reading is :conflicting {
    any a in rows {
      any b in rows {
        is_on(a, name, date) and is_on(b, name, date) and reading_in(a) != reading_in(b)
      }
    }
  } else {
    (any row in rows { is_on(row, name, date) })
      and every row in rows { not is_on(row, name, date) or reading_in(row) == reading }
  }
}

// Every row has its day, every day comes from its rows, and no station is there twice.
pub spec fn are_stations_of(stations: [Station], rows: [Row]) -> Bool {
  (every row in rows {
    any station in stations {
      any day in station.days { is_on(row, station.name, day.date) }
    }
  })
    and (every station in stations {
      every day in station.days { sums_up(day.reading, station.name, day.date, rows) }
    })
    and stations.all_distinct(station => station.name)
}

type Readings = Map<Text, Map<Date, Reading>>

spec fn are_readings_of(readings: Readings, rows: [Row]) -> Bool {
  (every row in rows {
    readings.has(row.station) and readings[row.station].has(row.date)
  })
    and every name, by_date in readings {
      every date, reading in by_date { sums_up(reading, name, date, rows) }
    }
}

// Returns the stations in the order in which the file first names them.
pub fn parse(text: Str) -> List<Station> {
  claim if succeeds {
    any rows: Rows {
      are_all_rows(rows.all, text, columns) and are_stations_of(result, rows.all)
    }
  }

  var table = Table(text, columns), readings: Readings = Map()
  while table.next_row() is some(row) {
    invariant are_readings_of(readings, table.rows_read)

    if row.station == every_station {
      fail InvalidInput { line: row.line, problem: "a station can't be named {every_station}" }
    }

    spec earlier = table.rows_read[..table.rows_read.size - 1]
    add_row(edit readings, row, proof_only(earlier))
  }

  into_stations(readings, table.rows_read)
}

fn add_row(edit readings: Readings, row: Row, earlier: ProofOnly<List<Row>>) {
  proved require row.cells.size == 3 and are_readings_of(readings, earlier)
  claim are_readings_of(readings, earlier + [row])

  reading: Reading = if parse_position(row.cells) is some(position) {
    :position(position)
  } else {
    :unreadable
  }

  prove identical(reading, reading_in(row)) and reading == reading
  edit known = readings.get_or_insert(row.station, Map()).get_or_insert(row.date, reading)
  if known != reading { known = :conflicting }
}

fn into_stations(readings: Readings, rows: ProofOnly<List<Row>>) -> List<Station> {
  proved require are_readings_of(readings, rows)
  claim are_stations_of(result, rows)

  readings.map((name, by_date) => {
    days = by_date.map((date, reading) => Day { date, reading })
    Station { name, days: days.sorted_by(day => day.date) }
  })
}

fn parse_position(cells: [Text]) -> Vector? {
  Vector {
    east: try parse_coordinate(cells[0]),
    north: try parse_coordinate(cells[1]),
    up: try parse_coordinate(cells[2]),
  }
}

fn parse_coordinate(cell: Str) -> F64? {
  millimeters = try cell.to_float()
  if millimeters.abs() <= max_millimeters { millimeters } else { none }
}
