import ./helpers { date }

const header = "station,date,east_mm,north_mm,up_mm\n"

fn readings(rows: Str) -> List<Reading> { parse(header + rows)[0].days.map(day => day.reading) }

test "rows may come in any order" {
  stations = parse(header + "B,2010-01-09,1,2,3\nA,2010-01-01,0,0,0\nB,2010-01-02,4,5,-6.5\n")
  expect stations.map(station => station.name) == ["B", "A"]
  expect stations[0].days == [
    Day { date: date("2010-01-02"), reading: :position(Vector { east: 4, north: 5, up: -6.5 }) },
    Day { date: date("2010-01-09"), reading: :position(Vector { east: 1, north: 2, up: 3 }) },
  ]
}

test "columns are found by name, and spaces and other columns are ignored" {
  text = "\u{feff}Up_mm, note, date, north_mm, east_mm, station\r\n3, x, 2010-01-01, 2, 1, A\r\n"
  expect parse(text) == parse(header + "A,2010-01-01,1,2,3")
}

test "a day whose coordinate can't be read is kept, to be listed" {
  expect readings("A,2010-01-01,1,{each("", "NaN", "inf", "1e12", "1e999", "x")},3")
    == [:unreadable]
}

test "a repeated row counts once, and rows that differ conflict" {
  row = "A,2010-01-01,1,2,3\n"
  expect readings(row + row) == readings(row)
  expect readings(row + "A,2010-01-01,1,2,4\n" + row) == [:conflicting]
  expect readings("A,2010-01-01,,,\n" + row) == [:conflicting]
}

test "a row that belongs to no day of any station is refused, with its line" {
  row = each(
    "A,2010-02-30,1,2,3",
    ",2010-01-02,1,2,3",
    "*,2010-01-02,1,2,3",
    "A\u{1b},2010-01-02,1,2,3",
    "A,2010-01-02,1,2",
  )
  expect parse(header + "A,2010-01-01,1,2,3\n" + row) fails InvalidInput { line: 3, .. }
}

test "a missing column is named" {
  expect parse("station,date,east_mm,north_mm\n") fails InvalidInput {
    line: 1,
    problem: "there's no column named up_mm",
  }
}

test "a column that's named twice is refused" {
  expect parse(
    "station,date,east_mm,north_mm,up_mm,{each("up_mm", " Up_mm")}\n"
  ) fails InvalidInput { line: 1, .. }
}
