import ./helpers { antenna, earthquake }

const sample = """
  station,date,kind
  *,2010-02-27,Earthquake
  CONZ,2012-05-01,antenna
  CNOZ,2013-05-01,antenna
  """

test "a station gets its own events, and those of every station" {
  listings = parse(sample)
  expect at_station(listings, "CONZ") == [earthquake("2010-02-27"), antenna("2012-05-01")]
  expect at_station(listings, "SANT") == [earthquake("2010-02-27")]
}

expect unknown_stations(parse(sample), ["CONZ", "SANT"]) == ["CNOZ"]
expect parse("station,date,kind\n").is_empty()
expect parse("station,date,kind\nA,2010-01-01,flood") fails InvalidInput { line: 2, .. }
