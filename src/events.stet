// Reads the dates of earthquakes and antenna changes.
import time { Date }
import ./positions { every_station }
import ./tables { InvalidInput, Row, Rows, Table, are_all_rows }

pub table Kind | title: Str {
  earthquake   | "earthquake"
  antenna      | "antenna change"
}

pub data Event { date: Date, kind: Kind }

pub type Earthquake = Event where it.kind is :earthquake

const columns: List<Text> = ["kind"]

// One row of the events file.
pub data Listing { station: Text, event: Event }

spec fn Listing.is_read_from(self, row: Row) -> Bool {
  @station == row.station
    and @event.date == row.date
    and row.cells.size == 1
    and @event.kind.name == row.cells[0].lower_ascii()
}

pub spec fn are_listings_of(listings: [Listing], rows: [Row]) -> Bool {
  listings.size == rows.size and every at, listing in listings { listing.is_read_from(rows[at]) }
}

pub fn parse(text: Str) -> List<Listing> {
  // Each row of the file becomes one listing.
  claim if succeeds {
    any rows: Rows {
      are_all_rows(rows.all, text, columns) and are_listings_of(result, rows.all)
    }
  }

  var table = Table(text, columns), listings = List<Listing>()
  while table.next_row() is some(row) {
    invariant are_listings_of(listings, table.rows_read)

    kind = Kind.from_name(row.cells[0].lower_ascii())
      else fail InvalidInput { line: row.line, problem: "the kind must be earthquake or antenna" }
    listings.push(Listing { station: row.station, event: Event { date: row.date, kind } })
  }

  listings
}

pub fn at_station(listings: [Listing], name: Str) -> List<Event> {
  // A station gets each event as often as it's listed for that station or for all.
  claim every event: Event {
    result.count_of(event) == listings.count(
      each => each.event == event and (each.station == name or each.station == "*")
    )
  }

  listings
    .filter(listing => listing.station == name or listing.station == every_station)
    .map(listing => listing.event)
}

// Returns the stations that have events but aren't among `names`, which may be misspelled.
pub fn unknown_stations(listings: [Listing], names: [Text]) -> List<Text> {
  listed = Set.of(listings.map(listing => listing.station))
  listed.difference(Set.of(names)).keys().filter(name => name != every_station)
}
