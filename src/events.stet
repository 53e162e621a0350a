// Reads the dates of earthquakes and antenna changes.
import time { Date }
import ./positions { every_station }
import ./tables { InvalidInput }

pub table Kind | title: Str {
  earthquake   | "earthquake"
  antenna      | "antenna change"
}

pub data Event { date: Date, kind: Kind }

pub type Earthquake = Event where it.kind is :earthquake

// One row of the events file.
pub data Listing { station: Text, event: Event }

pub fn parse(text: Str) -> List<Listing> {
  var listings = List<Listing>()
  tables.each_row(text, ["kind"], row => {
    kind = Kind.from_name(row.cells[0].lower_ascii())
      else fail InvalidInput { line: row.line, problem: "the kind must be earthquake or antenna" }
    listings.push(Listing { station: row.station, event: Event { date: row.date, kind } })
  })

  listings
}

pub fn at_station(listings: [Listing], name: Str) -> List<Event> {
  listings
    .filter(listing => listing.station == name or listing.station == every_station)
    .map(listing => listing.event)
}

// Returns the stations that have events but aren't among `names`, which may be misspelled.
pub fn unknown_stations(listings: [Listing], names: [Text]) -> List<Text> {
  listed = Set.of(listings.map(listing => listing.station))
  listed.difference(Set.of(names)).keys().filter(name => name != every_station)
}
