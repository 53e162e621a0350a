// Small networks with untidy files, and what SPEC.md and NOTES.md say must become of each day and
// event. It shares no code with the program.
import random
import ./synthetic { day }

pub type Name = north | south
type Number = Int where 0 <= it < 24
type Cells = same | different | blank | absurd
type Kind = earthquake | antenna

// Each station drifts without noise on its first `day_count` days, apart from `missing`.
data Site { day_count: Number, missing: [Number; 3], wild: Number }
data Extra { name: Name, number: Number, cells: Cells }

// No name is every station.
data Listed { name: Name?, number: Int where -2 <= it < 26, kind: Kind }

type Extras = List<Extra> where it.size <= 6
type Events = List<Listed> where it.size <= 5

pub data Network { sites: [Site; 2], extras: Extras, events: Events, seed: u16 }

fn Network.east(self, name: Name, number: Int, cells: Cells) -> Text {
  drift = 1000 * Int(name) + number + if number == @sites[Int(name)].wild { 500 } else { 0 }
  match cells {
    :same => "{drift}.000"
    :different => "{drift}.001"
    :blank => ""
    :absurd => "1e12"
  }
}

// Returns the east cell of each row on this day. The last day is always there, so every station is.
fn Network.cells_on(self, name: Name, number: Int) -> List<Text> {
  site = @sites[Int(name)]
  var all =
    @extras.filter(each => each.name == name and each.number == number).map(each => each.cells)
  if number == site.day_count
      or (number < site.day_count and not site.missing.any(each => each == number)) {
    all.push(:same)
  }

  all.map(cells => @east(name, number, cells))
}

pub fn Network.positions_file(self) -> Text {
  var rows = List<Text>()
  for name in Name.all {
    for number in 0..24 {
      for east in @cells_on(name, number) {
        rows.push("3,{day(number)},\"a, b\", {east} ,2,{name.name}\n")
      }
    }
  }

  var rng = random.new(@seed)
  rng.shuffle(edit rows)
  "up_mm,date,note,East_mm,north_mm,station\n" + rows.join("")
}

pub fn Network.events_file(self) -> Text {
  rows = @events.map(each => "{each.kind.name},{each.name?.name else "*"},{day(each.number)}\r\n")
  "kind,station,date\r\n" + rows.join("")
}

pub data PlainDay { number: Int, status: Text, east: Text }

// `days` are those that were supplied. Each group has the dates and kinds of events that share a
// jump.
pub data Expected { days: List<PlainDay>, groups: List<List<(Text, Text)>> }

// A wild day with under two others between its events can't be found. It then bends the model, and
// no rule says which days will look stray, so in that case alone they're taken from `daily_report`.
pub fn Network.expected(self, name: Name, daily_report: Str) -> Expected {
  events = @events.filter(each => (each.name else name) == name).sorted_by(each => each.number)
  var days = List<PlainDay>()
  for number in 0..24 {
    readings = Set.of(@cells_on(name, number)
        .map(east => if east == "1e12" { "" } else { copy east }))
      .keys()
    east = readings.first() else continue
    status = if readings.size > 1 {
      "conflicting"
    } else if east == "" {
      "unreadable"
    } else if events.any(each => each.number == number) {
      "event_day"
    } else {
      "used"
    }

    days.push(PlainDay { number, status, east })
  }

  usable = days.filter(each => each.status == "used").map(each => each.number)
  wild = @sites[Int(name)].wild
  around_wild = usable.count(number => {
    not events.any(each => min(number, wild) < each.number < max(number, wild))
  })

  is_bent = usable.has(wild) and around_wild < 3
  for edit each in days {
    if each.status != "used" { continue }
    if usable.size < 10 {
      each.status = "too_few_days"
    } else if is_bent {
      if daily_report.contains("{name.name},{day(each.number)},outlier,") {
        each.status = "outlier"
      }
    } else if each.number == wild {
      each.status = "outlier"
    }
  }

  var groups = List<List<(Text, Text)>>()
  for at, event in events {
    is_new = at == 0
      or days.any(
        each => each.status == "used" and events[at - 1].number < each.number < event.number
      )
    if is_new { groups.push([]) }
    groups[groups.size - 1].push(("{day(event.number)}", event.kind.name))
  }

  Expected { days, groups }
}
