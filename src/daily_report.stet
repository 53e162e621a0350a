// A CSV row for each day that was supplied, with its position separated into parts, for plotting.
import csv
import time { Date }
import ./analysis { Analysis }
import ./axes { Axis }
import ./findings { FittedDay }

// A used day's `observed` is the sum of the others.
type Part = observed | drift | sway | jumps | settling | residual

fn amount(day: FittedDay, part: Part, axis: Axis) -> F64 {
  match part {
    :observed => day.observation.position.along(axis)
    :drift => day.drift.along(axis)
    :sway => day.sway.along(axis)
    :jumps => day.jumps.along(axis)
    :settling => day.settling.along(axis)
    :residual => day.residual().along(axis)
  }
}

pub fn header() -> Text {
  var names: List<Text> = ["station", "date", "status"]
  names.append(cells((part, axis) => "{axis.name}_{part.name}_mm"))
  names.join(",") + "\n"
}

pub fn write(analysis: Analysis) -> Text {
  claim result == rows(analysis).flat_map(row => csv.format_row(row, row.size, ',') + "\n")

  var text = ""
  for row in rows(analysis) { csv.add_exact_row(edit text, row, ',', line_ending: :lf) }
  text
}

fn rows(analysis: Analysis) -> List<List<Text>> {
  // Each day has a row, which says that it was used or why it wasn't, and there are no others.
  claim result.size == analysis.used.size + analysis.excluded.size
  claim every day in analysis.used {
    result.any(row => is_row_of(row, analysis.station, day.observation.date, "used"))
  }

  claim every day in analysis.excluded {
    result.any(row => is_row_of(row, analysis.station, day.date, day.reason.name))
  }

  used = analysis.used.map(day => {
    amounts = cells((part, axis) => amount(day, part, axis).round_to(3).to_fixed(3))
    day_row(analysis.station, day.observation.date, "used", amounts)
  })

  excluded = analysis.excluded.map(
    day => day_row(analysis.station, day.date, day.reason.name, cells((_, _) => ""))
  )

  // Dates are written so that their text sorts in order.
  (used + excluded).sorted_by(each => each[1][..])
}

spec fn is_row_of(row: [Text], station: Str, date: Date, status: Str) -> Bool {
  row.size >= 3 and row[0] == station and row[1] == "{date}" and row[2] == status
}

fn day_row(station: Str, date: Date, status: Str, take amounts: List<Text>) -> List<Text> {
  claim is_row_of(result, station, date, status)

  var all: List<Text> = [station, "{date}", status]
  all.append(amounts)
  all
}

fn cells(cell: fn(Part, Axis) -> Text) -> List<Text> {
  Axis.all.flat_map(axis => Part.all.map(part => cell(part, axis)))
}
