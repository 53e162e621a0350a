// A CSV row for each day that was supplied, with its position separated into parts, for plotting.
import csv
import time { Date }
import ./analysis { Analysis }
import ./axes { Axis }
import ./findings { FittedDay }

// A used day's `observed` is the sum of the others.
type Part = observed | drift | sway | jumps | settling | residual

fn amount(day: FittedDay, part: Part, axis: Axis) -> F64 {
  match part {
    :observed => day.observation.position.along(axis)
    :drift => day.drift.along(axis)
    :sway => day.sway.along(axis)
    :jumps => day.jumps.along(axis)
    :settling => day.settling.along(axis)
    :residual => day.residual().along(axis)
  }
}

pub fn header() -> Text {
  var names: List<Text> = ["station", "date", "status"]
  names.append(cells((part, axis) => "{axis.name}_{part.name}_mm"))
  names.join(",") + "\n"
}

pub fn write(analysis: Analysis) -> Text {
  var rows = List<(Date, Text, List<Text>)>()
  for day in analysis.used {
    amounts = cells((part, axis) => amount(day, part, axis).round_to(3).to_fixed(3))
    rows.push((day.observation.date, "used", amounts))
  }

  for day in analysis.excluded { rows.push((day.date, day.reason.name, cells((_, _) => ""))) }
  rows.sort_by(row => row.0)

  var writer = csv.Writer.for_programs(',', line_ending: :lf)
  for (date, status, amounts) in rows {
    for cell in [analysis.station, "{date}", status] { writer.write_cell(cell) }
    for cell in amounts { writer.write_cell(cell) }
    writer.end_row()
  }

  writer.take_text()
}

fn cells(cell: fn(Part, Axis) -> Text) -> List<Text> {
  Axis.all.flat_map(axis => Part.all.map(part => cell(part, axis)))
}
