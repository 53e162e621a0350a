// A CSV row for each event and each found jump, for mapping how far the stations jumped.
import csv
import time { Date }
import ./analysis { Analysis }
import ./axes { Axis }
import ./findings { EpisodeFinding, Finding, FoundJump }
import ./model { Estimate }
import ./text_report { number }

pub const header = "station,date,kind,status,east_mm,north_mm,up_mm,"
  + "east_error_mm,north_error_mm,up_error_mm,notes\n"

pub fn write(analysis: Analysis) -> Text {
  var text = ""
  for row in rows(analysis) { csv.add_exact_row(edit text, row, ',', line_ending: :lf) }
  text
}

fn rows(analysis: Analysis) -> List<List<Text>> {
  // The station's other cautions are about its speed.
  station_notes: List<Text> =
    analysis.cautions().filter(each => each is :unexplained_motion).map(each => each.name)
  listed = analysis.episodes.flat_map(each => episode_rows(analysis.station, each, station_notes))
  found = analysis.found_jumps else return listed
  listed + found.map(each => found_row(analysis.station, each, station_notes))
}

fn episode_rows(station: Str, episode: EpisodeFinding, station_notes: [Text]) -> List<List<Text>> {
  List.filled_by(episode.events.size, at => {
    var notes: List<Text> = episode.cautions.map(caution => caution.name)
    if episode.jump is :kept(_) { notes.extend(station_notes) }
    notes.append(sharing_notes(episode, at))
    event = episode.events[at]
    jump_row(station, event.date, event.kind.name, episode.jump, notes)
  })
}

// Each of an episode's rows has its whole jump, which mustn't be taken for that one event's.
fn sharing_notes(episode: EpisodeFinding, at: Size) -> List<Text> {
  if episode.events.size == 1 or episode.jump is :unmeasurable { return [] }
  others = episode.events[..at] + episode.events[at + 1..]
  ["combined with " + others.map(event => "{event.date} {event.kind.name}").join(" + ")]
}

fn found_row(station: Str, found: FoundJump, station_notes: [Text]) -> List<Text> {
  cautions: List<Text> = if found.misdated is none { [] } else { ["misdated"] }
  jump_row(station, found.first_day_after, "found", found.jump, cautions + station_notes)
}

fn jump_row(
  station: Str,
  date: Date,
  kind: Str,
  jump: Finding<Estimate>,
  notes: [Text],
) -> List<Text> {
  start: List<Text> = [station, "{date}", kind, status(jump)]
  start + numbers(jump) + [notes.join(";")]
}

table status(jump: Finding<Estimate>) -> Str {
  :kept(_)      => "kept"
  :dropped      => "dropped"
  :unmeasurable => "unmeasurable"
}

fn numbers(jump: Finding<Estimate>) -> List<Text> {
  :kept(size) = jump else return List.filled(6, "")
  Axis.all.map(axis => number(size.value.along(axis)))
    + Axis.all.map(axis => number(size.error.along(axis)))
}
