// A CSV row for each event and each found jump, for mapping how far the stations jumped.
import csv
import time { Date }
import ./analysis { Analysis, Caution }
import ./axes { Axis, Vector }
import ./events { Event }
import ./findings { EpisodeFinding, Finding, FoundJump }
import ./model { Estimate }
import ./text_report { number }

pub const header = "station,date,kind,status,east_mm,north_mm,up_mm,"
  + "east_error_mm,north_error_mm,up_error_mm,notes\n"

pub fn write(analysis: Analysis) -> Text {
  claim result == rows(analysis).flat_map(row => csv.format_row(row, row.size, ',') + "\n")

  var text = ""
  for row in rows(analysis) { csv.add_exact_row(edit text, row, ',', line_ending: :lf) }
  text
}

fn rows(analysis: Analysis) -> List<List<Text>> {
  // Each event and each found jump has a row with its jump, and there are no others.
  claim result.size
    == analysis.episodes.sum(episode => episode.events.size)
      + if analysis.found_jumps is some(jumps) { jumps.size } else { 0 }
  claim every episode in analysis.episodes {
    every event in episode.events {
      result.any(row => is_event_row(row, analysis.station, event, episode))
    }
  }

  claim if analysis.found_jumps is some(jumps) {
    every each in jumps {
      result.any(row => is_row_of(row, analysis.station, each.first_day_after, "found", each.jump))
    }
  }

  cautions = analysis.cautions()
  listed = listed_rows(analysis.station, analysis.episodes, cautions)
  found = analysis.found_jumps else return listed
  listed + found.map(each => found_row(analysis.station, each, cautions))
}

// A jump that several events share never passes for one event's.
spec fn is_event_row(row: [Text], station: Str, event: Event, episode: EpisodeFinding) -> Bool {
  is_row_of(row, station, event.date, event.kind.name, episode.jump)
    and if episode.jump is :kept(_) and episode.events.size > 1 {
      row[10].contains("combined with ")
    }
}

spec fn is_row_of(
  row: [Text],
  station: Str,
  date: Date,
  kind: Str,
  jump: Finding<Estimate>,
) -> Bool {
  row.size == 11 and row[0] == station and row[1] == "{date}" and row[2] == kind and match jump {
    :kept(size) =>
      row[3] == "kept" and shows(row[4..7], size.value) and shows(row[7..10], size.error)
    :dropped => row[3] == "dropped" and every at in 4..10 { row[at] == "" }
    :unmeasurable => row[3] == "unmeasurable" and every at in 4..10 { row[at] == "" }
  }
}

spec fn shows(cells: [Text], vector: Vector) -> Bool {
  cells.size == 3
    and cells[0] == number(vector.east)
    and cells[1] == number(vector.north)
    and cells[2] == number(vector.up)
}

fn listed_rows(station: Str, episodes: [EpisodeFinding], cautions: [Caution]) -> List<List<Text>> {
  claim result.size == episodes.sum(episode => episode.events.size)
  claim every episode in episodes {
    every event in episode.events {
      result.any(row => is_event_row(row, station, event, episode))
    }
  }

  var all = List<List<Text>>()
  for episode in episodes { all.append(episode_rows(station, episode, cautions)) }
  all
}

fn episode_rows(station: Str, episode: EpisodeFinding, cautions: [Caution]) -> List<List<Text>> {
  claim result.size == episode.events.size
  claim every at, event in episode.events { is_event_row(result[at], station, event, episode) }

  List.filled_by(episode.events.size, at => {
    var notes: List<Text> = episode.cautions.map(caution => caution.name)
    notes.append(station_notes(cautions, episode.jump))
    notes.append(sharing_notes(episode, at))
    event = episode.events[at]
    jump_row(station, event.date, event.kind.name, episode.jump, notes)
  })
}

// Returns the names of the station's cautions that bear on this jump.
fn station_notes(cautions: [Caution], jump: Finding<Estimate>) -> List<Text> {
  cautions
    .filter(caution => match caution {
      :short_record | :old_earthquake => false
      :unexplained_motion => jump is :kept(_)
      :short_visits => jump is not :unmeasurable
    })
    .map(caution => caution.name)
}

// Each of an episode's rows has its whole jump, which mustn't be taken for that one event's.
fn sharing_notes(episode: EpisodeFinding, at: Size) -> List<Text> {
  if episode.events.size == 1 or episode.jump is :unmeasurable { return [] }
  others = episode.events[..at] + episode.events[at + 1..]
  ["combined with " + others.map(event => "{event.date} {event.kind.name}").join(" + ")]
}

fn found_row(station: Str, found: FoundJump, cautions: [Caution]) -> List<Text> {
  own: List<Text> = if found.misdated is none { [] } else { ["misdated"] }
  notes = own + station_notes(cautions, found.jump)
  jump_row(station, found.first_day_after, "found", found.jump, notes)
}

fn jump_row(
  station: Str,
  date: Date,
  kind: Str,
  jump: Finding<Estimate>,
  notes: [Text],
) -> List<Text> {
  claim is_row_of(result, station, date, kind, jump) and result[10] == notes.join(";")

  start: List<Text> = [station, "{date}", kind, status(jump)]
  start + numbers(jump) + [notes.join(";")]
}

table status(jump: Finding<Estimate>) -> Str {
  :kept(_)      => "kept"
  :dropped      => "dropped"
  :unmeasurable => "unmeasurable"
}

fn numbers(jump: Finding<Estimate>) -> List<Text> {
  :kept(size) = jump else return List.filled(6, "")
  Axis.all.map(axis => number(size.value.along(axis)))
    + Axis.all.map(axis => number(size.error.along(axis)))
}
