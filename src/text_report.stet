// The report that a person reads.
import ./analysis { Analysis, Caution, reliable_years }
import ./axes { Axis, Vector }
import ./findings { EpisodeFinding, Finding, FittedCurve, FoundJump, JumpCaution }
import ./model { Estimate }
import ./screening { Exclusion }
import ./stretches { Stretch }

const label_width = 30
const value_width = 10
const error_width = 9

const dropped_note = "dropped: it adds too little"
const unmeasurable_note = "not measurable from this record"

pub fn write(analysis: Analysis) -> Text {
  // Each excluded day has a line with its reason, and each episode has one that names its events.
  claim every day in analysis.excluded { result.contains("  {day.date}  {day.reason.title}\n") }
  claim every episode in analysis.episodes { result.contains("  {heading(episode)}\n") }

  all_lines(analysis).map(line => "{line}\n").join("")
}

fn all_lines(analysis: Analysis) -> List<Text> {
  claim every day in analysis.excluded { result.has("  {day.date}  {day.reason.title}") }
  claim every episode in analysis.episodes { result.has("  {heading(episode)}") }

  overview(analysis)
    + events_section(analysis.episodes)
    + found_section(analysis)
    + unexplained_section(analysis)
    + excluded_section(analysis.excluded)
}

fn overview(analysis: Analysis) -> List<Text> {
  (used, excluded) = (analysis.used.size, analysis.excluded.size)
  lines: List<Text> = [
    "Station {analysis.station}, {analysis.first_day} to {analysis.last_day}",
    "Days: {used} used, {excluded} excluded, {analysis.missing_days()} missing",
    "",
  ]

  lines + steady_motion(analysis)
}

fn events_section(episodes: [EpisodeFinding]) -> List<Text> {
  claim every episode in episodes { result.has("  {heading(episode)}") }

  section("Events", episodes.flat_map(episode => episode_lines(episode)))
}

fn found_section(analysis: Analysis) -> List<Text> {
  if analysis.speed is none { return [] }
  found = analysis.found_jumps else return []
  section("Found jumps", found.flat_map(each => found_lines(each)))
}

fn unexplained_section(analysis: Analysis) -> List<Text> {
  if analysis.speed is none { return [] }
  section("Unexplained motion", analysis.unexplained.flat_map(each => stretch_lines(each)))
}

fn excluded_section(excluded: [Exclusion]) -> List<Text> {
  claim every day in excluded { result.has("  {day.date}  {day.reason.title}") }

  section("Excluded days", excluded.map(day => "{day.date}  {day.reason.title}"))
}

fn section(title: Str, lines: [Text]) -> List<Text> {
  claim every line in lines { result.has("  {line}") }

  var all: List<Text> = ["", if lines.is_empty() { "{title}: none" } else { title }]
  all.append(lines.map(line => "  {line}"))
  all
}

fn steady_motion(analysis: Analysis) -> List<Text> {
  speed = analysis.speed else return ["Not fitted: there are too few usable days."]
  var lines: List<Text> = [
    row("Motion", columns(axis => (axis.name, ""))),
    row("  speed (mm/year)", estimate_columns(speed)),
  ]

  for each in analysis.seasons {
    sway = describe(each.sway, kept => vector_columns(kept.amplitude))
    lines.push(row("  {each.season.name} sway (mm)", sway))
  }

  lines + analysis.cautions().map(caution => "  Caution: {explain(caution)}")
}

fn explain(caution: Caution) -> Text {
  match caution {
    :short_record => "under {reliable_years} years is too short for a reliable long-term speed."
    :old_earthquake =>
      "settling from an earthquake long before the record may be part of the speed."
    :unexplained_motion => "the unexplained motion below may bias the speed and the other terms."
    :short_visits =>
      "events cut the record into short visits, so the speed and jumps may be far out."
  }
}

fn heading(episode: EpisodeFinding) -> Text {
  claim every event in episode.events { result.contains("{event.date} {event.kind.title}") }

  episode.events.map(event => "{event.date} {event.kind.title}").join(" + ")
}

fn episode_lines(episode: EpisodeFinding) -> List<Text> {
  claim result.has(heading(episode))

  var lines: List<Text> = [heading(episode)]
  label = if episode.events.size > 1 { "combined jump (mm)" } else { "jump (mm)" }
  lines.push(detail_row(label, match (episode.last_day_before, episode.first_day_after) {
    (none, some(_)) => "not measurable: before the record"
    (some(_), none) => "not measurable: after the record"
    else => describe(episode.jump, size => estimate_columns(size))
  }))

  lines.append(episode.cautions.map(caution => "  Caution: {explain_jump(caution)}"))
  settling = episode.settling else return lines
  lines + match settling {
    :kept(kept) => kept.curves.flat_map(curve => curve_lines(curve))
    :dropped => [detail_row("settling (mm)", dropped_note)]
    :unmeasurable => [detail_row("settling (mm)", unmeasurable_note)]
  }
}

table explain_jump(caution: JumpCaution) -> Str {
  :few_days        => "one or two days decide this jump, so check them."
  :unseen_settling => "a gap hides any early settling, so the jump may be far out."
  :outliers_beside => "outliers lie beside this event, so check for a wrong date or a second step."
}

fn curve_lines(curve: FittedCurve) -> List<Text> {
  [
    detail_row("settling (mm)", estimate_columns(curve.amplitude)),
    "    times log(1 + days since {curve.earthquake.date} / {curve.time_constant_days.to_fixed(1)})",
  ]
}

fn found_lines(found: FoundJump) -> List<Text> {
  lines: List<Text> = [
    "between {found.last_day_before} and {found.first_day_after}",
    detail_row("jump (mm)", describe(found.jump, size => estimate_columns(size))),
  ]

  event = found.misdated else return lines
  lines + ["  Caution: the {event.kind.title} of {event.date} may be misdated."]
}

fn stretch_lines(stretch: Stretch) -> List<Text> {
  days = stretch.days_observed.with_noun("day", "days")
  [
    "{stretch.first_day} to {stretch.last_day}, {days} observed",
    detail_row("peak on {stretch.peak.date} (mm)", vector_columns(stretch.peak.offset)),
  ]
}

fn describe<T: Owned>(finding: Finding<T>, describe_kept: fn(T) -> Text) -> Text {
  match finding {
    :kept(value) => describe_kept(value)
    :dropped => dropped_note
    :unmeasurable => unmeasurable_note
  }
}

fn row(label: Str, rest: Str) -> Text { label.pad_end(label_width) + rest.trim_end() }

// This lines up with `row` once its section has indented it.
fn detail_row(label: Str, rest: Str) -> Text {
  "  " + label.pad_end(label_width - 4) + rest.trim_end()
}

// Each axis has a value, and a note that follows it.
fn columns(cell: fn(Axis) -> (Text, Text)) -> Text {
  Axis.all
    .map(axis => {
      (value, note) = cell(axis)
      value.pad_start(value_width) + note.pad_end(error_width)
    })
    .join(" ")
}

fn vector_columns(vector: Vector) -> Text { columns(axis => (number(vector.along(axis)), "")) }

fn estimate_columns(estimate: Estimate) -> Text {
  columns(axis => (number(estimate.value.along(axis)), " +- {number(estimate.error.along(axis))}"))
}

// Rounding first keeps a tiny negative number from printing as -0.00.
pub fn number(millimeters: F64) -> Text { millimeters.round_to(2).to_fixed(2) }
