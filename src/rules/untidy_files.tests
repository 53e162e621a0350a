// Every format accounts for each day and event of the input, as plain_network.tests says it must.
import json
import server/scenarios { run_command, write_file }
import ../main { with_tool }
import ../plain_network { Expected, Name, Network }
import ../screening { Reason }
import ../synthetic { day }

test "every format has each day and event of untidy files, as a plain model does" (network: Network)
    with scenarios {
  with_tool(() => {
    write_file("p.csv", network.positions_file())
    write_file("e.csv", network.events_file())
    runs =
      ["text", "json", "daily", "jumps"].map(format => run_command("p.csv e.csv --format {format}"))
    expect runs.all(each => each.exit_code == 0 and each.stderr == "")
    stations = runs[1].stdout.lines().map(line => json.decode<JsonStation>(line))
    cautions =
      stations.flat_map(each => each.cautions + each.episodes.flat_map(group => group.cautions))
    expect cautions.size == runs[0].stdout.count("Caution:")
    for name in Name.all {
      expected = network.expected(name, runs[2].stdout)
      check_text(runs[0].stdout, name, expected)
      check_json(runs[1].stdout, name, expected)
      check_daily(runs[2].stdout, name, expected)
      check_jumps(runs[3].stdout, name, expected)
    }
  })
}

fn check_text(output: Str, name: Name, expected: Expected) {
  [report] = output.split_text("Station ").filter(each => each.starts_with("{name.name},"))
    else panic("it has one report")
  excluded = expected.days.filter(each => each.status != "used")
  missing =
    expected.days[expected.days.size - 1].number - expected.days[0].number + 1 - expected.days.size
  expect report.lines()[1]
    == "Days: {expected.days.size - excluded.size} used, {excluded.size} excluded, {missing} missing"

  listed =
    excluded.map(each => "  {day(each.number)}  {Reason.from_name(each.status)?.title else "?"}")
  expect dated_lines(report, "Excluded days") == listed

  headings = expected.groups.map(group => {
    "  " + group.map(((on, kind)) => "{on} {kind.replace("antenna", "antenna change")}").join(" + ")
  })

  expect dated_lines(report, "Events") == headings
  expect report.count("  combined jump (mm)") == expected.groups.count(group => group.size > 1)
  expect report.count("  jump (mm)") == expected.groups.count(group => group.size == 1)
  expect report.count("  settling (mm)")
    == expected.groups.count(group => group.any(((_, kind)) => kind == "earthquake"))
}

// Returns the lines of one section that begin with a date.
fn dated_lines(report: Str, title: Str) -> List<Text> {
  section = report.split_text("\n\n").first_where(each => each.starts_with(title))
    else panic("every section is there")
  section.lines().filter(line => line.starts_with("  20")).map(line => copy line)
}

data JsonDay { date: Text, reason: Text }
data JsonEvent { date: Text, kind: Text }
data JsonEpisode { events: List<JsonEvent>, cautions: List<Text> }

data JsonStation {
  station: Text,
  days_used: Int,
  cautions: List<Text>,
  episodes: List<JsonEpisode>,
  excluded: List<JsonDay>,
}

JsonStation is json.Json

fn check_json(output: Str, name: Name, expected: Expected) {
  stations = output.lines().map(line => json.decode<JsonStation>(line))
  [found] = stations.filter(each => each.station == name.name) else panic("it has one line")
  excluded = expected.days.filter(each => each.status != "used")
  expect found.days_used == expected.days.size - excluded.size
  expect found.excluded
    == excluded.map(each => JsonDay { date: "{day(each.number)}", reason: each.status })
  expect found.episodes.map(episode => episode.events.map(each => (copy each.date, copy each.kind)))
    == expected.groups
}

fn check_daily(output: Str, name: Name, expected: Expected) {
  found = output.lines().filter(line => line.starts_with("{name.name},"))
  expect found.size == expected.days.size
  for at, each in expected.days {
    cells = found[at].split(',').list()
    observed = if each.status == "used" { "{each.east} 2.000 3.000" } else { "  " }
    expect "{cells[1]} {cells[2]}" == "{day(each.number)} {each.status}"
    expect "{cells[3]} {cells[9]} {cells[15]}" == observed
  }
}

fn check_jumps(output: Str, name: Name, expected: Expected) {
  found = output.lines().filter(line => line.starts_with("{name.name},"))
  used = expected.days.filter(each => each.status == "used").map(each => "{day(each.number)}")
  var at = 0
  for group in expected.groups {
    is_inside = used.any(on => on < group[0].0) and used.any(on => on > group[0].0)
    jump = found[at].split(',').list()[3..10]
    for (on, kind) in group {
      cells = found[at].split(',').list()
      expect cells.size == 11 and cells[1] == on and cells[2] == kind and cells[3..10] == jump
      expect (cells[3] == "unmeasurable") == not is_inside
      expect cells[10].contains("combined with") == (is_inside and group.size > 1)
      at += 1
    }
  }

  expect at == found.size
}
