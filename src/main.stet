// The command: it reads the files and prints the report.
import cli
import io
import system
import ./analysis { Analysis, analyze }
import ./daily_report
import ./events { Listing }
import ./json_report
import ./jumps_report
import ./positions { Station }
import ./tables { InvalidInput }
import ./text_report

// Separates each station's movement into drift, seasonal sway, jumps and settling.
data Options {
  positions: cli.File,     // CSV with the columns station, date, east_mm, north_mm and up_mm
  events: cli.File,        // CSV with the columns station, date and kind (earthquake or antenna)
  format: Format = :text,  // daily is CSV with each day's parts, and jumps with each event's jump
  find_jumps: Bool,        // also look for jumps that no listed event explains
}

type Format = text | json | daily | jumps

Options is cli.Cli {
  positions as "POSITIONS", events as "EVENTS", format as "--format", find_jumps as "--find-jumps"
}

// The ways that a run can fail. Each one holds the message for the user.
type Failure = invalid_input(Text) | read_failed(Text) | write_failed(Text)

fn load<T: Owned>(file: cli.File, parse: fn(Str) -> T fails InvalidInput) -> T {
  text = io.read_text(file.path()) catch e { fail Failure.read_failed("{e}") }
  parse(text) catch e {
    fail Failure.invalid_input("{file.text()}: line {e.line}: {e.problem}")
  }
}

fn print(text: Str) {
  io.with_stdout(add => add(text)) catch e {
    fail Failure.write_failed("the output is incomplete: {e}")
  }
}

fn run(options: Options) {
  claim before print_reports(stations, _, _, _) {
    last positions.parse returned parsed and identical(parsed, stations)
  }

  claim before print_reports(_, listings, _, _) {
    last events.parse returned parsed and parsed == listings
  }

  claim before print_reports(_, _, _, finds_jumps) { finds_jumps == options.find_jumps }
  claim if succeeds { print_reports returned _ }

  stations = load(options.positions, text => positions.parse(text))
  if stations.is_empty() {
    fail Failure.invalid_input("{options.positions.text()}: there are no positions")
  }

  listings = load(options.events, text => events.parse(text))
  for name in events.unknown_stations(listings, stations.map(station => station.name)) {
    io.print_error("groundmotion: warning: {name} has events but no positions")
  }

  print_reports(stations, listings, options.format, options.find_jumps)
}

fn print_reports(stations: [Station], listings: [Listing], format: Format, finds_jumps: Bool) {
  // Each station is analyzed with its own events, and its whole report is printed, once and in
  // order.
  claim before analyze(station, its_events, is_searched) {
    print.calls.size < stations.size
      and identical(station, stations[print.calls.size])
      and its_events == events.at_station(listings, station.name)
      and is_searched == finds_jumps
  }

  claim before print(text) {
    analyze.calls.size == print.calls.size + 1
      and last analyze returned analysis
      and text.ends_with(report(analysis, format))
  }

  claim if succeeds { print.calls.size == stations.size }

  for at, station in stations {
    analysis = analyze(station, events.at_station(listings, station.name), finds_jumps)
    print(preamble(format, at == 0) + report(analysis, format))
  }
}

fn preamble(format: Format, is_first: Bool) -> Text {
  match format {
    :text if not is_first => "\n"
    :daily if is_first => daily_report.header()
    :jumps if is_first => jumps_report.header
    else => ""
  }
}

fn report(analysis: Analysis, format: Format) -> Text {
  match format {
    :text => text_report.write(analysis)
    :json => json_report.write(analysis)
    :daily => daily_report.write(analysis)
    :jumps => jumps_report.write(analysis)
  }
}

fn report_error(exit_code: u8, message: Str) -> u8 {
  io.report(exit_code, "groundmotion: {system.unquoted_line(message)}")
}

fn main() -> u8 {
  options = cli.read<Options>("groundmotion") catch e { return cli.report(e) }
  run(options) catch failure {
    return match failure {
      :invalid_input(message) => report_error(1, message)
      :read_failed(message) => report_error(2, message)
      :write_failed(message) => report_error(3, message)
    }
  }

  0
}
