// The command: it reads the files and prints the report.
import cli
import io
import system
import ./analysis { analyze }
import ./daily_report
import ./events
import ./json_report
import ./positions
import ./tables { InvalidInput }
import ./text_report

// Separates each station's movement into drift, seasonal sway, jumps and settling.
data Options {
  positions: cli.File,     // CSV with the columns station, date, east_mm, north_mm and up_mm
  events: cli.File,        // CSV with the columns station, date and kind (earthquake or antenna)
  format: Format = :text,  // daily is CSV with the parts of each day's position
}

type Format = text | json | daily

Options is cli.Cli {
  positions as "POSITIONS", events as "EVENTS", format as "--format"
}

// The ways that a run can fail. Each one holds the message for the user.
type Failure = invalid_input(Text) | read_failed(Text) | write_failed(Text)

fn load<T: Owned>(file: cli.File, parse: fn(Str) -> T fails InvalidInput) -> T {
  text = io.read_text(file.path()) catch e { fail Failure.read_failed("{e}") }
  parse(text) catch e {
    fail Failure.invalid_input("{file.text()}: line {e.line}: {e.problem}")
  }
}

fn print(text: Str) {
  io.with_stdout(add => add(text)) catch e {
    fail Failure.write_failed("the output is incomplete: {e}")
  }
}

fn run(options: Options) {
  stations = load(options.positions, text => positions.parse(text))
  if stations.is_empty() {
    fail Failure.invalid_input("{options.positions.text()}: there are no positions")
  }

  listings = load(options.events, text => events.parse(text))
  for name in events.unknown_stations(listings, stations.map(station => station.name)) {
    io.print_error("groundmotion: warning: {name} has events but no positions")
  }

  for at, station in stations {
    analysis = analyze(station, events.at_station(listings, station.name))
    print(match options.format {
      :text => (if at == 0 { "" } else { "\n" }) + text_report.write(analysis)
      :json => json_report.write(analysis)
      :daily => (if at == 0 { daily_report.header() } else { "" }) + daily_report.write(analysis)
    })
  }
}

fn report_error(exit_code: u8, message: Str) -> u8 {
  io.report(exit_code, "groundmotion: {system.unquoted_line(message)}")
}

fn main() -> u8 {
  options = cli.read<Options>("groundmotion") catch e { return cli.report(e) }
  run(options) catch failure {
    return match failure {
      :invalid_input(message) => report_error(1, message)
      :read_failed(message) => report_error(2, message)
      :write_failed(message) => report_error(3, message)
    }
  }

  0
}
