// Writes the input files of a simulated run of the command, and checks what it prints. The run
// itself is `with_tool`, in main.tests.
import server/scenarios { CommandResult, run_command, write_file }
import ./helpers { date }
import ./screening { Observation }
import ./synthetic { Motion, mm, record }

pub const header = "station,date,east_mm,north_mm,up_mm\n"

pub fn write_files(position_rows: Str, event_rows: [Str]) {
  write_file("p.csv", header + position_rows)
  write_file("e.csv", "station,date,kind\n" + event_rows.join("\n"))
}

pub fn rows(observations: [Observation], name: Str = "CONZ") -> Text {
  observations
    .map(each => {
      "{name},{each.date},{each.position.east},{each.position.north},{each.position.up}\n"
    })
    .join("")
}

// Returns the rows of a station that moves east by 0.08 mm a day, and has these motions too. Its
// days are counted from 2005-01-01, and it has no noise but the rounding of east to 0.01 mm.
pub fn moving_rows(name: Str, numbers: [Int], motions: [Motion]) -> Text {
  moved = record(1 + numbers[numbers.size - 1], motions, noise: 0)
  observations = numbers.map(number => {
    at = moved[number].position
    Observation {
      date: date("2005-01-01").plus_days(number) else panic("a test's day is in range"),
      position: mm((100 * (0.08 * F64(number) + at.east)).round() / 100, at.north, at.up),
    }
  })

  rows(observations, name)
}

// Puts a station away from its origin from the first day on.
pub const off_origin = Motion.jump(0, mm(0, 5, -2))

pub fn first_days(count: Size, apart: Int = 1) -> List<Int> {
  List.filled_by(count, at => at * apart)
}

// Returns the days from the first of each pair to the last.
pub fn days_in(spans: [(Int, Int)]) -> List<Int> {
  spans.flat_map(((first, last)) => List.filled_by(last - first + 1, at => first + at))
}

pub fn expect_report(stdout: Str, options: Str = "") {
  expect run_command("p.csv e.csv {options}") == CommandResult { stdout }
}

pub const table_header =
  "station,date,kind,status,east_mm,north_mm,up_mm,east_error_mm,north_error_mm,up_error_mm,notes\n"

pub fn expect_table(table_rows: [Str], options: Str = "") {
  expect_report(
    table_header + table_rows.map(row => "{row}\n").join(""),
    "--format jumps {options}",
  )
}

pub fn refusal(exit_code: u8, message: Str) -> CommandResult {
  CommandResult { exit_code, stderr: "groundmotion: {message}\n" }
}
