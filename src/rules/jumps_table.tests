// The rows and notes of `--format jumps`. Each caution's own note is tested with that caution.
import server/scenarios { CommandResult, run_command, write_file }
import ../main { with_tool }
import ../synthetic { Motion, mm }
import ../tool { expect_table, first_days, moving_rows, refusal, table_header, write_files }

test "the table has one header, and each station's jump or what became of it" with scenarios {
  with_tool(() => {
    jump: List<Motion> = [:jump(20, mm(-250, -40, 12))]
    stations = moving_rows("A", first_days(41), jump)
      + moving_rows("B", first_days(41), [])
      + moving_rows("C", first_days(45)[25..], jump)
    write_files(stations, ["*,2005-01-21,earthquake"])
    expect_table([
      "A,2005-01-21,earthquake,kept,-250.00,-40.00,12.00,0.07,0.07,0.07,",
      "B,2005-01-21,earthquake,dropped,,,,,,,",
      "C,2005-01-21,earthquake,unmeasurable,,,,,,,",
    ])
  })
}

test "the table has a station's events in order of date" with scenarios {
  with_tool(() => {
    motions: List<Motion> = [:jump(14, mm(0, -3, 18)), :jump(45, mm(-80, 25, -6))]
    write_files(moving_rows("A", first_days(52), motions), [
      "A,2005-02-15,earthquake", "A,2005-04-01,antenna", "A,2005-01-15,antenna",
      "*,2005-01-31,earthquake",
    ])
    expect_table([
      "A,2005-01-15,antenna,kept,0.00,-3.00,18.00,0.06,0.06,0.06,",
      "A,2005-01-31,earthquake,dropped,,,,,,,",
      "A,2005-02-15,earthquake,kept,-80.00,25.00,-6.00,0.06,0.06,0.06,",
      "A,2005-04-01,antenna,unmeasurable,,,,,,,",
    ])
  })
}

test "a table with no rows has its header, unless a file is refused" with scenarios {
  with_tool(() => {
    write_files(moving_rows("A", first_days(15), []), ["Z,2005-01-06,antenna"])
    expect run_command("p.csv e.csv --format jumps") == CommandResult {
      stdout: table_header,
      stderr: "groundmotion: warning: Z has events but no positions\n",
    }

    write_file("e.csv", "station,date,kind\nA,2005-01-06,flood\n")
    expect run_command("p.csv e.csv --format jumps")
      == refusal(1, "e.csv: line 2: the kind must be earthquake or antenna")
  })
}

test "the table quotes a name, and has the events of a station that isn't fitted" with scenarios {
  with_tool(() => {
    jump: List<Motion> = [:jump(28, mm(4, 0, 30))]
    stations = moving_rows(`"Talca, roof"`, first_days(31), jump)
      + moving_rows("Z", first_days(32)[25..], jump)
    write_files(stations, ["*,2005-01-29,antenna"])
    expect_table([
      `"Talca, roof",2005-01-29,antenna,kept,4.00,0.00,30.00,0.08,0.08,0.08,few_days`,
      "Z,2005-01-29,antenna,unmeasurable,,,,,,,",
    ])
  })
}

test "only a kept jump notes unexplained motion, after its own cautions" with scenarios {
  with_tool(() => {
    motions: List<Motion> = [:shift(40, 51, mm(0, 0, 8)), :jump(197, mm(-60, 20, 0))]
    write_files(moving_rows("A", first_days(200), motions), [
      "A,2005-04-11,antenna", "A,2005-07-17,antenna",
    ])
    expect_table([
      "A,2005-04-11,antenna,dropped,,,,,,,",
      "A,2005-07-17,antenna,kept,-60.00,20.00,0.00,0.07,0.07,1.11,few_days;unexplained_motion",
    ])
  })
}

test "events that share a jump each get all of it, and a note that names the others"
    with scenarios {
  with_tool(() => {
    numbers = first_days(41).filter(number => not (18 <= number <= 22))
    stations = moving_rows("A", numbers, [:jump(20, mm(-250, -40, 12))])
      + moving_rows("B", numbers, [])
      + moving_rows("C", first_days(45)[25..], [])
    write_files(stations, [
      "*,2005-01-22,antenna", "*,2005-01-21,earthquake", "A,2005-01-19,earthquake",
    ])
    jump = "kept,-250.00,-40.00,12.00,0.08,0.08,0.08"
    expect_table([
      "A,2005-01-19,earthquake,{jump},combined with 2005-01-21 earthquake + 2005-01-22 antenna",
      "A,2005-01-21,earthquake,{jump},combined with 2005-01-19 earthquake + 2005-01-22 antenna",
      "A,2005-01-22,antenna,{jump},combined with 2005-01-19 earthquake + 2005-01-21 earthquake",
      "B,2005-01-21,earthquake,dropped,,,,,,,combined with 2005-01-22 antenna",
      "B,2005-01-22,antenna,dropped,,,,,,,combined with 2005-01-21 earthquake",
      "C,2005-01-21,earthquake,unmeasurable,,,,,,,",
      "C,2005-01-22,antenna,unmeasurable,,,,,,,",
    ])
  })
}

test "an event that's listed twice has two rows, which say so after their cautions" with scenarios {
  with_tool(() => {
    motions: List<Motion> = [:shift(40, 51, mm(0, 0, 8)), :jump(197, mm(-60, 20, 0))]
    write_files(moving_rows("A", first_days(200), motions), [
      "A,2005-07-17,antenna", "*,2005-07-17,antenna",
    ])
    [_, first, second] =
      run_command("p.csv e.csv --format jumps").stdout.lines() else panic("there are two rows")
    expect first == second and first.starts_with("A,2005-07-17,antenna,kept,-60.00,20.00,0.00,")
    expect first.ends_with(",few_days;unexplained_motion;combined with 2005-07-17 antenna")
  })
}

test "found jumps follow a station's events, each dated by the first used day after it"
    with scenarios {
  with_tool(() => {
    motions: List<Motion> = [:jump(30, mm(25, -10, 5)), :jump(86, mm(-12, 0, 40))]
    numbers = first_days(110).filter(number => not (85 <= number < 88))
    write_files(moving_rows("A", numbers, motions), ["A,2005-02-10,antenna"])
    expect_table(
      [
        "A,2005-02-10,antenna,dropped,,,,,,,",
        "A,2005-01-31,found,kept,25.00,-10.00,5.00,0.04,0.04,0.04,misdated",
        "A,2005-03-30,found,kept,-12.00,0.00,40.00,0.04,0.04,0.04,",
      ],
      "--find-jumps",
    )
    expect not run_command("p.csv e.csv --format jumps").stdout.contains("found")
  })
}

test "a found jump notes unexplained motion, after its own caution" with scenarios {
  with_tool(() => {
    motions: List<Motion> = [:jump(30, mm(0, 0, 40)), :slip(100, 50, mm(20, 0, 0))]
    write_files(moving_rows("A", first_days(200), motions), ["A,2005-01-11,antenna"])
    [_, _, found] = run_command("p.csv e.csv --format jumps --find-jumps").stdout.lines()
      else panic("there are two rows")
    expect found.starts_with("A,2005-01-31,found,kept,")
    expect found.ends_with(",misdated;unexplained_motion")
  })
}
