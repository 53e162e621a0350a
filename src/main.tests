// These tests run the real main on a simulated machine.
import json
import server/scenarios { CommandResult, run_command, write_file }
import ./synthetic { mm, record }
import ./tool { header, refusal, rows }

pub fn with_tool(scene: fn()) {
  scenarios.run(
    main,
    autostart: false,
    files: [("p.csv", header + "A,2010-01-01,1,2,3\n"), ("e.csv", "station,date,kind\n")],
    scene,
  )
}

// The record has no noise, so each size in the report is the one that went in.
fn write_sample() {
  all = record(
    1100,
    [
      :speed(mm(33, 19, -2)),
      :annual(mm(1, 2, 6)),
      :jump(410, mm(-2900, -680, -40)),
      :settling(410, 17, mm(-80, -9, 12)),
      :jump(412, mm(0, 0, 10)),
      :jump(800, mm(0, 0, 15)),
    ],
    noise: 0,
  )

  write_file(
    "p.csv",
    header + rows(all[..410] + all[415..]) + "CONZ,2013-01-05,,,\nNEW,2013-01-01,1,2,3\n",
  )
  write_file(
    "e.csv",
    """
      station,date,kind
      *,2011-02-15,earthquake
      CONZ,2011-02-17,antenna
      CONZ,2012-03-11,antenna
      CONZ,2012-08-01,earthquake
      CONZ,1960-05-22,earthquake
      CONZ,2020-01-01,antenna
      """,
  )
}

const sample_report: [u8] = embed "../test/sample_report.txt"

test "the whole report" with scenarios {
  with_tool(() => {
    write_sample()
    expect run_command("p.csv e.csv") == CommandResult { stdout: sample_report.utf8_lossy() }
  })
}

test "a file that can't be used is refused" with scenarios {
  with_tool(() => {
    expect run_command("x e.csv") == refusal(2, "\"x\": no such file or folder")
    expect run_command("p.csv x") == refusal(2, "\"x\": no such file or folder")
    write_file("p.csv", header + "A,2005-01-01,1,2,3\nA,2005-02-30,1,2,3\n")
    expect run_command("p.csv e.csv")
      == refusal(1, "p.csv: line 3: expected a date such as 2010-02-27")
    write_file("p.csv", header)
    expect run_command("p.csv e.csv") == refusal(1, "p.csv: there are no positions")
    write_file("p.csv", header + "A,27/02/2010,1,2,3\n")
    expect run_command("p.csv e.csv")
      == refusal(1, "p.csv: line 2: expected a date such as 2010-02-27")
  })
}

test "an events file with a mistake is refused, and an unknown station gets a warning"
    with scenarios {
  with_tool(() => {
    write_file("e.csv", "station,date,kind\nA,2010-01-01,flood\n")
    expect run_command("p.csv e.csv")
      == refusal(1, "e.csv: line 2: the kind must be earthquake or antenna")
    write_file("e.csv", "station,date,kind\nB,2010-01-01,antenna\n")
    outcome = run_command("p.csv e.csv")
    expect outcome.exit_code == 0
    expect outcome.stderr == "groundmotion: warning: B has events but no positions\n"
  })
}

test "the daily format has a row for each day that was supplied, and no others" with scenarios {
  with_tool(() => {
    write_sample()
    output = run_command("p.csv e.csv --format daily").stdout
    lines = output.lines()
    expect lines.size == 1 + 1096 + 1
    expect lines[0].starts_with("station,date,status,east_observed_mm,east_drift_mm,east_sway_mm,")
    expect lines[410].starts_with("CONZ,2011-02-14,used,")
    expect lines[411].starts_with("CONZ,2011-02-20,used,")
    expect lines[796] == "CONZ,2012-03-11,event_day" + ",".repeat(18)
    expect lines[1097] == "NEW,2013-01-01,too_few_days" + ",".repeat(18)

    // On day 415, the parts are the speed times 415 / 365.25, the sway, the jump and the settling's
    // amplitude times log(1 + 5 / 17).
    east = [-2882.172, 37.495, 0.960, -2900, -20.626, 0]
    north = [-658.813, 21.588, 1.920, -680, -2.320, 0]
    up = [-23.419, -2.272, 5.760, -30, 3.094, 0]
    cells = lines[411].split(',').list()[3..].map(cell => cell.to_float() else panic("a number"))
    for at, expected in east[..] + north + up { expect (cells[at] - expected).abs() < 0.005 }
  })
}

test "the JSON format has a line for each station" with scenarios {
  with_tool(() => {
    write_sample()
    output = run_command("p.csv e.csv --format json").stdout
    [fitted, unfitted] = output.lines() else panic("there are two stations")
    conz = json.parse(fitted)
    expect (conz.at("speed").at("value").at("east").float() - 33).abs() < 0.01
    combined = conz.at("episodes").item(1)
    expect combined.at("events").item(1).at("kind").text() == "antenna"
    expect combined.at("jump").at("status").text() == "kept"
    expect (combined.at("jump").at("value").at("up").float() + 30).abs() < 0.01
    expect combined.at("settling").at("status").text() == "kept"
    curve = combined.at("settling").at("curves").item(0)
    expect curve.at("earthquake").at("date").text() == "2011-02-15"
    expect (curve.at("time_constant_days").float() - 17).abs() < 0.01
    expect (curve.at("amplitude").at("value").at("east").float() + 80).abs() < 0.01
    expect conz.at("episodes").item(3).at("jump").at("status").text() == "dropped"
    expect unfitted.contains(`"excluded":[{"date":"2013-01-01","reason":"too_few_days"}]`)
    expect not unfitted.contains("speed")
  })
}
