// These tests run the real main on a simulated machine.
import server/scenarios { CommandResult, run_command, write_file }

const header = "station,date,east_mm,north_mm,up_mm\n"

fn with_tool(scene: fn()) {
  scenarios.run(
    main,
    autostart: false,
    files: [("p.csv", header + "A,2010-01-01,1,2,3\n"), ("e.csv", "station,date,kind\n")],
    scene,
  )
}

fn refusal(exit_code: u8, message: Str) -> CommandResult {
  CommandResult { exit_code, stderr: "groundmotion: {message}\n" }
}

test "a station's days are counted" with scenarios {
  with_tool(() => {
    expect run_command("p.csv e.csv") == CommandResult { stdout: "A: 1 days\n" }
  })
}

test "a file that can't be used is refused" with scenarios {
  with_tool(() => {
    expect run_command("x e.csv") == refusal(2, "\"x\": no such file or folder")
    write_file("p.csv", header)
    expect run_command("p.csv e.csv") == refusal(1, "p.csv: there are no positions")
    write_file("p.csv", header + "A,27/02/2010,1,2,3\n")
    expect run_command("p.csv e.csv")
      == refusal(1, "p.csv: line 2: expected a date such as 2010-02-27")
  })
}

test "an events file with a mistake is refused, and an unknown station gets a warning"
    with scenarios {
  with_tool(() => {
    write_file("e.csv", "station,date,kind\nA,2010-01-01,flood\n")
    expect run_command("p.csv e.csv")
      == refusal(1, "e.csv: line 2: the kind must be earthquake or antenna")
    write_file("e.csv", "station,date,kind\nB,2010-01-01,antenna\n")
    outcome = run_command("p.csv e.csv")
    expect outcome.exit_code == 0
    expect outcome.stderr == "groundmotion: warning: B has events but no positions\n"
  })
}
