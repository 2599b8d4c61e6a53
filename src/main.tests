// These tests run the real main on a simulated machine.
import server/scenarios { CommandResult, run_command }

const header = "date,deaths,culls,feed_kg,weights_g\n"

fn with_records(rows: Str, scene: fn()) {
  scenarios.run(main, autostart: false, files: [("in.csv", header + rows)], scene)
}

fn refused(message: Str) -> CommandResult {
  CommandResult { exit_code: 1, stderr: "flock: {message}\n" }
}

test "the ledger has a line for each day" with scenarios {
  with_records("2027-03-01,2,1,1.5,\n2027-03-02,0,0,2,\n", () => {
    expect run_command("in.csv").stdout == """
      Date        Deaths  Culls  Feed kg
      2027-03-01       2      1    1.500
      2027-03-02       0      0    2.000

      """
  })
}

test "standard input can stand in for the file" with scenarios {
  rows = "2027-03-01,2,1,1.5,\n"
  with_records(rows, () => {
    expect run_command("-", input: header + rows) == run_command("in.csv")
  })
}

test "records that can't be read are refused" with scenarios {
  with_records("2027-03-01,0,0,1,40,41\n", () => {
    expect run_command("in.csv")
      == refused("a row has a different number of cells than the header, on line 2")
    expect run_command("-", input: [0xff])
      == refused("the records aren't UTF-8 text. Save them as CSV UTF-8")
    expect run_command("absent.csv")
      == CommandResult { exit_code: 2, stderr: "flock: \"absent.csv\": no such file or folder\n" }
  })
}
