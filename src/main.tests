// These tests run the real main on a simulated machine.
import server/scenarios { CommandResult, run_command }

const header = "date,deaths,culls,feed_kg,weights_g\n"

fn with_records(rows: Str, scene: fn()) {
  scenarios.run(main, autostart: false, files: [("in.csv", header + rows)], scene)
}

// Runs the command for a flock of 100.
fn flock(arguments: Str, input: [u8] = []) -> CommandResult {
  run_command("--birds 100 {arguments}", input)
}

fn refused(message: Str) -> CommandResult {
  CommandResult { exit_code: 1, stderr: "flock: {message}\n" }
}

test "the ledger has a line for each day" with scenarios {
  with_records("2027-03-01,2,1,1.5,\n2027-03-02,0,0,2,\n", () => {
    expect flock("in.csv").stdout == """
      Date        Deaths  Culls  Alive  Bird-days
      2027-03-01       2      1     97        100
      2027-03-02       0      0     97        197

      """
  })
}

test "standard input can stand in for the file" with scenarios {
  rows = "2027-03-01,2,1,1.5,\n"
  with_records(rows, () => { expect flock("-", input: header + rows) == flock("in.csv") })
}

test "records that can't be read are refused" with scenarios {
  with_records("2027-03-01,0,0,1,40,41\n", () => {
    expect flock("in.csv")
      == refused("a row has a different number of cells than the header, on line 2")
    expect flock("-", input: [0xff])
      == refused("the records aren't UTF-8 text. Save them as CSV UTF-8")
    expect flock("absent.csv")
      == CommandResult { exit_code: 2, stderr: "flock: \"absent.csv\": no such file or folder\n" }
  })
}

test "an impossible record is rejected with its date, and no ledger is printed" with scenarios {
  with_records("2027-03-01,90,0,1,\n2027-03-02,6,5,1,\n", () => {
    expect flock("in.csv")
      == refused("2027-03-02: 6 dead and 5 culled is more than the 10 alive that day")
    expect flock("-", input: header + "2027-03-01,0,0,1,\n2027-03-03,0,0,1,\n") == refused(
      "2027-03-03: this record follows 2027-03-01, but there must be one for each day, in order"
    )
  })
}
