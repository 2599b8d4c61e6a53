// These tests run the real main on a simulated machine.
import server/scenarios { CommandResult, run_command }
import ./fixtures { header, settled, ten_weights }
import ./model

const broilers: [u8] = embed "../examples/broilers.csv"
const readme: [u8] = embed "../README.md"

fn with_records(rows: Str, scene: fn()) {
  scenarios.run(main, autostart: false, files: [("in.csv", header + rows)], scene)
}

// Runs the command for a flock of 100 chicks of 40 g.
fn flock(arguments: Str, input: [u8] = []) -> CommandResult {
  run_command("--birds 100 --weight 40 {arguments}", input)
}

// Runs the command on a new machine that has just these files.
pub fn run_flock(arguments: Str, input: [u8] = [], files: [(Str, [u8])] = []) -> CommandResult {
  var outcome = CommandResult {}
  scenarios.run(main, autostart: false, files: files, () => {
    outcome = run_command(arguments, input)
  })

  outcome
}

pub fn printed(stdout: Str) -> CommandResult { CommandResult { stdout } }

pub fn refused(message: Str) -> CommandResult {
  CommandResult { exit_code: 1, stderr: "flock: {message}\n" }
}

// The key that's printed under the table.
pub fn key(min_sample: Int) -> Text {
  """
    Feed, gain and FCR (feed conversion) are running figures, and gain includes the lost birds'.
    ~ is estimated between samples. n/a is unavailable: uniformity needs {min_sample} birds weighed that day,
    weight and gain need such a sample that day or later, and FCR also needs a gain above 1 mg a bird.
    """
}

// The same, for a flock that has shipped birds.
pub fn key_with_loads(min_sample: Int) -> Text {
  """
    {key(min_sample)}
    Shipped birds count at their own weight. A load of {min_sample} birds also gives a weight, but no uniformity,
    if it's at least a tenth of the birds that began its day.
    """
}

test "the ledger has a line for each day, a key and a summary" with scenarios {
  with_records(
    "2027-03-01,2,1,1.5,\n2027-03-02,0,0,2,{ten_weights}\n2027-03-03,0,0,2.25,70 90\n",
    () => {
      expect flock("in.csv").stdout == """
        Date        Deaths  Culls  Alive  Bird-days  Weighed  Uniformity  Weight g  Feed kg  Gain kg    FCR
        2027-03-01       2      1     97        100        0         n/a     ~50.0    1.500    1.000  1.500
        2027-03-02       0      0     97        197       10      80.00%      60.0    3.500    1.970  1.777
        2027-03-03       0      0     97        294        2         n/a       n/a    5.750      n/a    n/a

        {key(min_sample: 10)}

        Birds            97 alive of 100, with 2 dead and 1 culled
        Bird-days        294 through 2027-03-03
        Feed conversion  1.777 through 2027-03-02, adjusted for losses
        Uniformity       80.00% within 10% of the average on 2027-03-02

        """
    },
  )
}

test "standard input can stand in for the file" with scenarios {
  rows = "2027-03-01,2,1,1.5,\n"
  with_records(rows, () => { expect flock("-", input: header + rows) == flock("in.csv") })
}

test "a file that isn't there is named" with scenarios {
  expect run_flock("absent.csv --birds 100 --weight 40")
    == CommandResult { exit_code: 2, stderr: "flock: \"absent.csv\": no such file or folder\n" }
}

test "the grower chooses the band and the smallest sample" with scenarios {
  with_records("2027-03-01,0,0,1,{ten_weights}\n", () => {
    expect flock("in.csv --within 7.5").stdout.contains(" 60.00%")
    expect flock("in.csv --within 12").stdout.contains(" 100.00%")
    expect not flock("in.csv --min-sample 11").stdout.contains("80.00%")
  })
}

test "an option that's out of range is refused" with scenarios {
  option = each("--birds 0", "--weight 0", "--within -1", "--within 100.01", "--min-sample 1")
  with_records("", () => {
    outcome = flock("in.csv {option}")
    expect outcome.exit_code == 2 and outcome.stdout == ""
    expect outcome.stderr.contains("{option.cut(' ').0}: must be")
  })
}

test "an option with too many decimals is refused, and not rounded" with scenarios {
  option = each("--birds 1.5", "--weight 40.0004", "--within 7.125", "--min-sample 2.5")
  with_records("", () => {
    outcome = flock("in.csv {option}")
    expect outcome.exit_code == 2 and outcome.stdout == ""
    expect outcome.stderr.contains(option.cut(' ').0)
  })
}

fn indented(lines: [Str]) -> Text {
  lines.map(line => if line == "" { "" } else { "    {line}" }).join("\n")
}

test "the README's example prints what it says" with scenarios {
  with_records("", () => {
    outcome = run_command("- --birds 500 --weight 42", broilers)
    expect outcome.exit_code == 0 and outcome.stdout.lines().size == 18
    expect readme.contains(indented(outcome.stdout.lines()))
  })
}

test "the README's settled flock prints what it says" with scenarios {
  with_records("", () => {
    lines = run_command("- --birds 25000 --weight 42", settled).stdout.lines()
    expect lines.size == 56
    expect readme.contains(indented(lines[..1]) + "\n" + indented(lines[35..]))
  })
}

test "the README's last seven days print what it says" with scenarios {
  with_records("", () => {
    lines = run_command("- --birds 25000 --weight 42 --last 7", settled).stdout.lines()
    expect lines[53] == "Recent FCR       2.409 from 2027-04-05 through 2027-04-11"
    expect readme.contains(indented(lines[52..54]))

    rough = run_command("- --birds 25000 --weight 42 --last 6", settled).stdout.lines()
    expect readme.contains(indented(rough[53..54]) + "\n")
  })
}

test "the summary says why a figure is unavailable" with scenarios {
  with_records("2027-03-01,0,0,1,50 70\n2027-03-02,0,0,1,39 41\n", () => {
    expect flock("in.csv").stdout.ends_with("""
      Feed conversion  unavailable: no sample has 10 birds or more (see --min-sample)
      Uniformity       unavailable: no sample has 10 birds or more (see --min-sample)

      """)

    // The first day had a ratio, but it's out of date.
    expect flock("in.csv --min-sample 2 --within 2.5").stdout.ends_with("""
      Feed conversion  unavailable: no weight was gained through 2027-03-02
      Uniformity       100.00% within 2.5% of the average on 2027-03-02

      """)
  })
}

test "a flock may have no records yet" with scenarios {
  with_records("", () => {
    expect flock("in.csv") == CommandResult { stdout: "There are no daily records yet.\n" }
  })
}

test "the last days are a whole number, 1 or more" with scenarios {
  with_records("", () => {
    outcome = flock("in.csv --min-sample 2 --last {each("0", "-1", "1.5", "7d", "week", "")}")
    expect outcome.exit_code == 2 and outcome.stdout == "" and outcome.stderr.contains("--last")
    expect run_command("--help").stdout.contains("--last DAYS")
  })
}

fn expect_as_modeled(drawn: model.Flock) {
  with_records("", () => {
    outcome = run_command("- {drawn.options()}", drawn.csv())
    match drawn.outcome() {
      :empty => expect outcome == CommandResult { stdout: "There are no daily records yet.\n" }
      :rejected(message) => expect outcome == refused(message)
      :ledger(rows, summary) => {
        expect outcome.exit_code == 0 and outcome.stderr == ""
        [table, key, closing] = outcome.stdout.split_text("\n\n").list() else panic("three parts")
        expect table.lines()[1..].map(line => line.words().list().join(" ")) == rows
        expect key.contains("uniformity needs {drawn.min_sample()} birds")
        expect key.contains("A load of {drawn.min_sample()} birds") == drawn.has_shipped()
        expect closing == summary.join("\n") + "\n"
      }
    }
  })
}

test "all that's printed matches a model that follows each bird" (drawn: model.Flock)
    with scenarios {
  expect_as_modeled(each(drawn.unshipped(), drawn))
}

test "the model is matched too when no weights are rejected" (drawn: model.Flock) with scenarios {
  expect_as_modeled(drawn.unshipped().weighed_with_care())
}

test "the model is matched through thinnings and a final catch" (drawn: model.Flock)
    with scenarios {
  expect_as_modeled(drawn.counted_with_care(has_final_catch: each(false, true)).weighed_with_care())
}

test "the last days add the model's line, and change nothing else" (
  drawn: model.Flock,
  days: model.DayNumber,
) with scenarios {
  careful = drawn.counted_with_care(has_final_catch: each(false, true)).weighed_with_care()
  birds = each(drawn, careful, careful.unshipped())
  with_records("", () => {
    plain = run_command("- {birds.options()}", birds.csv())
    var expected = ""
    for line in plain.stdout.lines() {
      expected.add("{line}\n")
      if line.starts_with("Feed conversion  ") {
        expected.add("Recent FCR       {birds.recent(days)}\n")
      }
    }

    expect run_command("- {birds.options()} --last {days}", birds.csv())
      == CommandResult { ..plain, stdout: expected }
  })
}

test "damaged records are read or refused, and never cause a panic" (position: u16, new_byte: u8?)
    with scenarios {
  var input = concat([header, "2027-03-01,2,1,1.5,\n2027-03-02,0,0,2,{ten_weights}\n"])
  at = Int(position) % input.size
  if new_byte is some(byte) { input[at] = byte } else { input.truncate(at) }
  with_records("", () => {
    outcome = flock("-", input)
    expect (outcome.exit_code == 0 and outcome.stderr == "")
      or (outcome.exit_code == 1 and outcome.stdout == "")
  })
}
