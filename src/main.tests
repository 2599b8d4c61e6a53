// Runs the real main on a simulated machine. The tests here are of its files and options. Those of
// what it prints are in end_to_end/, by subject, and use these helpers.
import server/scenarios { CommandResult, run_command }
import ./fixtures { csv, ten_weights }

with scenarios

// Runs the command on a new machine that has just these files.
pub fn run_flock(arguments: Str, input: [u8] = [], files: [(Str, [u8])] = []) -> CommandResult {
  var outcome = CommandResult {}
  scenarios.run(main, autostart: false, files: files, () => {
    outcome = run_command(arguments, input)
  })

  outcome
}

pub fn printed(stdout: Str) -> CommandResult { CommandResult { stdout } }

pub fn refused(message: Str) -> CommandResult {
  CommandResult { exit_code: 1, stderr: "flock: {message}\n" }
}

// The key that's printed under the table.
pub fn key(min_sample: Int) -> Text {
  """
    Feed, gain and FCR (feed conversion) are running figures, and gain includes the lost birds'.
    ~ is estimated between samples. n/a is unavailable: uniformity needs {min_sample} birds weighed that day,
    weight and gain need such a sample that day or later, and FCR also needs a gain above 1 mg a bird.
    """
}

// The same, for a flock that has shipped birds.
pub fn key_with_loads(min_sample: Int) -> Text {
  """
    {key(min_sample)}
    Shipped birds count at their own weight. A load of {min_sample} birds also gives a weight, but no uniformity,
    if it's at least a tenth of the birds that began its day.
    """
}

// Where the records come from.

test "standard input can stand in for the file" {
  records = csv(["2027-03-01,2,1,1.5,"])
  from_file = run_flock("in.csv --birds 100 --weight 40", files: [("in.csv", records)])
  expect from_file.exit_code == 0
  expect run_flock("- --birds 100 --weight 40", records) == from_file
}

test "a file that isn't there is named" {
  expect run_flock("absent.csv --birds 100 --weight 40")
    == CommandResult { exit_code: 2, stderr: "flock: \"absent.csv\": no such file or folder\n" }
}

// The options.

test "the grower chooses the band and the smallest sample" {
  arguments = "- --birds 100 --weight 40"
  records = csv(["2027-03-01,0,0,1,{ten_weights}"])
  expect run_flock("{arguments} --within 7.5", records).stdout.contains(" 60.00%")
  expect run_flock("{arguments} --within 12", records).stdout.contains(" 100.00%")
  expect not run_flock("{arguments} --min-sample 11", records).stdout.contains("80.00%")
}

test "an option that's out of range is refused" {
  option = each("--birds 0", "--weight 0", "--within -1", "--within 100.01", "--min-sample 1")
  outcome = run_flock("- --birds 100 --weight 40 {option}", csv([]))
  expect outcome.exit_code == 2 and outcome.stdout == ""
  expect outcome.stderr.contains("{option.cut(' ').0}: must be")
}

test "an option with too many decimals is refused, and not rounded" {
  option = each("--birds 1.5", "--weight 40.0004", "--within 7.125", "--min-sample 2.5")
  outcome = run_flock("- --birds 100 --weight 40 {option}", csv([]))
  expect outcome.exit_code == 2 and outcome.stdout == ""
  expect outcome.stderr.contains(option.cut(' ').0)
}
