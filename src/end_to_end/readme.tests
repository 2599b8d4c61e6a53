// The README's examples print what it shows.
import server/scenarios
import ../fixtures { settled }
import ../main { run_flock }

with scenarios

const broilers: Str = embed "../../examples/broilers.csv"
const readme: Str = embed "../../README.md"

fn indented(lines: [Str]) -> Text {
  lines.map(line => if line == "" { "" } else { "    {line}" }).join("\n")
}

test "the README's example prints what it says" {
  outcome = run_flock("- --birds 500 --weight 42", broilers)
  expect outcome.exit_code == 0 and outcome.stdout.lines().size == 18
  expect readme.contains(indented(outcome.stdout.lines()))
}

test "the README's settled flock prints what it says" {
  lines = run_flock("- --birds 25000 --weight 42", settled).stdout.lines()
  expect lines.size == 56
  expect readme.contains(indented(lines[..1]) + "\n" + indented(lines[35..]))
}

test "the README's last seven days print what it says" {
  lines = run_flock("- --birds 25000 --weight 42 --last 7", settled).stdout.lines()
  expect lines[53] == "Recent FCR       2.409 from 2027-04-05 through 2027-04-11"
  expect readme.contains(indented(lines[52..54]))

  rough = run_flock("- --birds 25000 --weight 42 --last 6", settled).stdout.lines()
  expect readme.contains(indented(rough[53..54]) + "\n")
}
