// Runs the command on generated records, beside the model in src/model.tests, and on damaged ones.
import server/scenarios { CommandResult }
import ../fixtures { csv, ten_weights }
import ../main { printed, refused, run_flock }
import ../model

with scenarios

fn expect_as_modeled(drawn: model.Flock) {
  outcome = run_flock("- {drawn.options()}", drawn.csv())
  match drawn.outcome() {
    :empty => expect outcome == printed("There are no daily records yet.\n")
    :rejected(message) => expect outcome == refused(message)
    :ledger(rows, summary) => {
      expect outcome.exit_code == 0 and outcome.stderr == ""
      [table, key, ending] = outcome.stdout.split_text("\n\n").list() else panic("three parts")
      expect table.lines()[1..].map(line => line.words().list().join(" ")) == rows
      expect key.contains("uniformity needs {drawn.min_sample()} birds")
      expect key.contains("A load of {drawn.min_sample()} birds") == drawn.has_shipped()
      expect ending == summary.join("\n") + "\n"
    }
  }
}

test "all that's printed matches a model that follows each bird" (drawn: model.Flock) {
  expect_as_modeled(each(drawn.unshipped(), drawn))
}

test "the model is matched too when no weights are rejected" (drawn: model.Flock) {
  expect_as_modeled(drawn.unshipped().weighed_with_care())
}

test "the model is matched through thinnings and a final catch" (drawn: model.Flock) {
  expect_as_modeled(drawn.counted_with_care(has_final_catch: each(false, true)).weighed_with_care())
}

test "the last days add the model's line, and change nothing else" (
  drawn: model.Flock,
  days: model.DayNumber,
) {
  careful = drawn.counted_with_care(has_final_catch: each(false, true)).weighed_with_care()
  birds = each(drawn, careful, careful.unshipped())
  plain = run_flock("- {birds.options()}", birds.csv())
  var expected = ""
  for line in plain.stdout.lines() {
    expected.add("{line}\n")
    if line.starts_with("Feed conversion  ") {
      expected.add("Recent FCR       {birds.recent(days)}\n")
    }
  }

  expect run_flock("- {birds.options()} --last {days}", birds.csv())
    == CommandResult { ..plain, stdout: expected }
}

test "damaged records are read or refused, and never cause a panic" (position: u16, new_byte: u8?) {
  var input = csv(["2027-03-01,2,1,1.5,", "2027-03-02,0,0,2,{ten_weights}"]).into_bytes()
  at = Int(position) % input.size
  if new_byte is some(byte) { input[at] = byte } else { input.truncate(at) }
  outcome = run_flock("- --birds 100 --weight 40", input)
  expect (outcome.exit_code == 0 and outcome.stderr == "")
    or (outcome.exit_code == 1 and outcome.stdout == "")
}
