// The command: reads the options and the records, and prints the ledger.
import cli
import io
import system
import ./ledger
import ./records
import ./report
import ./units { Days, Placed, SampleSize, Tolerance, Weight }

// Prints a flock's ledger from its daily records.
data Options {
  // CSV with the columns date,deaths,culls,feed_kg,weights_g
  // and optionally shipped,shipped_kg, or - for stdin
  file: cli.FileOrDash,
  birds: Placed,                // how many birds the flock started with
  weight: Weight,               // their average weight at the start, in grams
  within: Tolerance = 10,       // a uniform bird is within this percentage of its sample's average
  min_sample: SampleSize = 10,  // a sample of fewer birds is too thin to use
  last: Days?,                  // also show the feed conversion of the last DAYS days alone
}

Options is cli.Cli {
  file as "FILE", weight as "--weight GRAMS", within as "--within PERCENT", last as "--last DAYS"
}

fn ledger_text(options: Options, input: [u8]) -> Text {
  claim never panics

  text = input.utf8() else fail NotText {}
  setup = ledger.Setup {
    placed: options.birds,
    start_weight: options.weight,
    min_sample: options.min_sample,
    tolerance: options.within,
  }

  report.render(setup, ledger.build(setup, records.parse(text)), options.last)
}

type NotText {}

NotText is Shown {
  fn text(self) -> Text { "the records aren't UTF-8 text. Save them as CSV UTF-8" }
}

fn complain(exit_code: u8, message: Str) -> u8 {
  io.report(exit_code, "flock: {system.unquoted_line(message)}")
}

fn main() -> u8 {
  options = cli.read<Options>("flock") catch e { return cli.report(e) }
  input = io.reader_or_stdin(options.file.path()).read_all() catch e { return complain(2, "{e}") }
  output = ledger_text(options, input) catch e { return complain(1, "{e}") }
  io.with_stdout(add => add(output)) catch e { return complain(3, "the ledger is incomplete: {e}") }

  0
}
