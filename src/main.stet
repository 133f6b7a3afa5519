// sniff [--rest TIME] [PERCENT...]
//
// Exits with 0 if the threshold was found, 1 if it wasn't, 2 for a wrong command line or failed
// input or output, and 3 if a normal score from Go failed its check.
import cli
import io
import ./bench
import ./go_math { GoMath }
import ./normal { BadScore }
import ./report
import ./row { Row, Strength }
import ./staircase { Staircase }
import ./verdict { judge }

// Go's answers only get in through the function that checks them against the table.
claim never uses GoMath except [normal.score]

// Guides a blind sniff test, and estimates the weakest dilution that a perfumer can detect.
data Options {
  strengths: List<Strength>,  // each bottle's strength (default: 10 3 1 0.3 ... 0.0003)
  rest: Duration = 2m,        // how long to rest after every ten rounds, or 0s for no rests
}

Options is cli.Cli { strengths as "PERCENT", rest as "--rest TIME" }

fn Options.row(self) -> Row {
  if @strengths.is_empty() { Row.standard() } else { Row.of(@strengths) }
}

// Returns whether the threshold was found.
fn run(row: Row, rest_time: Duration) -> Bool {
  var stairs = Staircase.new(row)
  bench.run_test(row, rest_time, edit stairs)

  // The answers come first, so that they aren't lost if the fit fails.
  ending = if stairs.is_over() { "The test is over" } else { "The test was stopped" }
  io.write_stdout("\n{ending} after {stairs.rounds.with_noun("round", "rounds")}.\n\n")
  io.write_stdout("{report.score_sheet(row, stairs.tallies)}\n")

  outcome = judge(row, stairs)
  io.write_stdout(report.conclusion(row, outcome))
  outcome is :found(_)
}

fn main() -> u8 {
  options = cli.read<Options>("sniff") catch e { return cli.report(e) }
  bottles = options.row() catch problem { return cli.report(cli.invalid("sniff", problem.message)) }
  was_found = run(bottles, options.rest) catch e {
    return match e {
      io.Error(problem) => io.report(2, "sniff: {problem}")
      BadScore(bad) => io.report(3, "sniff: no estimate, since {bad}")
    }
  }

  if was_found { 0 } else { 1 }
}
