// sniff [--rest TIME] [PERCENT...]
//
// Exits with 0 if the threshold was found, 1 if it wasn't, 2 for a wrong command line or failed
// input or output, and 3 if a normal score from Go failed its check.
import cli
import io
import ./bench
import ./go_math { GoMath }
import ./normal { BadScore }
import ./report
import ./row { Row, Strength }
import ./staircase { Staircase }
import ./verdict { judge }

// Go's answers only get in through the function that checks them against the table.
claim never uses GoMath except [normal.score]

// Rounds are only shown and counted by the function that claims to do it fairly.
claim never uses bench.show_round except [bench.play_round]
claim never uses Staircase.record except [bench.play_round]
claim never uses bench.play_round except [bench.run_test]

// Guides a blind sniff test, and estimates the weakest dilution that a perfumer can detect.
data Options {
  strengths: List<Strength>,  // each bottle's strength (default: 10 3 1 0.3 ... 0.0003)
  rest: Duration = 2m,        // how long to rest after every ten rounds, or 0s for no rests
}

Options is cli.Cli { strengths as "PERCENT", rest as "--rest TIME" }

fn Options.row(self) -> Row {
  if @strengths.is_empty() { Row.standard() } else { Row.of(@strengths) }
}

// Returns whether the threshold was found.
fn run(row: Row, rest_time: Duration) -> Bool {
  // There's one test, and it starts with no answers.
  claim before bench.run_test(played_row, rest, stairs) {
    bench.run_test never called
      and identical(played_row, row)
      and rest == rest_time
      and stairs == Staircase.new(row)
  }

  // There's one result, and it's about the rounds as that test left them.
  claim before conclude(judged_row, stairs) {
    conclude never called
      and identical(judged_row, row)
      and last bench.run_test(_, _, played) returned _
      and stairs == played
  }

  claim if succeeds { last conclude returned was_found and result == was_found }
  claim never uses Stdout except [bench.run_test, conclude]

  var stairs = Staircase.new(row)
  bench.run_test(row, rest_time, edit stairs)
  conclude(row, stairs)
}

// Prints the score sheet and the verdict, and returns whether the threshold was found.
fn conclude(row: Row, stairs: Staircase) -> Bool {
  require stairs.tallies.size == row.strengths.size

  claim before judge(judged_row, judged) {
    judge never called and identical(judged_row, row) and judged == stairs
  }

  // What's printed is these answers and the verdict on them, and nothing else.
  spec heading = report.heading(stairs)
  spec answers = "{heading}{report.score_sheet(row, stairs.tallies)}\n".bytes
  claim if succeeds {
    last judge returned outcome
      and result == (outcome is :found(_))
      and io.printed() == answers + report.conclusion(row, outcome).bytes
  }

  // A score from Go that fails its check is never passed over, and leaves only the answers.
  claim if succeeds { normal.score never failed }
  claim if fails BadScore(_) { io.printed() == answers }

  // The answers come first, so that they aren't lost if the fit fails.
  io.write_stdout(report.heading(stairs))
  io.write_stdout("{report.score_sheet(row, stairs.tallies)}\n")

  outcome = judge(row, stairs)
  io.write_stdout(report.conclusion(row, outcome))
  outcome is :found(_)
}

fn main() -> u8 {
  // Once a test has begun, the exit code is 0 just if its threshold was found and printed, and 1
  // just if it was said not to be. Only the command line can keep a test from beginning.
  claim run never called or (result == 0) == (run returned true)
  claim run never called or (result == 1) == (run returned false)
  claim run called or (last cli.report returned code and result == code)
  claim run.calls.size <= 1
  claim never uses Stdout except [cli.read, cli.report, run]

  // The test is of the row and the rests on the command line.
  claim before run(row, rest_time) {
    last cli.read<Options> returned options
      and rest_time == options.rest
      and (options.strengths.is_empty() or is_permutation(row.strengths, options.strengths))
  }

  options = cli.read<Options>("sniff") catch e { return cli.report(e) }
  bottles = options.row() catch problem { return cli.report(cli.invalid("sniff", problem.message)) }
  was_found = run(bottles, options.rest) catch e {
    return match e {
      io.Error(problem) => io.report(2, "sniff: {problem}")
      BadScore(bad) => io.report(3, "sniff: no estimate, since {bad}")
    }
  }

  if was_found { 0 } else { 1 }
}
