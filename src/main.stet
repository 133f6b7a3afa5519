// sniff [--rest TIME] [--record FILE] [PERCENT...]
// sniff [--rest TIME] --resume FILE
// sniff --report FILE
//
// Exits with 0 if the threshold was found, 1 if it wasn't, 2 for a wrong command line, a record
// that can't be used or failed input or output, and 3 if a normal score from Go failed its check.
import cli
import io
import zone
import ./bench { Bench }
import ./combining { Outcome, combine }
import ./go_math { GoMath }
import ./normal { BadScore }
import ./record { Damage, Entry }
import ./recording { Recorder, Refusal }
import ./repeating { find_originals }
import ./report
import ./row { Row, Strength }
import ./screen
import ./sitting { Sitting }
import ./staircase { Staircase }
import ./verdict { judge }

// Go's answers only get in through the function that checks them against the table.
claim never uses GoMath except [normal.score]

// Rounds are only shown and counted by the function that claims to do it fairly, or counted again
// for a fix or from a record.
claim never uses screen.show_round except [Bench.play_round]
claim never uses Staircase.count_answer except [Sitting.answer]
claim never uses Sitting.answer except [Bench.play_round, record.replay_round, Sitting.fix]
claim never uses Sitting.fix except [Bench.fix_pick, record.replay_fix]
claim never uses Bench.play_round except [Bench.run_test]
claim never uses Bench.fix_pick except [Bench.run_test]

// No file is changed, except by adding a line to the end of a record.
claim never uses files except [files.read, io.open_appender, io.Appender.add, io.Appender.sync]
claim never uses io.Appender.add except [Recorder.add_line]

// Guides a blind sniff test, and estimates the weakest dilution that a perfumer can detect.
data Options {
  strengths: List<Strength>,  // each bottle's strength (default: 10 3 1 0.3 ... 0.0003)
  rest: Duration = 2m,        // how long to rest after every ten rounds, or 0s for no rests
  record: cli.File?,          // add the test to this record, answer by answer
  resume: cli.File?,          // go on with the last sitting in this record
  report: cli.File?,          // give the result of each sitting in this record, and combine them
}
  where [record is not none, resume is not none, report is not none].count(is_given => is_given)
      <= 1, "give only one of --record, --resume and --report",
    strengths.is_empty() or resume is none, "--resume takes its bottles from the record",
    strengths.is_empty() or report is none, "--report takes its bottles from the record"

Options is cli.Cli {
  strengths as "PERCENT",
  rest as "--rest TIME",
  record as "--record FILE",
  resume as "--resume FILE",
  report as "--report FILE"
}

fn Options.row(self) -> Row {
  if @strengths.is_empty() { Row.standard() } else { Row.of(@strengths) }
}

// Returns whether the threshold was found.
fn run(start: Sitting, rest_time: Duration, take recorder: Recorder?) -> Bool {
  // There's one test, and it goes on from the answers that it starts with.
  claim before Bench.run_test(bench, rest) {
    Bench.run_test never called
      and identical(bench.sitting.row, start.row)
      and rest == rest_time
      and bench.sitting.stairs == start.stairs
      and (bench.recorder is none) == (old recorder is none)
  }

  // There's one result, and it's about the rounds as that test left them.
  claim before conclude(judged_row, stairs) {
    conclude never called
      and identical(judged_row, start.row)
      and last Bench.run_test(played, _) returned _
      and stairs == played.sitting.stairs
  }

  claim if succeeds { last conclude returned was_found and result == was_found }
  claim never uses Stdout except [Bench.run_test, conclude]

  var bench = Bench(start, recorder)
  bench.run_test(rest_time)
  conclude(bench.sitting.row, bench.sitting.stairs)
}

// Goes on with a record's last sitting, and returns whether the threshold was found.
fn resume(path: Path, rest_time: Duration) -> Bool {
  // The test is recorded, and takes up the sitting just as the record's rounds left it.
  claim before run(start, _, recorder) {
    last record.parse returned entries
      and entries.last() is some(entry)
      and identical(start, entry.sitting)
      and recorder is not none
  }

  (recorder, number, sitting) = recording.resume(path)
  announce_resuming(number, sitting.stairs.rounds)
  run(sitting, rest_time, recorder)
}

fn announce_resuming(number: Int, rounds: Int) {
  io.write_stdout("Resuming sitting {number} after {rounds.with_noun("round", "rounds")}.\n")
}

// Prints the score sheet and the verdict, and returns whether the threshold was found.
fn conclude(row: Row, stairs: Staircase) -> Bool {
  require stairs.tallies.size == row.strengths.size

  claim before judge(judged_row, judged) {
    judge never called and identical(judged_row, row) and judged == stairs
  }

  // What's printed is these answers and the verdict on them, and nothing else.
  spec heading = report.heading(stairs)
  spec answers = "{heading}{report.score_sheet(row, stairs.tallies)}\n".bytes
  claim if succeeds {
    last judge returned verdict
      and result == (verdict is :found(_))
      and io.printed() == answers + report.conclusion(verdict).bytes
  }

  // A score from Go that fails its check is never passed over, and leaves only the answers.
  claim if succeeds { normal.score never failed }
  claim if fails BadScore(_) { io.printed() == answers }

  // The answers come first, so that they aren't lost if the fit fails.
  io.write_stdout(report.heading(stairs))
  io.write_stdout("{report.score_sheet(row, stairs.tallies)}\n")

  verdict = judge(row, stairs)
  io.write_stdout(report.conclusion(verdict))
  verdict is :found(_)
}

// Prints each sitting's verdict, and returns whether they have a combined threshold.
fn report_on(path: Path) -> Bool {
  claim never uses files except [files.read]

  // Each sitting is judged by the function that judges a test at the bench.
  claim before judge(row, stairs) {
    last record.parse returned entries
      and entries.get(judge.calls.size) is some(entry)
      and identical(row, entry.sitting.row)
      and stairs == entry.sitting.stairs
  }

  // What's combined is every sitting's row and verdict, once each.
  claim before combine(outcomes) {
    last record.parse returned entries and are_as_judged(outcomes, entries)
  }

  // Just those that were found to repeat another are marked to be left out.
  claim before find_originals(searched) {
    last record.parse returned entries and identical(searched, entries[..])
  }

  claim before combine(outcomes) {
    last find_originals returned originals and are_marked(outcomes, originals)
  }

  claim if succeeds {
    last combine returned combined and result == (combined is not none)
  }

  claim if succeeds { normal.score never failed }

  // A damaged record gets no part of a report.
  claim before io.write_stdout(_) { record.parse returned _ }

  entries = record.parse(io.read(path))
  originals = find_originals(entries)
  var outcomes = List<Outcome>()
  for index, entry in entries {
    invariant are_as_judged(outcomes, entries[..index])
    invariant are_marked(outcomes, originals[..index])

    verdict = judge(entry.sitting.row, entry.sitting.stairs)
    original = originals[index]
    io.write_stdout(report.sitting_result(index, entry, verdict, original))
    outcomes.push(Outcome { row: entry.sitting.row, verdict, is_repeat: original is not none })
  }

  combined = combine(outcomes)
  io.write_stdout(report.combined_conclusion(combined, entries.size))
  combined is not none
}

spec fn are_as_judged(outcomes: [Outcome], entries: [Entry]) -> Bool {
  outcomes.size == entries.size
    and judge.calls.size == entries.size
    and every at, outcome in outcomes {
      identical(outcome.row, entries[at].sitting.row) and judge.calls[at].result == outcome.verdict
    }
}

spec fn are_marked(outcomes: [Outcome], originals: [Int?]) -> Bool {
  outcomes.size == originals.size
    and every at, outcome in outcomes { outcome.is_repeat == (originals[at] is not none) }
}

// Does what the command line asks, and returns whether a threshold was found.
fn carry_out(options: Options, row: Row) -> Bool {
  if options.report is some(file) { return report_on(file.path()) }
  if options.resume is some(file) { return resume(file.path(), options.rest) }
  recorder = if options.record is some(file) { recording.begin(file.path(), row) } else { none }
  run(Sitting.new(row), options.rest, recorder)
}

fn main() -> u8 {
  // Once a test has begun, the exit code is 0 just if its threshold was found and printed, and 1
  // just if it was said not to be. Only the command line, or a record that can't be begun or
  // resumed, can keep a test from beginning.
  claim run never called or (result == 0) == (run returned true)
  claim run never called or (result == 1) == (run returned false)
  claim run called
    or report_on called
    or (last cli.report returned code and result == code)
    or ((recording.begin failed or resume failed) and result == 2)
  claim run.calls.size <= 1
  claim never uses Stdout except [cli.read, cli.report, announce_resuming, run, report_on]

  // A report is only made if it's asked for, and its exit code goes by the combined threshold.
  claim before report_on(_) {
    last cli.read<Options> returned options and options.report is not none
  }

  claim report_on never called or (result == 0) == (report_on returned true)
  claim report_on never called or (result == 1) == (report_on returned false)

  // The test has the rests on the command line, and is recorded if that asks.
  claim before run(_, rest_time, recorder) {
    last cli.read<Options> returned options
      and rest_time == options.rest
      and (recorder is none) == (options.record is none and options.resume is none)
  }

  // Unless it's resumed, it's of the row on the command line, and starts with no answers.
  claim before run(start, _, _) {
    last cli.read<Options> returned options
      and if options.resume is none {
        start.stairs == Staircase.new(start.row)
          and (options.strengths.is_empty()
            or is_permutation(start.row.strengths, options.strengths))
      }
  }

  options = cli.read<Options>("sniff") catch e { return cli.report(e) }
  bottles = options.row() catch problem { return cli.report(cli.invalid("sniff", problem.message)) }
  was_found = carry_out(options, bottles) catch e {
    return match e {
      io.Error(problem) => io.report(2, "sniff: {problem}")
      Damage(damage) => io.report(2, "sniff: {damage}")
      Refusal(refusal) => io.report(2, "sniff: {refusal.message}")
      zone.UnknownZone(unknown) => io.report(2, "sniff: can't tell today's date: {unknown}")
      BadScore(bad) => io.report(3, "sniff: no estimate, since {bad}")
    }
  }

  if was_found { 0 } else { 1 }
}
