// These tests run the real main on a simulated machine.
import io
import random
import sim
import tasks
import time
import server/scenarios {
  CommandResult, HostProcess, main_host, read_file, run_command, start_command, write_file,
}
import ./go_math { GoMath }
import ./helpers { printed_threshold, recorded }
import ./model { Sitting }

fn with_tool(scene: fn()) { scenarios.run(main, autostart: false, scene) }

// Waits until the program has answered the last line, and returns all that it has printed.
fn screen(sniff: HostProcess) -> Text {
  _ = tasks.sleep(100ms)
  sniff.stdout()
}

// Returns the latest round's scented letter, and the strength that it gets.
fn instruction(sniff: HostProcess) -> (Text, F64) {
  shown = screen(sniff)
  line = shown.lines().last_where(line => line.starts_with("Round ")) else panic("no round")
  letter = line.words().get(3) else panic("no letter")
  strength = (line.cut('(').1 else "").cut('%').0.to_float() else panic("no strength")
  (letter, strength)
}

// A round that has been answered. `plain` is one of the two letters that weren't scented.
data Answered { strength: F64, scented: Text, plain: Text, pick: Text }

// Returns the line that a record should get for the round.
fn Answered.line(self) -> Text { "{@strength} {@scented} {@pick}\n" }

// Answers the round on the screen. The pick is typed in lower case, which a record mustn't keep.
fn answer(sniff: HostProcess, is_right: Bool) -> Answered {
  (scented, strength) = instruction(sniff)
  plain: Text = if scented == "A" { "B" } else { "A" }
  pick = if is_right { scented } else { plain }
  sniff.type_text("{pick.lower_ascii()}\n")
  Answered { strength, scented, plain, pick }
}

// Gives answers such as "++-", where + is right and - is a miss, for as long as the test goes on.
fn give_answers(sniff: HostProcess, answers: Str) {
  for sign in answers.bytes {
    if screen(sniff).contains("The test is over") { break }
    _ = answer(sniff, is_right: sign == '+')
  }
}

// Starts a test that has no rests, and gives such answers.
fn sit_with_answers(arguments: Str, answers: Str) -> HostProcess {
  sniff = start_command("--rest 0s {arguments}")
  give_answers(sniff, answers)
  sniff
}

// Sits a whole test for a perfumer who is right down to this strength, and wrong below it.
fn sit(arguments: Str, weakest_smelled: F64) -> HostProcess {
  sniff = start_command("--rest 0s {arguments}")
  while not screen(sniff).contains("The test is over") {
    _ = answer(sniff, is_right: instruction(sniff).1 >= weakest_smelled)
  }

  sniff
}

test "a whole test finds the threshold" with scenarios {
  with_tool(() => {
    sniff = sit("0.01 1 0.1 10", 0.1)
    expect sniff.wait_for_exit(1s) == 0 and sniff.stderr() == ""
    expect sniff.stdout().ends_with("""
      The test is over after 19 rounds.

      Bottle  Strength  Right
           1  10%
           2  1%        2 of 2
           3  0.1%      12 of 12
           4  0.01%     0 of 5

      Threshold: 0.032% (smelled half of the time, not counting lucky guesses)
      Plausible range: from below the weakest bottle to 0.1% (about 9 chances in 10)

      """)
  })
}

test "a sure nose that's near the top of a long row isn't told that it's guessing" with scenarios {
  // The test starts in the middle, so it takes nine misses to get to 2.5%.
  halvings = List.filled_by(24, at => "{10.0 / 2.0.powi(at)}")
  with_tool(() => {
    sniff = sit(halvings.join(" "), 2.5)
    expect sniff.wait_for_exit(1s) == 0 and sniff.stdout().contains("Threshold: 1.")
  })
}

const gave_out = "Threshold not found: the nose seems to have given out. Test again another day.\n"

test "a nose that gives out ends the test, and gets a score sheet but no threshold" with scenarios {
  (bottles, answers, rounds) = each(
    ("", "++++++-+-+-+++++-+++----+--++-+--++--++", 27),
    ("", "++++++--------", 14),
    ("0.7 0.07 0.007", "+++-+++-++-----", 15),
  )

  with_tool(() => {
    sniff = sit_with_answers(bottles, answers)
    expect screen(sniff).ends_with(gave_out) and sniff.wait_for_exit(1s) == 1
    expect sniff.stdout().contains("The test is over after {rounds} rounds.\n\nBottle  Strength")
  })
}

test "misses don't end it if no bottle was shown, or they're short of ten times as strong"
    with scenarios {
  (bottles, answers) = each(("", "+++++-------"), ("0.69 0.07 0.007", "+++-+++-++-----"))
  with_tool(() => {
    expect screen(sit_with_answers(bottles, answers)).contains("Round {answers.size + 1}: dip")
  })
}

test "the threshold lies between a bottle that was always picked and one that never was"
    with scenarios {
  with_tool(() => {
    sniff = sit_with_answers("10 5 2.5 1.25 0.625", "++-++-++-++-++-++")
    expect sniff.wait_for_exit(1s) == 0 and sniff.stdout().contains("over after 17 rounds")
    expect 1.25 < printed_threshold(sniff.stdout()) < 2.5
  })
}

test "a test that's stopped short of beating luck is only guessing if no more than half were right"
    with scenarios {
  (answers, reason) = each(("+++-++-+++-+", "stopped too soon"), ("++-++--++---", "like guessing"))
  with_tool(() => {
    sniff = sit_with_answers("", answers)
    sniff.type_text("q\n")
    expect sniff.wait_for_exit(1s) == 1 and sniff.stdout().contains("stopped after 12 rounds")
    expect sniff.stdout().lines().last() is some(conclusion) and conclusion.contains(reason)
  })
}

test "six of six at the weakest bottle isn't called guessing" with scenarios {
  with_tool(() => {
    sniff = sit_with_answers("1 0.1", "--++++++++")
    expect sniff.wait_for_exit(1s) == 1 and sniff.stdout().contains("over after 10 rounds")
    expect sniff.stdout().lines().last() is some(conclusion) and conclusion.contains("never missed")
  })
}

// Gives the model's answers, and checks all that the program says between them.
fn play(sitting: Sitting, sniff: HostProcess, edit rng: random.Rng) {
  var seen = screen(sniff).cut_text("\nRound 1:").0.size
  for played, round in sitting.rounds {
    if played > 0 and played % 10 == 0 {
      expect screen(sniff)[seen..].starts_with("\nTime to rest for 5 seconds")
      seen = sniff.stdout().size
      _ = tasks.sleep(5s)
      sniff.type_text("\n")
    }

    (scented, _) = instruction(sniff)
    plain = ["A", "B", "C"].filter(letter => letter != scented)
    expect sniff.stdout()[seen..]
      == "\nRound {played + 1}: dip {scented} in bottle {round.bottle + 1} "
        + "({model.strength_text(round.bottle)}%), and {plain[0]} and {plain[1]} in plain solvent."
        + "\nWhich did the perfumer pick? "
    seen = sniff.stdout().size
    sniff.type_text(if round.is_right { "{scented}\n" } else { "{plain[rng.below(2)]}\n" })
  }

  if not sitting.is_over() { sniff.type_text("q\n") }
}

// Returns the score sheet's lines, with one space between their words.
fn sheet_lines(sitting: Sitting) -> List<Text> {
  var lines: List<Text> = ["Bottle Strength Right"]
  for bottle, tally in sitting.tallies() {
    tries = tally.right + tally.missed
    score = if tries > 0 { " {tally.right} of {tries}" } else { "" }
    lines.push("{bottle + 1} {model.strength_text(bottle)}%{score}")
  }

  lines
}

fn expect_like_model(sitting: Sitting, edit rng: random.Rng) {
  var strengths = List.filled_by(sitting.bottles, bottle => model.strength_text(bottle))
  rng.shuffle(edit strengths)
  sniff = start_command("--rest 5s {strengths.join(" ")}")
  play(sitting, sniff, edit rng)
  expect_result(sitting, sniff)
}

fn expect_result(sitting: Sitting, sniff: HostProcess) {
  expect sniff.wait_for_exit(1s) == if sitting.verdict() is :found(_) { 0 } else { 1 }

  shown = sniff.stdout()
  [ending, sheet, conclusion] = (shown.cut_text("\nThe test ").1 else "").split_text("\n\n").list()
    else panic("the result has three parts")
  how = if sitting.is_over() { "is over" } else { "was stopped" }
  expect ending == "{how} after {sitting.rounds.size.with_noun("round", "rounds")}."
  expect sheet.lines().map(line => line.words().list().join(" ")) == sheet_lines(sitting)
  expect conclusion == report.conclusion(sitting.verdict())
  expect shown.count("Threshold") == 1 and sniff.stderr() == ""
}

test "each round on the screen, the result and the exit code are the plain model's" with scenarios {
  set_time_limit(120s)
  with_tool(() => {
    var rng = random.new(2), verdicts = Set<Text>(), longest = 0
    for _ in 0..200 {
      sitting = model.random_sitting(edit rng)
      expect_like_model(sitting, edit rng)
      verdicts.add(if sitting.verdict() is :not_found(reason) { reason.name } else { "found" })
      if sitting.rounds.size == 50 { longest += 1 }
    }

    // The made-up tests have to reach all seven verdicts, and the last round, for this to show
    // much.
    expect verdicts.size == 7 and longest >= 10
  })
}

test "a nose that smells everything, or nothing, gets no threshold" with scenarios {
  (sign, reason) = each(("+", "never missed"), ("-", "look like guessing"))
  with_tool(() => {
    sniff = sit_with_answers("", sign.repeat(50))
    expect sniff.wait_for_exit(1s) == 1
    expect sniff.stdout().contains("Threshold not found") and sniff.stdout().contains(reason)
  })
}

test "a reply that isn't a letter counts for nothing, and the round stays as it was"
    with scenarios {
  with_tool(() => {
    sniff = start_command("")
    (scented, _) = instruction(sniff)
    sniff.type_bytes(concat(["\nd\n1\nab\n", [0xff], "\n  {scented.lower_ascii()} \r\nQ\n"]))
    expect sniff.wait_for_exit(1s) == 1
    expect sniff.stdout().count("Type A, B or C") == 5 and sniff.stdout().count("Round 1:") == 1
    expect sniff.stdout().contains("stopped after 1 round.") and sniff.stdout().contains("1 of 1")
  })
}

test "nor does a reply that only begins with a letter, or with q" with scenarios {
  stray = each("aa", "b b", "c.", "qa", "quit")
  with_tool(() => {
    stopped = run_command("", input: "{stray}\n")
    expect stopped.stdout.count("Type A, B or C") == 1
    expect stopped.stdout.contains("stopped after 0 rounds")
  })
}

test "the assistant is told how to keep the test blind before the first round" with scenarios {
  with_tool(() => {
    (briefing, _) = screen(start_command("")).cut_text("Round 1:")
    expect briefing.contains("Keep this screen and the bottles out of the perfumer's sight.")
    expect briefing.contains("in the order A, B, C") and briefing.contains("Don't say whether")
  })
}

test "the end of the input stops the test, as q does" with scenarios {
  with_tool(() => {
    stopped = run_command("", input: each("", "q\n"))
    expect stopped.exit_code == 1 and stopped.stdout.ends_with("the test was stopped too soon.\n")
  })
}

// Starts a test and gives ten answers, which have to bring the first rest. Returns the tenth too.
fn sit_until_rest(arguments: Str, answers: Str = "++-++-++-+") -> (HostProcess, Answered) {
  sniff = start_command(arguments)
  give_answers(sniff, answers[..9])
  expect not screen(sniff).contains("Time to rest")
  tenth = answer(sniff, is_right: answers[9] == '+')
  expect screen(sniff).ends_with(rest_prompt)
  (sniff, tenth)
}

test "a rest can't be cut short, and what's typed during it isn't taken for a pick" with scenarios {
  with_tool(() => {
    (sniff, _) = sit_until_rest("")
    expect screen(sniff).contains("Time to rest for 2 minutes")
    _ = tasks.sleep(119s)
    sniff.type_text("a\nb\n")
    expect screen(sniff).count("Not yet: 1 second to go.") == 2
    expect not screen(sniff).contains("Round 11")

    _ = tasks.sleep(1s)
    sniff.type_text("\nq\n")
    expect screen(sniff).contains("Round 11") and screen(sniff).contains("stopped after 10 rounds")
  })
}

test "the test can be stopped during a rest" with scenarios {
  with_tool(() => {
    (sniff, _) = sit_until_rest("--rest 45s")
    expect screen(sniff).contains("Time to rest for 45 seconds")
    if each(true, false) { sniff.type_text("q\n") } else { sniff.close_input() }
    expect sniff.wait_for_exit(1s) == 1 and not sniff.stdout().contains("Round 11")
  })
}

test "the longest test rests after every ten rounds, but not after the last" with scenarios {
  with_tool(() => {
    sniff = start_command("--rest 1s")
    for round in 1..=50 {
      _ = answer(sniff, is_right: round % 2 == 1)
      expect screen(sniff).count("Time to rest") == min(round / 10, 4)
      if round % 10 == 0 and round < 50 {
        _ = tasks.sleep(1s)
        sniff.type_text("\n")
      }
    }

    expect sniff.wait_for_exit(1s) == 1 and sniff.stdout().contains("over after 50 rounds")
  })
}

test "a nose that gives out just as a rest is due isn't kept waiting" with scenarios {
  with_tool(() => {
    (sniff, _) = sit_until_rest("--rest 1s", "++-++-++++")
    _ = tasks.sleep(2s)
    sniff.type_text("\n")
    give_answers(sniff, "++--------")
    expect sniff.wait_for_exit(1s) == 1 and sniff.stdout().count("Time to rest") == 1
    expect sniff.stdout().contains("over after 20 rounds") and sniff.stdout().ends_with(gave_out)
  })
}

test "a wrong score from Go gives no estimate, but the answers are still shown" with scenarios {
  GoMath.erfinv.answer_next(F64.infinity())
  with_tool(() => {
    sniff = sit("", 0.1)
    expect sniff.wait_for_exit(1s) == 3 and sniff.stderr().contains("doesn't fit the table")
    expect sniff.stdout().contains("12 of 12") and not sniff.stdout().contains("Threshold")
  })
}

test "a command line that can't be used is refused before the test begins" with scenarios {
  (arguments, message) = each(
    ("1", "at least two bottles"),
    ("1 0.1 1.0", "the same strength"),
    ("1 0", "above 0"),
    ("1 -3", "above 0"),
    ("100.5 1", "at most 100"),
    ("1 nan", "number"),
    ("--rest=-1s", "a length of time"),
    ("0.7", "two"),
    ("0.7 0.07 0.70", "same"),
    ("0.7 0.07 0", "percentage"),
    ("--rest soon 0.7 0.07", "--rest"),
  )

  with_tool(() => {
    refused = run_command(arguments)
    expect refused.exit_code == 2 and refused.stdout == ""
    expect refused.stderr.contains(message)
  })
}

const halves: List<Strength> = [10.0, 5.0, 2.5, 1.25, 0.625]
const tenths: List<Strength> = [1.0, 0.1, 0.01]
const steady = "++-++-++-++-++-++"

// Returns the two lines that give a sitting's threshold, with no line break at the end.
fn finding_lines(threshold: Str, range: Str) -> Text {
  "Threshold: {threshold} (smelled half of the time, not counting lucky guesses)\n"
    + "Plausible range: from {range} (about 9 chances in 10)"
}

const steady_on_halves = "17 rounds\n{finding_lines("1.8%", "below the weakest bottle to 2.5%")}"

const too_few = "Combined threshold not found: too few sittings found one.\n"

// Runs a command that has to leave the record r.txt as it was.
fn run_on_record(contents: Str, arguments: Str, input: Str = "") -> CommandResult {
  write_file("r.txt", contents)
  outcome = run_command(arguments, input: input)
  expect read_file("r.txt") == contents
  outcome
}

fn expect_report(contents: Str, exit_code: Int, stdout: Str) {
  expect run_on_record(contents, "--report r.txt") == CommandResult { exit_code, stdout }
}

fn is_refusal(outcome: CommandResult, message: Str) -> Bool {
  outcome.exit_code == 2 and outcome.stdout == "" and outcome.stderr.contains(message)
}

test "a report gives each sitting's result, and combines those that found one" with scenarios {
  standard = Row.standard().strengths
  sittings = [
    recorded("2027-01-04", standard, "++++-++-++-++-++-++"),
    recorded("2027-01-04", standard, "++++++--------"),
    recorded("2027-01-05", standard, "+"),
    recorded("2027-01-05", [1.0, 0.1], "----"),
    recorded("2027-01-06", standard, "+++-++++--++-+++-++-+-++"),
  ]

  contents = "# Iso E Super in ethanol\n\n{sittings.join("\n# another sitting\n")}"
  with_tool(() => expect_report(contents.trim_end(), 0, """
    Sitting 1, 2027-01-04, 19 rounds
    {finding_lines("0.017%", "0.0032% to 0.03%")}

    Sitting 2, 2027-01-04, 14 rounds
    Threshold not found: the nose seems to have given out. Test again another day.

    Sitting 3, 2027-01-05, 1 round
    Threshold not found: the test was stopped too soon.

    Sitting 4, 2027-01-05, 4 rounds
    Threshold not found: the answers look like guessing. Rest, or try stronger dilutions.

    Sitting 5, 2027-01-06, 24 rounds
    {finding_lines("0.046%", "0.017% to 0.093%")}

    Combined threshold: 0.028% (from 2 of 5 sittings)
    Plausible range: from 0.01% to 0.076% (about 9 chances in 10)

    """))
}

test "sittings on different rows are combined" with scenarios {
  contents = recorded("2026-12-30", tenths, "+-++++++-+++-++-+++-+++++-")
    + recorded("2026-12-31", halves, steady)
    + recorded("2027-01-02", tenths, steady)
  with_tool(() => expect_report(contents, 0, """
    Sitting 1, 2026-12-30, 26 rounds
    {finding_lines("0.017%", "below the weakest bottle to 0.063%")}

    Sitting 2, 2026-12-31, {steady_on_halves}

    Sitting 3, 2027-01-02, 17 rounds
    {finding_lines("0.032%", "below the weakest bottle to 0.1%")}

    Combined threshold: 0.099% (from 3 of 3 sittings)
    Plausible range: from below the weakest bottle to 1.8% (about 9 chances in 10)

    """))
}

test "thresholds from just half of the sittings aren't combined" with scenarios {
  contents = recorded("2027-01-02", halves, steady)
    + recorded("2027-01-03", [1.0, 0.1], "----")
    + recorded("2027-01-04", halves, steady)
    + recorded("2027-01-05", [1.0, 0.1], "++++++++")
  with_tool(() => expect_report(contents, 1, """
    Sitting 1, 2027-01-02, {steady_on_halves}

    Sitting 2, 2027-01-03, 4 rounds
    Threshold not found: the answers look like guessing. Rest, or try stronger dilutions.

    Sitting 3, 2027-01-04, {steady_on_halves}

    Sitting 4, 2027-01-05, 8 rounds
    Threshold not found: the weakest bottle that was given was never missed, so it may lie lower.

    {too_few}
    """))
}

test "twelve sittings that agree get the narrowest range" with scenarios {
  var contents = "", expected = ""
  for day in 1..=12 {
    contents.add(recorded("2026-12-{day.zero_pad(2)}", halves, steady))
    expected.add("Sitting {day}, 2026-12-{day.zero_pad(2)}, {steady_on_halves}\n\n")
  }

  with_tool(() => expect_report(contents, 0, """
    {expected}Combined threshold: 1.8% (from 12 of 12 sittings)
    Plausible range: from 1.1% to 2.9% (about 9 chances in 10)

    """))
}

test "a record with no sitting has no combined threshold" with scenarios {
  with_tool(() => expect_report(each("", "# Hedione\n"), 1, too_few))
}

test "a wrong score from Go ends a report" with scenarios {
  GoMath.erfinv.answer_next(F64.infinity())
  with_tool(() => {
    ended = run_on_record(recorded("2027-01-04", halves, steady).repeat(3), "--report r.txt")
    expect ended.exit_code == 3 and ended.stdout == "" and ended.stderr.contains("fit the table")
  })
}

test "a damaged record is refused" with scenarios {
  (contents, line) = each(
    ("# Hedione\nsitting 2027-01-04 1 0.1 0.01\n0.1 B B\n0.01 C C\n", "line 4"),
    ("sitting 2027-01-04 1 0.1\n1 A B\n1 C A\n1 C B\n1 B A\n\n1 A A\n", "line 7"),
    ("sitting 2027-01-04 1 0.1\n1 A\nsitting 2027-01-05 1 0.1", "line 2"),
  )

  arguments = each("--report r.txt", "--resume r.txt", "--record r.txt 1 0.1 0.01")
  with_tool(() => {
    expect is_refusal(run_on_record(contents, arguments, "a\n"), line)
  })
}

test "a command line that can't be used on a record makes no file, and changes none"
    with scenarios {
  (arguments, message) = each(
    ("--report r.txt 1 0.1", "bottles from the record"),
    ("--report new.txt", "no such file"),
    ("--record new.txt --report r.txt", "only one of"),
    ("--record new.txt --resume r.txt", "only one of"),
    ("--resume r.txt --report r.txt", "only one of"),
    ("--resume r.txt 1 0.1", "bottles from the record"),
    ("--resume new.txt", "no such file"),
    ("--record new.txt 1", "at least two bottles"),
  )

  with_tool(() => {
    expect is_refusal(run_on_record("sitting 2027-01-04 1 0.1", arguments, "a\n"), message)
    expect read_file("new.txt") is none
  })
}

fn saved() -> Text { read_file("r.txt") else panic("there's no record") }

fn set_clock(moment: Str) {
  scenarios.move_clock((time.parse(moment) else panic("that's no time")) - Clock.now())
}

const opening = "sitting 2027-01-04 1 0.1 0.01\n"

test "a new record has the sitting and its answered rounds after Ctrl-C, and can be resumed"
    with scenarios {
  with_tool(() => {
    set_clock("2027-01-04T12:00:00Z")
    sniff = start_command("--record r.txt 0.01 1 0.1")
    rounds = answer(sniff, is_right: true).line() + answer(sniff, is_right: false).line()
    sniff.type_text("d\n")
    expect screen(sniff).contains("Round 3")
    sniff.signal(:int)
    expect sniff.wait_for_exit(1s) is not none and saved() == opening + rounds

    set_clock("2027-01-05T12:00:00Z")
    resumed = start_command("--resume r.txt")
    expect screen(resumed).starts_with("Resuming sitting 1 after 2 rounds.\nKeep this screen")
    expect screen(resumed).contains("Round 3") and instruction(resumed).1 == 1.0
    third = answer(resumed, is_right: true).line()
    resumed.type_text("q\n")
    expect resumed.wait_for_exit(1s) == 1 and resumed.stdout().contains("stopped after 3 rounds")
    expect saved() == opening + rounds + third
  })
}

test "a sitting gets the local date" with scenarios {
  (time_zone, date) = each(("UTC", "2027-01-04"), ("JST-9", "2027-01-05"))
  scenarios.run(main, autostart: false, settings: ["TZ={time_zone}"], () => {
    set_clock("2027-01-04T20:00:00Z")
    expect run_command("--record r.txt 1 0.1").exit_code == 1
    expect saved() == "sitting {date} 1 0.1\n"
  })
}

test "an unknown time zone makes no record" with scenarios {
  scenarios.run(main, autostart: false, settings: ["TZ=Nowhere/Special"], () => {
    expect is_refusal(run_command("--record r.txt"), "today's date")
    expect read_file("r.txt") is none
  })
}

test "a sitting starts on a line of its own, after all that the record had" with scenarios {
  (contents, line_end) = each(
    ("", ""),
    ("# Hedione", "\n"),
    ("{opening}0.1 A A", "\n"),
    ("\u{feff}{opening}0.10  A A\r\n\r\n", ""),
  )

  with_tool(() => {
    set_clock("2027-01-04T12:00:00Z")
    write_file("r.txt", contents)
    expect run_command("--record r.txt 1 0.1 0.01").exit_code == 1
    expect saved() == "{contents}{line_end}{opening}"
  })
}

test "an answer that can't be saved ends the test, and leaves no part of its line" with scenarios {
  is_full = each(true, false)
  with_tool(() => {
    sniff = start_command("--record r.txt")
    give_answers(sniff, "+")
    (shown, contents) = (screen(sniff), saved())
    main_host()
      .edit_disk(disk => if is_full { disk.free_bytes = 3 } else { disk.failing_syncs = 1 })
    give_answers(sniff, "+")
    expect sniff.wait_for_exit(1s) == 2 and sniff.stderr().contains("r.txt")
    expect sniff.stdout() == shown and saved() == contents
  })
}

test "so does one whose record was saved by an editor, or removed" with scenarios {
  edited: Text? = each("# Hedione\n", none)
  with_tool(() => {
    sniff = start_command("--record r.txt")
    shown = screen(sniff)
    if edited is some(contents) {
      write_file("r.txt", contents)
    } else {
      scenarios.remove_file("r.txt")
    }

    give_answers(sniff, "+")
    expect sniff.wait_for_exit(1s) == 2 and sniff.stdout() == shown
    expect read_file("r.txt") == edited
  })
}

test "a record that's in use can be reported on, but takes no other test" with scenarios {
  option = each("--record", "--resume")
  with_tool(() => {
    write_file("r.txt", opening)
    sniff = start_command("{option} r.txt")
    give_answers(sniff, "+")
    expect screen(sniff).contains("Round 2")
    contents = saved()
    expect is_refusal(run_command("--record ./r.txt", input: "a\n"), "another test is using")
    expect is_refusal(run_command("--resume r.txt", input: "a\n"), "another test is using")
    expect run_command("--report r.txt").stdout.contains(", 1 round\n") and saved() == contents

    sniff.signal(:kill)
    expect sniff.wait_for_exit(1s) is not none and run_command("--record r.txt").exit_code == 1
  })
}

test "two tests that start at once never mix their lines" with scenarios {
  operation = each(1..=60)
  with_tool(() => {
    (first, second) = sim.pause_at_file_operation(
      operation,
      1m,
      () => run_command("--record r.txt 1 0.1", input: "a\nb\n"),
      _ => run_command("--record r.txt 5 0.5", input: "a\nb\n"),
    )

    if operation == 60 { expect second is none }  // So no operation was left out.

    outcomes: List<CommandResult> = if second is some(other) { [first, other] } else { [first] }
    played = outcomes.count(outcome => outcome.exit_code == 1)
    refused = outcomes.count(outcome => is_refusal(outcome, "another test is using"))
    expect played >= 1 and played + refused == outcomes.size
    expect record.parse(saved()).map(sitting => sitting.stairs.rounds) == List.filled(played, 2)
  })
}

test "whatever fails, the record keeps what it had, and each answer that the screen moved on from"
    with scenarios {
  set_time_limit(120s)
  (earlier, arguments) = each(
    ("", "--record r.txt 5 0.5"),
    ("# Hedione\n{opening}0.1 A A", "--record r.txt 5 0.5"),
    ("sitting 2027-01-04 5 0.5", "--resume r.txt"),
  )

  with_tool(() => {
    if not earlier.is_empty() { write_file("r.txt", earlier) }
    shown = simulate(() => run_command(arguments, input: "a\nb\nfix c\n")).stdout
    scenarios.power_loss()

    contents = read_file("r.txt") else ""
    expect contents.starts_with(earlier)
    if shown.is_empty() { return }

    lines = (contents.cut_text(" 5 0.5").1 else panic("the sitting was lost")).lines()
    for (round, pick, next) in [(1, "A", "Round 2"), (2, "B", "Round 3")] {
      if not shown.contains(next) { break }
      scented = shown.cut_text("Round {round}: dip ").1 else panic("that round was shown")
      expect lines[round] == "5 {scented[..1]} {pick}"
    }

    if shown.contains("pick is now") { expect lines[3] == "fix C" }
  })
}

const whole_briefing = """
  Keep this screen and the bottles out of the perfumer's sight.
  In each round, dip three fresh blotters to the same depth, and hand them over
  in the order A, B, C. The perfumer has to pick one, even if it's a guess.
  Don't say whether it was right, and leave half a minute between rounds.
  Type q to stop early.
  To correct the last pick, type fix and the letter, as in fix C.
  It takes about 30 rounds, and never more than 50.
  """

test "a resumed sitting has its briefing, and the rest that's due" with scenarios {
  contents =
    recorded("2027-01-04", [1.0, 0.1], "----") + recorded("2027-01-05", tenths, "++-++-++-+")
  stdout = """
    Resuming sitting 2 after 10 rounds.
    {whole_briefing}

    Time to rest for 2 minutes, in fresh air and away from the bottles.
    Press Enter when the rest is over.{" "}
    The test was stopped after 10 rounds.

    Bottle  Strength  Right
         1  1%
         2  0.1%      7 of 7
         3  0.01%     0 of 3

    Threshold not found: the test was stopped too soon.

    """
  with_tool(() => {
    expect run_on_record(contents, "--resume r.txt", "q\n")
      == CommandResult { exit_code: 1, stdout }
  })
}

test "only a last sitting that isn't over can be resumed" with scenarios {
  ended = recorded("2027-01-04", Row.standard().strengths, "++++++--------")
  (contents, message) = each(
    (ended, "over"),
    (opening + ended, "over"),
    ("", "no sitting"),
    ("# Hedione", "no sitting"),
  )
  with_tool(() => {
    expect is_refusal(run_on_record(contents, "--resume r.txt", "a\n"), message)
  })
}

test "a round that was shown but not answered is drawn afresh" with scenarios {
  with_tool(() => {
    screens = List.filled_by(40, _ => run_on_record("{opening}0.1 A A", "--resume r.txt").stdout)
    expect screens[0].starts_with("Resuming sitting 1 after 1 round.\n")
    for letter in ["A", "B", "C"] {
      expect screens.any(shown => shown.contains("Round 2: dip {letter} in bottle 2"))
    }
  })
}

test "an answer that a killed test left unsynced is safe once the resumed one moves on"
    with scenarios {
  with_tool(() => {
    write_file("r.txt", opening)
    main_host().run_function(() => io.open_to_write("r.txt").add("0.1 A A\n"))
    expect screen(start_command("--resume r.txt")).contains("Round 2")
    scenarios.power_loss()
    expect saved() == "{opening}0.1 A A\n"
  })
}

fn interrupt(sniff: HostProcess, edit rng: random.Rng) {
  _ = screen(sniff)
  match rng.below(5) {
    0 => sniff.type_text("q\n")
    1 => sniff.close_input()
    2 => sniff.signal(:int)
    3 => sniff.signal(:kill)
    else => scenarios.power_loss()
  }

  expect sniff.wait_for_exit(1s) is not none
}

// Records the model's answers, with an interruption before about one round in four.
fn play_in_parts(sitting: Sitting, edit rng: random.Rng) -> HostProcess {
  strengths = List.filled_by(sitting.bottles, bottle => model.strength_text(bottle))
  var sniff = start_command("--rest 0s --record r.txt {strengths.join(" ")}")
  for played, round in sitting.rounds {
    if rng.chance(0.25) {
      interrupt(sniff, edit rng)
      sniff = start_command("--rest 0s --resume r.txt")
    }

    (scented, _) = instruction(sniff)
    expect sniff.stdout()
      .contains("Round {played + 1}: dip {scented} in bottle {round.bottle + 1} ")
    _ = answer(sniff, round.is_right)
  }

  if not sitting.is_over() { sniff.type_text("q\n") }
  sniff
}

test "a sitting that's resumed or read back gets the result of the model's one go" with scenarios {
  set_time_limit(120s)
  with_tool(() => {
    set_clock("2027-01-04T00:00:00Z")
    var rng = random.new(2), entries = ""
    for number in 1..=40 {
      sitting = model.random_sitting(edit rng)
      expect_result(sitting, play_in_parts(sitting, edit rng))
      rounds = sitting.rounds.size.with_noun("round", "rounds")
      conclusion = report.conclusion(sitting.verdict())
      entries.add("Sitting {number}, 2027-01-04, {rounds}\n{conclusion}\n")
    }

    expect run_command("--report r.txt").stdout.starts_with("{entries}Combined threshold")
  })
}

// Types a line, and returns what the program prints next.
fn reply_to(sniff: HostProcess, line: Str) -> Text {
  seen = screen(sniff).size
  sniff.type_text("{line}\n")
  screen(sniff)[seen..]
}

const pick_prompt = "Which did the perfumer pick? "

// Fixes a round's pick, which has to be confirmed and lead to the next round at this strength.
fn expect_fix(sniff: HostProcess, round: Int, letter: Str, strength: F64) {
  shown = reply_to(sniff, "fix {letter}")
  expect shown.starts_with("Round {round}'s pick is now {letter}.\n\nRound {round + 1}: dip ")
  expect shown.ends_with(pick_prompt) and instruction(sniff).1 == strength
}

test "a miss that's fixed counts as right, and the next round is shown again" with scenarios {
  with_tool(() => {
    sniff = start_command("1 0.1 0.01")
    scented = answer(sniff, is_right: false).scented
    expect instruction(sniff).1 == 1.0
    expect_fix(sniff, 1, scented, 0.1)
    give_answers(sniff, "+")
    expect screen(sniff).contains("Round 3: dip") and instruction(sniff).1 == 0.01
    expect reply_to(sniff, "q") == """

      The test was stopped after 2 rounds.

      Bottle  Strength  Right
           1  1%
           2  0.1%      2 of 2
           3  0.01%

      Threshold not found: the test was stopped too soon.

      """
  })
}

test "a fix can end the test, and then stands" with scenarios {
  with_tool(() => {
    sniff = sit_with_answers("1 0.1", "---")
    Answered { scented, plain, .. } = answer(sniff, is_right: true)
    expect screen(sniff).contains("Round 5: dip")
    expect reply_to(sniff, "  FIX   {plain.lower_ascii()} \nfix {scented}") == """
      Round 4's pick is now {plain}.

      The test is over after 4 rounds.

      Bottle  Strength  Right
           1  1%        0 of 4
           2  0.1%

      Threshold not found: the answers look like guessing. Rest, or try stronger dilutions.

      """
    expect sniff.wait_for_exit(1s) == 1
  })
}

test "a pick can be fixed again and again, and the next round is drawn afresh each time"
    with scenarios {
  with_tool(() => {
    sniff = sit_with_answers("1 0.1 0.01", "+")
    Answered { scented, plain, .. } = answer(sniff, is_right: true)
    expect instruction(sniff).1 == 0.01
    expect_fix(sniff, 2, plain, 1.0)

    var drawn = Set<Text>()
    for _ in 0..60 {
      expect_fix(sniff, 2, scented, 0.01)
      drawn.add(instruction(sniff).0)
    }

    expect drawn.size == 3
  })
}

test "with no pick typed since the start, a fix leaves the round and the record as they are"
    with scenarios {
  arguments = each("", "--record r.txt", "--resume r.txt")
  with_tool(() => {
    write_file("r.txt", "{opening}0.1 A B\n")
    sniff = start_command(arguments)
    (scented, _) = instruction(sniff)
    contents = saved()
    expect reply_to(sniff, "fix a") == "There's no pick to fix.\n{pick_prompt}"
    expect saved() == contents and reply_to(sniff, "{scented}\nq").contains("1 of 1")
  })
}

test "a reply that's only like a fix is asked again" with scenarios {
  stray = each("fix", "fixb", "fix d", "fix a b", "fix q")
  with_tool(() => {
    expect reply_to(sit_with_answers("", "+"), stray)
      == "Type A, B or C, or q to stop.\n{pick_prompt}"
  })
}

test "a fix is added to the record, and still holds after a power cut" with scenarios {
  with_tool(() => {
    write_file("r.txt", opening)
    sniff = start_command("--resume r.txt")
    Answered { scented, plain, .. } = answer(sniff, is_right: false)
    expect_fix(sniff, 1, scented, 0.1)
    scenarios.power_loss()
    expect saved() == "{opening}0.1 {scented} {plain}\nfix {scented}\n"

    resumed = start_command("--resume r.txt")
    expect instruction(resumed).1 == 0.1 and reply_to(resumed, "q").contains("1 of 1")
  })
}

test "a fix that can't be saved ends the test, and isn't confirmed" with scenarios {
  is_full = each(true, false)
  with_tool(() => {
    sniff = sit_with_answers("--record r.txt", "+")
    expect screen(sniff).contains("Round 2")
    contents = saved()
    main_host()
      .edit_disk(disk => if is_full { disk.free_bytes = 3 } else { disk.failing_syncs = 1 })
    expect reply_to(sniff, "fix a") == "" and saved() == contents
    expect sniff.wait_for_exit(1s) == 2 and sniff.stderr().contains("r.txt")
  })
}

const rest_prompt = "Press Enter when the rest is over. "

test "a fix doesn't shorten a rest, start it again or bring it back" with scenarios {
  with_tool(() => {
    (sniff, Answered { scented, plain, .. }) = sit_until_rest("1 0.1 0.01")
    _ = tasks.sleep(90s)
    expect reply_to(sniff, "fix {plain}") == "Round 10's pick is now {plain}.\n{rest_prompt}"
    expect reply_to(sniff, "") == "Not yet: 30 seconds to go.\n{rest_prompt}"

    // It still takes Enter to end the rest once its time is up.
    _ = tasks.sleep(30s)
    expect reply_to(sniff, "fix {plain}") == "Round 10's pick is now {plain}.\n{rest_prompt}"
    expect reply_to(sniff, "").starts_with("\nRound 11: dip") and instruction(sniff).1 == 1.0
    expect_fix(sniff, 10, scented, 0.1)
  })
}

test "a fix that ends the test doesn't wait for the rest" with scenarios {
  with_tool(() => {
    (sniff, Answered { plain, .. }) = sit_until_rest("1 0.1", "+-+-+----+")
    expect reply_to(sniff, "fix {plain}")
      .starts_with("Round 10's pick is now {plain}.\n\nThe test is over after 10 rounds.\n")
    expect sniff.wait_for_exit(1s) == 1 and sniff.stdout().contains("3 of 10")
  })
}

test "the rest that begins a resumed sitting has no pick to fix" with scenarios {
  (input, response, times) = each(
    ("fix b\nq\n", "There's no pick to fix.", 1),
    ("  FIX   C \nFix a\n", "There's no pick to fix.", 2),
    ("fix\nfixb\nfix d\nfix a b\nq\n", "Not yet: 2 minutes to go.", 4),
  )

  responses = "{response}\n{rest_prompt}".repeat(times)
  stdout = """
    Resuming sitting 1 after 10 rounds.
    {whole_briefing}

    Time to rest for 2 minutes, in fresh air and away from the bottles.
    {rest_prompt}{responses}
    The test was stopped after 10 rounds.

    Bottle  Strength  Right
         1  1%
         2  0.1%      6 of 6
         3  0.01%     1 of 4

    Threshold not found: the test was stopped too soon.

    """
  with_tool(() => {
    expect run_on_record(recorded("2027-01-05", tenths, "++-++-+++-"), "--resume r.txt", input)
      == CommandResult { exit_code: 1, stdout }
  })
}

test "a fix with no pick to fix leaves the rest's time, and the threshold" with scenarios {
  contents = recorded("2027-01-05", Row.standard().strengths, "++++++-++++-++-+++-+")
  stdout = """
    Resuming sitting 1 after 20 rounds.
    {whole_briefing}

    Time to rest for 5 minutes, in fresh air and away from the bottles.
    {rest_prompt}There's no pick to fix.
    {rest_prompt}Not yet: 5 minutes to go.
    {rest_prompt}
    The test was stopped after 20 rounds.

    Bottle  Strength  Right
         1  10%
         2  3%
         3  1%
         4  0.3%
         5  0.1%      2 of 2
         6  0.03%     2 of 2
         7  0.01%     4 of 4
         8  0.003%    7 of 8
         9  0.001%    1 of 4
        10  0.0003%

    {finding_lines("0.0016%", "0.00044% to 0.0043%")}

    """
  with_tool(() => {
    expect run_on_record(contents, "--rest 5m --resume r.txt", "fix a\n\nq\n")
      == CommandResult { exit_code: 0, stdout }
  })
}

fn letter_for(scented: Str, is_right: Bool, edit rng: random.Rng) -> Text {
  if is_right { return scented }
  ["A", "B", "C"].filter(letter => letter != scented)[rng.below(2)]
}

fn finish_any_rest(sniff: HostProcess) {
  if not screen(sniff).ends_with(rest_prompt) { return }
  _ = tasks.sleep(5s)
  sniff.type_text("\n")
}

// Gets to each of the answers that were meant by way of random slips and fixes, during rests and
// after them. Returns the model of what was typed, which is shorter if a slip ended the test.
fn play_with_slips(meant: Sitting, sniff: HostProcess, edit rng: random.Rng) -> Sitting {
  var sitting = Sitting { bottles: meant.bottles }
  for played, round in meant.rounds {
    finish_any_rest(sniff)
    (scented, _) = instruction(sniff)
    expect sniff.stdout()
      .lines()
      .last_items(2)[0]
      .starts_with("Round {played + 1}: dip {scented} in bottle {sitting.next_bottle() + 1} ")

    sitting.rounds.push(round)
    answers = List.filled_by(rng.below(3), _ => rng.chance(0.5)) + [round.is_right]
    for attempt, is_right in answers {
      if attempt > 0 and rng.chance(0.3) { finish_any_rest(sniff) }
      letter = letter_for(scented, is_right, edit rng)
      sniff.type_text(if attempt == 0 { "{letter}\n" } else { "fix {letter}\n" })
      sitting.fix(is_right)

      // A rest has already begun if it takes a fix to end the test.
      ends_at_once = attempt == 0 and sitting.is_over()
      rests = (if ends_at_once { played } else { played + 1 }) / 10
      expect screen(sniff).count("Time to rest") == rests
      if sitting.is_over() { return sitting }
    }
  }

  sniff.type_text("q\n")
  sitting
}

test "a test with fixed picks gets the model's rounds, rests and result, and reads back the same"
    with scenarios {
  set_time_limit(120s)
  with_tool(() => {
    var rng = random.new(2), verdicts = Set<Text>()
    for number in 0..60 {
      meant = model.random_sitting(edit rng)
      strengths = List.filled_by(meant.bottles, bottle => model.strength_text(bottle))
      sniff = start_command("--rest 5s --record {number}.txt {strengths.join(" ")}")
      sitting = play_with_slips(meant, sniff, edit rng)
      expect_result(sitting, sniff)

      outcome = sitting.verdict()
      rounds = sitting.rounds.size.with_noun("round", "rounds")
      expect run_command("--report {number}.txt").stdout
        .contains(", {rounds}\n{report.conclusion(outcome)}")
      verdicts.add(if outcome is :not_found(reason) { reason.name } else { "found" })
    }

    // Each way for a test to end has to have come up.
    expect ["found", "gave_out", "guessing", "never_missed", "stopped_too_soon"].all(
      name => verdicts.has(name)
    )
  })
}

test "a threshold isn't rounded out of the row" with scenarios {
  contents = recorded("2027-01-04", [5.0, 1.0, 0.2, 0.04, 0.008], "++++++-++-+++++-+++-++++++-+-++")
  with_tool(() => expect_report(contents, 1, """
    Sitting 1, 2027-01-04, 31 rounds
    {finding_lines("0.008%", "below the weakest bottle to 0.02%")}

    {too_few}
    """))
}

test "one lucky guess doesn't take the threshold from between two bottles" with scenarios {
  lucky = "++-++-+++-++-++-++"
  contents = recorded("2027-01-04", [10.0, 5.0, 2.5], lucky)
    + recorded("2027-01-05", [6.0, 5.0, 4.0, 3.0], lucky)
    + recorded("2027-01-06", halves, lucky)
  with_tool(() => expect_report(contents, 0, """
    Sitting 1, 2027-01-04, 18 rounds
    {finding_lines("3.5%", "below the weakest bottle to 5%")}

    Sitting 2, 2027-01-05, 18 rounds
    {finding_lines("4.5%", "below the weakest bottle to 5%")}

    Sitting 3, 2027-01-06, 18 rounds
    {finding_lines("1.8%", "below the weakest bottle to 2.5%")}

    Combined threshold: 3% (from 3 of 3 sittings)
    Plausible range: from 1.4% to 6.8% (about 9 chances in 10)

    """))
}

test "a threshold between the two weakest bottles isn't below the row" with scenarios {
  contents = recorded("2027-01-04", Row.standard().strengths, "+++-++++++++++-++++-+++-++++-++")
  with_tool(() => expect_report(contents, 1, """
    Sitting 1, 2027-01-04, 31 rounds
    {finding_lines("0.00041%", "below the weakest bottle to 0.001%")}

    {too_few}
    """))
}

test "nor is one between the two strongest above it" with scenarios {
  (bottles, answers, threshold) = each(
    ("10 9 8 7 6 5 4 3 2 1", "---+-++-+++-+++--++--+-+-++-+++-++-++", 9.7),
    ("1.25 0.625 0.3125 0.156", "+-++-++---++-+--+++-++-+++-+--+++", 1.1),
  )

  with_tool(() => {
    sniff = sit_with_answers(bottles, answers)
    expect sniff.wait_for_exit(1s) == 0 and printed_threshold(sniff.stdout()) == threshold
  })
}

const twenty: List<Strength> = [
  10.0, 5.0, 2.5, 1.25, 0.625, 0.312, 0.156, 0.0781, 0.0391, 0.0195, 0.00977, 0.00488, 0.00244,
  0.00122, 0.00061, 0.000305, 0.000153, 0.0000763, 0.0000381, 0.0000191,
]

test "a good nose that runs out of rounds on a long row gets its threshold" with scenarios {
  bottles = twenty.map(strength => "{strength}").join(" ")
  with_tool(() => {
    sniff = sit_with_answers(bottles, "+---+----+-++++----++-++++--++++--++++--++-++-++-+")
    expect sniff.wait_for_exit(1s) == 0 and sniff.stdout().contains("over after 50 rounds")
    expect 5.0 < printed_threshold(sniff.stdout()) < 10.0
  })
}

test "one that's stopped nine ahead at the strong bottles was stopped too soon" with scenarios {
  climb = "-".repeat(9) + "++-".repeat(4)
  contents = recorded("2027-01-04", twenty, climb + "++-".repeat(3))
    + recorded("2027-01-05", twenty, climb + "+")
    + recorded("2027-01-06", twenty, climb)
  with_tool(() => expect_report(contents, 1, """
    Sitting 1, 2027-01-04, 30 rounds
    Threshold not found: the test was stopped too soon.

    Sitting 2, 2027-01-05, 22 rounds
    Threshold not found: the test was stopped too soon.

    Sitting 3, 2027-01-06, 21 rounds
    Threshold not found: the answers look like guessing. Rest, or try stronger dilutions.

    {too_few}
    """))
}

// Writes over part of the record, as an editor that saves in place does.
fn write_over(at: Int, text: Str) {
  main_host().run_function(() => io.open_to_write("r.txt").write_at(at, text))
}

// Types a line after the record was changed, which has to end the test and add nothing.
fn expect_refused_after_edit(sniff: HostProcess, line: Str) {
  edited = saved()
  expect reply_to(sniff, line) == "" and saved() == edited
  expect sniff.wait_for_exit(1s) == 2 and sniff.stderr().contains("r.txt")
}

test "an answer or a fix is refused after an edit that keeps the record's length" with scenarios {
  line = each("a", "fix a")
  with_tool(() => {
    set_clock("2027-01-04T12:00:00Z")
    sniff = start_command("--record r.txt 1 0.1 0.01")
    scented = answer(sniff, is_right: false).scented
    expect screen(sniff).contains("Round 2")
    write_over(saved().size - 2, scented)
    expect_refused_after_edit(sniff, line)
    expect saved() == "{opening}0.1 {scented} {scented}\n"

    resumed = start_command("--resume r.txt")
    expect screen(resumed).contains("Round 2") and instruction(resumed).1 == 0.1
  })
}

test "nothing is added to a record that was changed in any way, anywhere, at any point in a test"
    with scenarios {
  set_time_limit(120s)
  with_tool(() => {
    var rng = random.new(1)
    for _ in 0..100 {
      write_file("r.txt", "# a note\n".repeat([0, 1, 20_000][rng.below(3)]) + opening.trim_end())
      sniff = start_command(if rng.chance(0.5) { "--record r.txt" } else { "--resume r.txt" })
      rounds = rng.below(11)
      give_answers(sniff, steady[..rounds])
      is_resting = screen(sniff).ends_with(rest_prompt)

      contents = saved()
      at = rng.below(contents.size)
      match rng.below(5) {
        0 => main_host().run_function(() => io.open_to_write("r.txt").resize(at))
        1 => main_host()
          .run_function(() => io.save("r.txt", "{contents[..at]}!{contents[at + 1..]}"))
        2 => write_over(contents.size, "!")
        else => write_over(at, "!")
      }

      is_fix = is_resting or (rounds > 0 and rng.chance(0.5))
      expect_refused_after_edit(sniff, if is_fix { "fix a" } else { "a" })
    }
  })
}

const repeats_first = "Not counted: it repeats sitting 1."

test "a sitting that's pasted twice counts once" with scenarios {
  with_tool(() => expect_report(recorded("2027-01-04", halves, steady).repeat(2), 1, """
    Sitting 1, 2027-01-04, {steady_on_halves}

    Sitting 2, 2027-01-04, {steady_on_halves}
    {repeats_first}

    {too_few}
    """))
}

test "other blotters make another sitting, but a note or a fixed slip doesn't" with scenarios {
  first = recorded("2027-01-04", halves, steady)
  contents = first
    + first.replace("B B", "C C")
    + "# from the other notebook\n"
    + first.replace("A A", "A B\nfix A")
    + first
  with_tool(() => expect_report(contents, 0, """
    Sitting 1, 2027-01-04, {steady_on_halves}

    Sitting 2, 2027-01-04, {steady_on_halves}

    Sitting 3, 2027-01-04, {steady_on_halves}
    {repeats_first}

    Sitting 4, 2027-01-04, {steady_on_halves}
    {repeats_first}

    Combined threshold: 1.8% (from 2 of 4 sittings)
    Plausible range: from 0.68% to 4.8% (about 9 chances in 10)

    """))
}

test "short sittings that are alike all count" with scenarios {
  first = recorded("2027-01-04", halves, steady)
  contents =
    first + first.replace("B B", "C C") + recorded("2027-01-05", [1.0, 0.1], "----").repeat(2)
  with_tool(() => expect_report(contents, 1, """
    Sitting 1, 2027-01-04, {steady_on_halves}

    Sitting 2, 2027-01-04, {steady_on_halves}

    Sitting 3, 2027-01-05, 4 rounds
    Threshold not found: the answers look like guessing. Rest, or try stronger dilutions.

    Sitting 4, 2027-01-05, 4 rounds
    Threshold not found: the answers look like guessing. Rest, or try stronger dilutions.

    {too_few}
    """))
}

// Makes up a sitting from few choices, so that two often differ in just one thing, or in nothing.
fn similar_sitting(edit rng: random.Rng) -> Text {
  date = ["2027-01-04", "2027-01-05"][rng.below(2)]
  strengths: List<Strength> = [Strength(10.0 + F64(rng.below(2))), 5.0, 2.5, 1.25, 0.625]
  answers = [steady, steady, steady[..9], steady[..10], "++-++-------"][rng.below(5)]
  recorded(date, strengths, answers).replace("C A", ["C A", "C B", "B A"][rng.below(3)])
}

// Returns the same sitting, perhaps in other words.
fn respelled(lines: Str, edit rng: random.Rng) -> Text {
  match rng.below(4) {
    0 => lines.replace("A A", "A B\nfix C\nfix A")
    1 => lines.replace("2.5 ", "2.50  ")
    2 => lines.replace("\n", "\r\n# a note\n")
    else => lines
  }
}

// Returns the end of a report, without the number of sittings.
fn combined_part(shown: Str, sittings: Size) -> Text {
  (shown.cut_text("Combined").1 else panic("no report")).replace(" of {sittings} sittings", "")
}

test "a report marks just the repeats, and combines as if they weren't there" with scenarios {
  set_time_limit(120s)
  with_tool(() => {
    var rng = random.new(1)
    for _ in 0..60 {
      sittings = List.filled_by(2 + rng.below(40), _ => similar_sitting(edit rng))
      contents = sittings.map(lines => respelled(lines, edit rng)).join("")
      shown = run_on_record(contents, "--report r.txt").stdout
      entries = shown.split_text("\n\n").list()

      var originals = List<Text>()
      for at, lines in sittings {
        if lines.lines().size > 10 and sittings[..at].find(lines) is some(first) {
          expect entries[at].ends_with("\nNot counted: it repeats sitting {first + 1}.")
        } else {
          expect not entries[at].contains("Not counted")
          originals.push(lines)
        }
      }

      expected = run_on_record(originals.join(""), "--report r.txt").stdout
      expect combined_part(shown, sittings.size) == combined_part(expected, originals.size)
    }
  })
}
