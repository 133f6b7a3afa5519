// Random tests, compared with the plain model: typed in one go, resumed, and with fixes.
import random
import tasks
import server/scenarios { HostProcess, run_command, start_command }
import ../main { with_tool }
import ../model { Sitting }
import ../report
import ./assistant { answer, instruction, rest_prompt, screen, set_clock }

// Returns the score sheet's lines, with one space between their words.
fn sheet_lines(sitting: Sitting) -> List<Text> {
  var lines: List<Text> = ["Bottle Strength Right"]
  for bottle, tally in sitting.tallies() {
    tries = tally.right + tally.missed
    score = if tries > 0 { " {tally.right} of {tries}" } else { "" }
    lines.push("{bottle + 1} {model.strength_text(bottle)}%{score}")
  }

  lines
}

fn expect_result(sitting: Sitting, sniff: HostProcess) {
  expect sniff.wait_for_exit(1s) == if sitting.verdict() is :found(_) { 0 } else { 1 }

  shown = sniff.stdout()
  [ending, sheet, conclusion] = (shown.cut_text("\nThe test ").1 else "").split_text("\n\n").list()
    else panic("the result has three parts")
  how = if sitting.is_over() { "is over" } else { "was stopped" }
  expect ending == "{how} after {sitting.rounds.size.with_noun("round", "rounds")}."
  expect sheet.lines().map(line => line.words().list().join(" ")) == sheet_lines(sitting)
  expect conclusion == report.conclusion(sitting.verdict())
  expect shown.count("Threshold") == 1 and sniff.stderr() == ""
}

// Gives the model's answers, and checks all that the program says between them.
fn play(sitting: Sitting, sniff: HostProcess, edit rng: random.Rng) {
  var seen = screen(sniff).cut_text("\nRound 1:").0.size
  for played, round in sitting.rounds {
    if played > 0 and played % 10 == 0 {
      expect screen(sniff)[seen..].starts_with("\nTime to rest for 5 seconds")
      seen = sniff.stdout().size
      _ = tasks.sleep(5s)
      sniff.type_text("\n")
    }

    (scented, _) = instruction(sniff)
    plain = ["A", "B", "C"].filter(letter => letter != scented)
    expect sniff.stdout()[seen..]
      == "\nRound {played + 1}: dip {scented} in bottle {round.bottle + 1} "
        + "({model.strength_text(round.bottle)}%), and {plain[0]} and {plain[1]} in plain solvent."
        + "\nWhich did the perfumer pick? "
    seen = sniff.stdout().size
    sniff.type_text(if round.is_right { "{scented}\n" } else { "{plain[rng.below(2)]}\n" })
  }

  if not sitting.is_over() { sniff.type_text("q\n") }
}

fn expect_like_model(sitting: Sitting, edit rng: random.Rng) {
  var strengths = List.filled_by(sitting.bottles, bottle => model.strength_text(bottle))
  rng.shuffle(edit strengths)
  sniff = start_command("--rest 5s {strengths.join(" ")}")
  play(sitting, sniff, edit rng)
  expect_result(sitting, sniff)
}

test "each round on the screen, the result and the exit code are the plain model's" with scenarios {
  set_time_limit(120s)
  with_tool(() => {
    var rng = random.new(2), verdicts = Set<Text>(), longest = 0
    for _ in 0..200 {
      sitting = model.random_sitting(edit rng)
      expect_like_model(sitting, edit rng)
      verdicts.add(if sitting.verdict() is :not_found(reason) { reason.name } else { "found" })
      if sitting.rounds.size == 50 { longest += 1 }
    }

    // The made-up tests have to reach all seven verdicts, and the last round, for this to show
    // much.
    expect verdicts.size == 7 and longest >= 10
  })
}

fn interrupt(sniff: HostProcess, edit rng: random.Rng) {
  _ = screen(sniff)
  match rng.below(5) {
    0 => sniff.type_text("q\n")
    1 => sniff.close_input()
    2 => sniff.signal(:int)
    3 => sniff.signal(:kill)
    else => scenarios.power_loss()
  }

  expect sniff.wait_for_exit(1s) is not none
}

// Records the model's answers, with an interruption before about one round in four.
fn play_in_parts(sitting: Sitting, edit rng: random.Rng) -> HostProcess {
  strengths = List.filled_by(sitting.bottles, bottle => model.strength_text(bottle))
  var sniff = start_command("--rest 0s --record r.txt {strengths.join(" ")}")
  for played, round in sitting.rounds {
    if rng.chance(0.25) {
      interrupt(sniff, edit rng)
      sniff = start_command("--rest 0s --resume r.txt")
    }

    (scented, _) = instruction(sniff)
    expect sniff.stdout()
      .contains("Round {played + 1}: dip {scented} in bottle {round.bottle + 1} ")
    _ = answer(sniff, round.is_right)
  }

  if not sitting.is_over() { sniff.type_text("q\n") }
  sniff
}

test "a sitting that's resumed or read back gets the result of the model's one go" with scenarios {
  set_time_limit(120s)
  with_tool(() => {
    set_clock("2027-01-04T00:00:00Z")
    var rng = random.new(2), entries = ""
    for number in 1..=40 {
      sitting = model.random_sitting(edit rng)
      expect_result(sitting, play_in_parts(sitting, edit rng))
      rounds = sitting.rounds.size.with_noun("round", "rounds")
      conclusion = report.conclusion(sitting.verdict())
      entries.add("Sitting {number}, 2027-01-04, {rounds}\n{conclusion}\n")
    }

    expect run_command("--report r.txt").stdout.starts_with("{entries}Combined threshold")
  })
}

fn letter_for(scented: Str, is_right: Bool, edit rng: random.Rng) -> Text {
  if is_right { return scented }
  ["A", "B", "C"].filter(letter => letter != scented)[rng.below(2)]
}

fn finish_any_rest(sniff: HostProcess) {
  if not screen(sniff).ends_with(rest_prompt) { return }
  _ = tasks.sleep(5s)
  sniff.type_text("\n")
}

// Gets to each of the answers that were meant by way of random slips and fixes, during rests and
// after them. Returns the model of what was typed, which is shorter if a slip ended the test.
fn play_with_slips(meant: Sitting, sniff: HostProcess, edit rng: random.Rng) -> Sitting {
  var sitting = Sitting { bottles: meant.bottles }
  for played, round in meant.rounds {
    finish_any_rest(sniff)
    (scented, _) = instruction(sniff)
    expect sniff.stdout()
      .lines()
      .last_items(2)[0]
      .starts_with("Round {played + 1}: dip {scented} in bottle {sitting.next_bottle() + 1} ")

    sitting.rounds.push(round)
    answers = List.filled_by(rng.below(3), _ => rng.chance(0.5)) + [round.is_right]
    for attempt, is_right in answers {
      if attempt > 0 and rng.chance(0.3) { finish_any_rest(sniff) }
      letter = letter_for(scented, is_right, edit rng)
      sniff.type_text(if attempt == 0 { "{letter}\n" } else { "fix {letter}\n" })
      sitting.fix(is_right)

      // A rest has already begun if it takes a fix to end the test.
      ends_at_once = attempt == 0 and sitting.is_over()
      rests = (if ends_at_once { played } else { played + 1 }) / 10
      expect screen(sniff).count("Time to rest") == rests
      if sitting.is_over() { return sitting }
    }
  }

  sniff.type_text("q\n")
  sitting
}

test "a test with fixed picks gets the model's rounds, rests and result, and reads back the same"
    with scenarios {
  set_time_limit(120s)
  with_tool(() => {
    var rng = random.new(2), verdicts = Set<Text>()
    for number in 0..60 {
      meant = model.random_sitting(edit rng)
      strengths = List.filled_by(meant.bottles, bottle => model.strength_text(bottle))
      sniff = start_command("--rest 5s --record {number}.txt {strengths.join(" ")}")
      sitting = play_with_slips(meant, sniff, edit rng)
      expect_result(sitting, sniff)

      verdict = sitting.verdict()
      rounds = sitting.rounds.size.with_noun("round", "rounds")
      expect run_command("--report {number}.txt").stdout
        .contains(", {rounds}\n{report.conclusion(verdict)}")
      verdicts.add(if verdict is :not_found(reason) { reason.name } else { "found" })
    }

    // Each way for a test to end has to have come up.
    expect ["found", "gave_out", "guessing", "never_missed", "stopped_too_soon"].all(
      name => verdicts.has(name)
    )
  })
}
