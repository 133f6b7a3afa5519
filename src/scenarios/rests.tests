// The rest after every ten rounds, and what can be typed during one.
import tasks
import server/scenarios { CommandResult, HostProcess, start_command }
import ../helpers { recorded }
import ../main { with_tool }
import ../row { Row }
import ./assistant {
  Answered, answer, expect_fix, finding_lines, gave_out, give_answers, instruction, reply_to,
  rest_prompt, screen, whole_briefing,
}
import ./record_file { run_on_record, tenths }

// Starts a test and gives ten answers, which have to bring the first rest. Returns the tenth too.
fn sit_until_rest(arguments: Str, answers: Str = "++-++-++-+") -> (HostProcess, Answered) {
  sniff = start_command(arguments)
  give_answers(sniff, answers[..9])
  expect not screen(sniff).contains("Time to rest")
  tenth = answer(sniff, is_right: answers[9] == '+')
  expect screen(sniff).ends_with(rest_prompt)
  (sniff, tenth)
}

test "a rest can't be cut short, and what's typed during it isn't taken for a pick" with scenarios {
  with_tool(() => {
    (sniff, _) = sit_until_rest("")
    expect screen(sniff).contains("Time to rest for 2 minutes")
    _ = tasks.sleep(119s)
    sniff.type_text("a\nb\n")
    expect screen(sniff).count("Not yet: 1 second to go.") == 2
    expect not screen(sniff).contains("Round 11")

    _ = tasks.sleep(1s)
    sniff.type_text("\nq\n")
    expect screen(sniff).contains("Round 11") and screen(sniff).contains("stopped after 10 rounds")
  })
}

test "the test can be stopped during a rest" with scenarios {
  with_tool(() => {
    (sniff, _) = sit_until_rest("--rest 45s")
    expect screen(sniff).contains("Time to rest for 45 seconds")
    if each(true, false) { sniff.type_text("q\n") } else { sniff.close_input() }
    expect sniff.wait_for_exit(1s) == 1 and not sniff.stdout().contains("Round 11")
  })
}

test "the longest test rests after every ten rounds, but not after the last" with scenarios {
  with_tool(() => {
    sniff = start_command("--rest 1s")
    for round in 1..=50 {
      _ = answer(sniff, is_right: round % 2 == 1)
      expect screen(sniff).count("Time to rest") == min(round / 10, 4)
      if round % 10 == 0 and round < 50 {
        _ = tasks.sleep(1s)
        sniff.type_text("\n")
      }
    }

    expect sniff.wait_for_exit(1s) == 1 and sniff.stdout().contains("over after 50 rounds")
  })
}

test "a nose that gives out just as a rest is due isn't kept waiting" with scenarios {
  with_tool(() => {
    (sniff, _) = sit_until_rest("--rest 1s", "++-++-++++")
    _ = tasks.sleep(2s)
    sniff.type_text("\n")
    give_answers(sniff, "++--------")
    expect sniff.wait_for_exit(1s) == 1 and sniff.stdout().count("Time to rest") == 1
    expect sniff.stdout().contains("over after 20 rounds") and sniff.stdout().ends_with(gave_out)
  })
}

test "a fix doesn't shorten a rest, start it again or bring it back" with scenarios {
  with_tool(() => {
    (sniff, Answered { scented, plain, .. }) = sit_until_rest("1 0.1 0.01")
    _ = tasks.sleep(90s)
    expect reply_to(sniff, "fix {plain}") == "Round 10's pick is now {plain}.\n{rest_prompt}"
    expect reply_to(sniff, "") == "Not yet: 30 seconds to go.\n{rest_prompt}"

    // It still takes Enter to end the rest once its time is up.
    _ = tasks.sleep(30s)
    expect reply_to(sniff, "fix {plain}") == "Round 10's pick is now {plain}.\n{rest_prompt}"
    expect reply_to(sniff, "").starts_with("\nRound 11: dip") and instruction(sniff).1 == 1.0
    expect_fix(sniff, 10, scented, 0.1)
  })
}

test "a fix that ends the test doesn't wait for the rest" with scenarios {
  with_tool(() => {
    (sniff, Answered { plain, .. }) = sit_until_rest("1 0.1", "+-+-+----+")
    expect reply_to(sniff, "fix {plain}")
      .starts_with("Round 10's pick is now {plain}.\n\nThe test is over after 10 rounds.\n")
    expect sniff.wait_for_exit(1s) == 1 and sniff.stdout().contains("3 of 10")
  })
}

test "a resumed sitting has its briefing, and the rest that's due" with scenarios {
  contents =
    recorded("2027-01-04", [1.0, 0.1], "----") + recorded("2027-01-05", tenths, "++-++-++-+")
  stdout = """
    Resuming sitting 2 after 10 rounds.
    {whole_briefing}

    Time to rest for 2 minutes, in fresh air and away from the bottles.
    Press Enter when the rest is over.{" "}
    The test was stopped after 10 rounds.

    Bottle  Strength  Right
         1  1%
         2  0.1%      7 of 7
         3  0.01%     0 of 3

    Threshold not found: the test was stopped too soon.

    """
  with_tool(() => {
    expect run_on_record(contents, "--resume r.txt", "q\n")
      == CommandResult { exit_code: 1, stdout }
  })
}

test "the rest that begins a resumed sitting has no pick to fix" with scenarios {
  (input, response, times) = each(
    ("fix b\nq\n", "There's no pick to fix.", 1),
    ("  FIX   C \nFix a\n", "There's no pick to fix.", 2),
    ("fix\nfixb\nfix d\nfix a b\nq\n", "Not yet: 2 minutes to go.", 4),
  )

  responses = "{response}\n{rest_prompt}".repeat(times)
  stdout = """
    Resuming sitting 1 after 10 rounds.
    {whole_briefing}

    Time to rest for 2 minutes, in fresh air and away from the bottles.
    {rest_prompt}{responses}
    The test was stopped after 10 rounds.

    Bottle  Strength  Right
         1  1%
         2  0.1%      6 of 6
         3  0.01%     1 of 4

    Threshold not found: the test was stopped too soon.

    """
  with_tool(() => {
    expect run_on_record(recorded("2027-01-05", tenths, "++-++-+++-"), "--resume r.txt", input)
      == CommandResult { exit_code: 1, stdout }
  })
}

test "a fix with no pick to fix leaves the rest's time, and the threshold" with scenarios {
  contents = recorded("2027-01-05", Row.standard().strengths, "++++++-++++-++-+++-+")
  stdout = """
    Resuming sitting 1 after 20 rounds.
    {whole_briefing}

    Time to rest for 5 minutes, in fresh air and away from the bottles.
    {rest_prompt}There's no pick to fix.
    {rest_prompt}Not yet: 5 minutes to go.
    {rest_prompt}
    The test was stopped after 20 rounds.

    Bottle  Strength  Right
         1  10%
         2  3%
         3  1%
         4  0.3%
         5  0.1%      2 of 2
         6  0.03%     2 of 2
         7  0.01%     4 of 4
         8  0.003%    7 of 8
         9  0.001%    1 of 4
        10  0.0003%

    {finding_lines("0.0016%", "0.00044% to 0.0043%")}

    """
  with_tool(() => {
    expect run_on_record(contents, "--rest 5m --resume r.txt", "fix a\n\nq\n")
      == CommandResult { exit_code: 0, stdout }
  })
}
