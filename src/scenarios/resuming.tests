// Going on with a record's last sitting.
import io
import server/scenarios { CommandResult, main_host, start_command, write_file }
import ../helpers { recorded }
import ../main { with_tool }
import ../row { Row }
import ./assistant {
  answer, instruction, is_refusal, rest_prompt, screen, set_clock, whole_briefing,
}
import ./record_file { opening, run_on_record, saved, tenths }

test "a new record has the sitting and its answered rounds after Ctrl-C, and can be resumed"
    with scenarios {
  with_tool(() => {
    set_clock("2027-01-04T12:00:00Z")
    sniff = start_command("--record r.txt 0.01 1 0.1")
    rounds = answer(sniff, is_right: true).line() + answer(sniff, is_right: false).line()
    sniff.type_text("d\n")
    expect screen(sniff).contains("Round 3")
    sniff.signal(:int)
    expect sniff.wait_for_exit(1s) is not none and saved() == opening + rounds

    set_clock("2027-01-05T12:00:00Z")
    resumed = start_command("--resume r.txt")
    expect screen(resumed).starts_with("Resuming sitting 1 after 2 rounds.\nKeep this screen")
    expect screen(resumed).contains("Round 3") and instruction(resumed).1 == 1.0
    third = answer(resumed, is_right: true).line()
    resumed.type_text("q\n")
    expect resumed.wait_for_exit(1s) == 1 and resumed.stdout().contains("stopped after 3 rounds")
    expect saved() == opening + rounds + third
  })
}

test "a resumed sitting counts the last of its recorded fixes" with scenarios {
  contents = recorded("2027-01-05", tenths, "++-++-++-") + "0.1 B B\nfix A\nfix C\n"
  stdout = """
    Resuming sitting 1 after 10 rounds.
    {whole_briefing}

    Time to rest for 90 seconds, in fresh air and away from the bottles.
    {rest_prompt}
    The test was stopped after 10 rounds.

    Bottle  Strength  Right
         1  1%
         2  0.1%      6 of 7
         3  0.01%     0 of 3

    Threshold not found: the test was stopped too soon.

    """
  with_tool(() => {
    expect run_on_record(contents, "--rest 90s --resume r.txt", "Q\n")
      == CommandResult { exit_code: 1, stdout }
  })
}

test "only a last sitting that isn't over can be resumed" with scenarios {
  ended = recorded("2027-01-04", Row.standard().strengths, "++++++--------")
  (contents, message) = each(
    (ended, "over"),
    (opening + ended, "over"),
    ("", "no sitting"),
    ("# Hedione", "no sitting"),
  )
  with_tool(() => {
    expect is_refusal(run_on_record(contents, "--resume r.txt", "a\n"), message)
  })
}

test "a round that was shown but not answered is drawn afresh" with scenarios {
  with_tool(() => {
    screens = List.filled_by(40, _ => run_on_record("{opening}0.1 A A", "--resume r.txt").stdout)
    expect screens[0].starts_with("Resuming sitting 1 after 1 round.\n")
    for letter in ["A", "B", "C"] {
      expect screens.any(shown => shown.contains("Round 2: dip {letter} in bottle 2"))
    }
  })
}

test "an answer that a killed test left unsynced is safe once the resumed one moves on"
    with scenarios {
  with_tool(() => {
    write_file("r.txt", opening)
    main_host().run_function(() => io.open_to_write("r.txt").add("0.1 A A\n"))
    expect screen(start_command("--resume r.txt")).contains("Round 2")
    scenarios.power_loss()
    expect saved() == "{opening}0.1 A A\n"
  })
}
