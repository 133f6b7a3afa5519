// Adding a test to its record, whatever fails or runs at the same time.
import sim
import server/scenarios {
  CommandResult, main_host, read_file, run_command, start_command, write_file,
}
import ../main { with_tool }
import ../record
import ./assistant {
  Answered, answer, expect_fix, give_answers, instruction, is_refusal, reply_to, screen, set_clock,
  sit_with_answers,
}
import ./record_file { opening, saved }

test "a sitting starts on a line of its own, after all that the record had" with scenarios {
  (contents, line_end) = each(
    ("", ""),
    ("# Hedione", "\n"),
    ("{opening}0.1 A A", "\n"),
    ("\u{feff}{opening}0.10  A A\r\n\r\n", ""),
  )

  with_tool(() => {
    set_clock("2027-01-04T12:00:00Z")
    write_file("r.txt", contents)
    expect run_command("--record r.txt 1 0.1 0.01").exit_code == 1
    expect saved() == "{contents}{line_end}{opening}"
  })
}

test "a fix is added to the record, and still holds after a power cut" with scenarios {
  with_tool(() => {
    write_file("r.txt", opening)
    sniff = start_command("--resume r.txt")
    Answered { scented, plain, .. } = answer(sniff, is_right: false)
    expect_fix(sniff, 1, scented, 0.1)
    scenarios.power_loss()
    expect saved() == "{opening}0.1 {scented} {plain}\nfix {scented}\n"

    resumed = start_command("--resume r.txt")
    expect instruction(resumed).1 == 0.1 and reply_to(resumed, "q").contains("1 of 1")
  })
}

test "an answer that can't be saved ends the test, and leaves no part of its line" with scenarios {
  is_full = each(true, false)
  with_tool(() => {
    sniff = start_command("--record r.txt")
    give_answers(sniff, "+")
    (shown, contents) = (screen(sniff), saved())
    main_host()
      .edit_disk(disk => if is_full { disk.free_bytes = 3 } else { disk.failing_syncs = 1 })
    give_answers(sniff, "+")
    expect sniff.wait_for_exit(1s) == 2 and sniff.stderr().contains("r.txt")
    expect sniff.stdout() == shown and saved() == contents
  })
}

test "a fix that can't be saved ends the test, and isn't confirmed" with scenarios {
  is_full = each(true, false)
  with_tool(() => {
    sniff = sit_with_answers("--record r.txt", "+")
    expect screen(sniff).contains("Round 2")
    contents = saved()
    main_host()
      .edit_disk(disk => if is_full { disk.free_bytes = 3 } else { disk.failing_syncs = 1 })
    expect reply_to(sniff, "fix a") == "" and saved() == contents
    expect sniff.wait_for_exit(1s) == 2 and sniff.stderr().contains("r.txt")
  })
}

test "whatever fails, the record keeps what it had, and each answer that the screen moved on from"
    with scenarios {
  set_time_limit(120s)
  (earlier, arguments) = each(
    ("", "--record r.txt 5 0.5"),
    ("# Hedione\n{opening}0.1 A A", "--record r.txt 5 0.5"),
    ("sitting 2027-01-04 5 0.5", "--resume r.txt"),
  )

  with_tool(() => {
    if not earlier.is_empty() { write_file("r.txt", earlier) }
    shown = simulate(() => run_command(arguments, input: "a\nb\nfix c\n")).stdout
    scenarios.power_loss()

    contents = read_file("r.txt") else ""
    expect contents.starts_with(earlier)
    if shown.is_empty() { return }

    lines = (contents.cut_text(" 5 0.5").1 else panic("the sitting was lost")).lines()
    for (round, pick, next) in [(1, "A", "Round 2"), (2, "B", "Round 3")] {
      if not shown.contains(next) { break }
      scented = shown.cut_text("Round {round}: dip ").1 else panic("that round was shown")
      expect lines[round] == "5 {scented[..1]} {pick}"
    }

    if shown.contains("pick is now") { expect lines[3] == "fix C" }
  })
}

test "a record that's in use can be reported on, but takes no other test" with scenarios {
  option = each("--record", "--resume")
  with_tool(() => {
    write_file("r.txt", opening)
    sniff = start_command("{option} r.txt")
    give_answers(sniff, "+")
    expect screen(sniff).contains("Round 2")
    contents = saved()
    expect is_refusal(run_command("--record ./r.txt", input: "a\n"), "another test is using")
    expect is_refusal(run_command("--resume r.txt", input: "a\n"), "another test is using")
    expect run_command("--report r.txt").stdout.contains(", 1 round\n") and saved() == contents

    sniff.signal(:kill)
    expect sniff.wait_for_exit(1s) is not none and run_command("--record r.txt").exit_code == 1
  })
}

test "two tests that start at once never mix their lines" with scenarios {
  operation = each(1..=60)
  with_tool(() => {
    (first, second) = sim.pause_at_file_operation(
      operation,
      1m,
      () => run_command("--record r.txt 1 0.1", input: "a\nb\n"),
      _ => run_command("--record r.txt 5 0.5", input: "a\nb\n"),
    )

    if operation == 60 { expect second is none }  // So no operation was left out.

    outcomes: List<CommandResult> = if second is some(other) { [first, other] } else { [first] }
    played = outcomes.count(outcome => outcome.exit_code == 1)
    refused = outcomes.count(outcome => is_refusal(outcome, "another test is using"))
    expect played >= 1 and played + refused == outcomes.size
    expect record.parse(saved()).map(entry => entry.sitting.stairs.rounds) == List.filled(played, 2)
  })
}
