// Fixing a pick while the next round is on the screen.
import server/scenarios { start_command, write_file }
import ../main { with_tool }
import ./assistant {
  Answered, answer, expect_fix, give_answers, instruction, pick_prompt, reply_to, screen,
  sit_with_answers,
}
import ./record_file { opening, saved }

test "a miss that's fixed counts as right, and the next round is shown again" with scenarios {
  with_tool(() => {
    sniff = start_command("1 0.1 0.01")
    scented = answer(sniff, is_right: false).scented
    expect instruction(sniff).1 == 1.0
    expect_fix(sniff, 1, scented, 0.1)
    give_answers(sniff, "+")
    expect screen(sniff).contains("Round 3: dip") and instruction(sniff).1 == 0.01
    expect reply_to(sniff, "q") == """

      The test was stopped after 2 rounds.

      Bottle  Strength  Right
           1  1%
           2  0.1%      2 of 2
           3  0.01%

      Threshold not found: the test was stopped too soon.

      """
  })
}

test "a fix can end the test, and then stands" with scenarios {
  with_tool(() => {
    sniff = sit_with_answers("1 0.1", "---")
    Answered { scented, plain, .. } = answer(sniff, is_right: true)
    expect screen(sniff).contains("Round 5: dip")
    expect reply_to(sniff, "  FIX   {plain.lower_ascii()} \nfix {scented}") == """
      Round 4's pick is now {plain}.

      The test is over after 4 rounds.

      Bottle  Strength  Right
           1  1%        0 of 4
           2  0.1%

      Threshold not found: the answers look like guessing. Rest, or try stronger dilutions.

      """
    expect sniff.wait_for_exit(1s) == 1
  })
}

test "a pick can be fixed again and again, and the next round is drawn afresh each time"
    with scenarios {
  with_tool(() => {
    sniff = sit_with_answers("1 0.1 0.01", "+")
    Answered { scented, plain, .. } = answer(sniff, is_right: true)
    expect instruction(sniff).1 == 0.01
    expect_fix(sniff, 2, plain, 1.0)

    var drawn = Set<Text>()
    for _ in 0..60 {
      expect_fix(sniff, 2, scented, 0.01)
      drawn.add(instruction(sniff).0)
    }

    expect drawn.size == 3
  })
}

test "with no pick typed since the start, a fix leaves the round and the record as they are"
    with scenarios {
  arguments = each("", "--record r.txt", "--resume r.txt")
  with_tool(() => {
    write_file("r.txt", "{opening}0.1 A B\n")
    sniff = start_command(arguments)
    (scented, _) = instruction(sniff)
    contents = saved()
    expect reply_to(sniff, "fix a") == "There's no pick to fix.\n{pick_prompt}"
    expect saved() == contents and reply_to(sniff, "{scented}\nq").contains("1 of 1")
  })
}
