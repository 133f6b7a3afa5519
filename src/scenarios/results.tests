// How a test at the bench ends, and the result that it gives.
import server/scenarios
import ../go_math { GoMath }
import ../helpers { printed_threshold }
import ../main { with_tool }
import ./assistant { finding_lines, gave_out, screen, sit, sit_with_answers }
import ./record_file { twenty }

test "a whole test finds the threshold" with scenarios {
  with_tool(() => {
    sniff = sit("0.01 1 0.1 10", 0.1)
    expect sniff.wait_for_exit(1s) == 0 and sniff.stderr() == ""
    expect sniff.stdout().ends_with("""
      The test is over after 19 rounds.

      Bottle  Strength  Right
           1  10%
           2  1%        2 of 2
           3  0.1%      12 of 12
           4  0.01%     0 of 5

      Threshold: 0.032% (smelled half of the time, not counting lucky guesses)
      Plausible range: from below the weakest bottle to 0.1% (about 9 chances in 10)

      """)
  })
}

test "the test in README.md ends as it's shown there" with scenarios {
  with_tool(() => {
    expect sit("1 0.1 0.01", 0.1).stdout().ends_with("""
      The test is over after 17 rounds.

      Bottle  Strength  Right
           1  1%
           2  0.1%      12 of 12
           3  0.01%     0 of 5

      {finding_lines("0.032%", "below the weakest bottle to 0.1%")}

      """)
  })
}

test "the threshold lies between a bottle that was always picked and one that never was"
    with scenarios {
  with_tool(() => {
    sniff = sit_with_answers("10 5 2.5 1.25 0.625", "++-++-++-++-++-++")
    expect sniff.wait_for_exit(1s) == 0 and sniff.stdout().contains("over after 17 rounds")
    expect 1.25 < printed_threshold(sniff.stdout()) < 2.5
  })
}

test "a threshold between the two strongest bottles isn't above the row" with scenarios {
  (bottles, answers, threshold) = each(
    ("10 9 8 7 6 5 4 3 2 1", "---+-++-+++-+++--++--+-+-++-+++-++-++", 9.7),
    ("1.25 0.625 0.3125 0.156", "+-++-++---++-+--+++-++-+++-+--+++", 1.1),
  )

  with_tool(() => {
    sniff = sit_with_answers(bottles, answers)
    expect sniff.wait_for_exit(1s) == 0 and printed_threshold(sniff.stdout()) == threshold
  })
}

test "a sure nose that's near the top of a long row isn't told that it's guessing" with scenarios {
  // The test starts in the middle, so it takes nine misses to get to 2.5%.
  halvings = List.filled_by(24, at => "{10.0 / 2.0.powi(at)}")
  with_tool(() => {
    sniff = sit(halvings.join(" "), 2.5)
    expect sniff.wait_for_exit(1s) == 0 and sniff.stdout().contains("Threshold: 1.")
  })
}

test "a good nose that runs out of rounds on a long row gets its threshold" with scenarios {
  bottles = twenty.map(strength => "{strength}").join(" ")
  with_tool(() => {
    sniff = sit_with_answers(bottles, "+---+----+-++++----++-++++--++++--++++--++-++-++-+")
    expect sniff.wait_for_exit(1s) == 0 and sniff.stdout().contains("over after 50 rounds")
    expect 5.0 < printed_threshold(sniff.stdout()) < 10.0
  })
}

test "a nose that smells everything, or nothing, gets no threshold" with scenarios {
  (sign, reason) = each(("+", "never missed"), ("-", "look like guessing"))
  with_tool(() => {
    sniff = sit_with_answers("", sign.repeat(50))
    expect sniff.wait_for_exit(1s) == 1
    expect sniff.stdout().contains("Threshold not found") and sniff.stdout().contains(reason)
  })
}

test "six of six at the weakest bottle isn't called guessing" with scenarios {
  with_tool(() => {
    sniff = sit_with_answers("1 0.1", "--++++++++")
    expect sniff.wait_for_exit(1s) == 1 and sniff.stdout().contains("over after 10 rounds")
    expect sniff.stdout().lines().last() is some(conclusion) and conclusion.contains("never missed")
  })
}

test "a test that's stopped short of beating luck is only guessing if no more than half were right"
    with scenarios {
  (answers, reason) = each(("+++-++-+++-+", "stopped too soon"), ("++-++--++---", "like guessing"))
  with_tool(() => {
    sniff = sit_with_answers("", answers)
    sniff.type_text("q\n")
    expect sniff.wait_for_exit(1s) == 1 and sniff.stdout().contains("stopped after 12 rounds")
    expect sniff.stdout().lines().last() is some(conclusion) and conclusion.contains(reason)
  })
}

test "a nose that gives out ends the test, and gets a score sheet but no threshold" with scenarios {
  (bottles, answers, rounds) = each(
    ("", "++++++-+-+-+++++-+++----+--++-+--++--++", 27),
    ("", "++++++--------", 14),
    ("0.7 0.07 0.007", "+++-+++-++-----", 15),
  )

  with_tool(() => {
    sniff = sit_with_answers(bottles, answers)
    expect screen(sniff).ends_with(gave_out) and sniff.wait_for_exit(1s) == 1
    expect sniff.stdout().contains("The test is over after {rounds} rounds.\n\nBottle  Strength")
  })
}

test "misses don't end a test if no bottle was shown, or they're short of ten times as strong"
    with scenarios {
  (bottles, answers) = each(("", "+++++-------"), ("0.69 0.07 0.007", "+++-+++-++-----"))
  with_tool(() => {
    expect screen(sit_with_answers(bottles, answers)).contains("Round {answers.size + 1}: dip")
  })
}

test "a wrong score from Go gives no estimate, but the answers are still shown" with scenarios {
  GoMath.erfinv.answer_next(F64.infinity())
  with_tool(() => {
    sniff = sit("", 0.1)
    expect sniff.wait_for_exit(1s) == 3 and sniff.stderr().contains("doesn't fit the table")
    expect sniff.stdout().contains("12 of 12") and not sniff.stdout().contains("Threshold")
  })
}
