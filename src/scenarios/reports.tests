// What --report says of each sitting in a record, and of all of them together.
import random
import server/scenarios { CommandResult }
import ../go_math { GoMath }
import ../helpers { recorded }
import ../main { with_tool }
import ../row { Row, Strength }
import ./assistant { finding_lines }
import ./record_file { halves, run_on_record, steady, tenths, twenty }

const too_few = "Combined threshold not found: too few sittings found one.\n"
const steady_on_halves = "17 rounds\n{finding_lines("1.8%", "below the weakest bottle to 2.5%")}"

fn expect_report(contents: Str, exit_code: Int, stdout: Str) {
  expect run_on_record(contents, "--report r.txt") == CommandResult { exit_code, stdout }
}

test "a report gives each sitting's result, and combines those that found one" with scenarios {
  standard = Row.standard().strengths
  sittings = [
    recorded("2027-01-04", standard, "++++-++-++-++-++-++"),
    recorded("2027-01-04", standard, "++++++--------"),
    recorded("2027-01-05", standard, "+"),
    recorded("2027-01-05", [1.0, 0.1], "----"),
    recorded("2027-01-06", standard, "+++-++++--++-+++-++-+-++"),
  ]

  contents = "# Iso E Super in ethanol\n\n{sittings.join("\n# another sitting\n")}"
  with_tool(() => expect_report(contents.trim_end(), 0, """
    Sitting 1, 2027-01-04, 19 rounds
    {finding_lines("0.017%", "0.0032% to 0.03%")}

    Sitting 2, 2027-01-04, 14 rounds
    Threshold not found: the nose seems to have given out. Test again another day.

    Sitting 3, 2027-01-05, 1 round
    Threshold not found: the test was stopped too soon.

    Sitting 4, 2027-01-05, 4 rounds
    Threshold not found: the answers look like guessing. Rest, or try stronger dilutions.

    Sitting 5, 2027-01-06, 24 rounds
    {finding_lines("0.046%", "0.017% to 0.093%")}

    Combined threshold: 0.028% (from 2 of 5 sittings)
    Plausible range: from 0.01% to 0.076% (about 9 chances in 10)

    """))
}

test "the record in README.md gets the report that's shown there" with scenarios {
  contents = """
    # Iso E Super in ethanol
    sitting 2027-01-04 1 0.3 0.1 0.03 0.01 0.003
    0.1 B B
    0.1 C A
    fix C
    0.03 A A
    0.03 A A
    0.01 C B
    0.03 B B
    0.03 C C
    0.01 A C
    0.03 B B
    0.03 A A
    0.01 C C
    sitting 2027-01-05 1 0.3 0.1 0.03 0.01 0.003
    0.1 A A
    0.1 C C
    0.03 B A
    0.1 B B
    0.1 A A
    0.03 C C
    0.03 B B
    0.01 B C
    0.03 A A
    0.03 C C
    0.01 A A

    """
  with_tool(() => expect_report(contents, 0, """
    Sitting 1, 2027-01-04, 11 rounds
    Threshold: 0.011% (smelled half of the time, not counting lucky guesses)
    Plausible range: from below the weakest bottle to 0.029% (about 9 chances in 10)

    Sitting 2, 2027-01-05, 11 rounds
    Threshold: 0.016% (smelled half of the time, not counting lucky guesses)
    Plausible range: from below the weakest bottle to 0.065% (about 9 chances in 10)

    Combined threshold: 0.013% (from 2 of 2 sittings)
    Plausible range: from 0.005% to 0.035% (about 9 chances in 10)

    """))
}

test "sittings on different rows are combined" with scenarios {
  contents = recorded("2026-12-30", tenths, "+-++++++-+++-++-+++-+++++-")
    + recorded("2026-12-31", halves, steady)
    + recorded("2027-01-02", tenths, steady)
  with_tool(() => expect_report(contents, 0, """
    Sitting 1, 2026-12-30, 26 rounds
    {finding_lines("0.017%", "below the weakest bottle to 0.063%")}

    Sitting 2, 2026-12-31, {steady_on_halves}

    Sitting 3, 2027-01-02, 17 rounds
    {finding_lines("0.032%", "below the weakest bottle to 0.1%")}

    Combined threshold: 0.099% (from 3 of 3 sittings)
    Plausible range: from below the weakest bottle to 1.8% (about 9 chances in 10)

    """))
}

test "thresholds from just half of the sittings aren't combined" with scenarios {
  contents = recorded("2027-01-02", halves, steady)
    + recorded("2027-01-03", [1.0, 0.1], "----")
    + recorded("2027-01-04", halves, steady)
    + recorded("2027-01-05", [1.0, 0.1], "++++++++")
  with_tool(() => expect_report(contents, 1, """
    Sitting 1, 2027-01-02, {steady_on_halves}

    Sitting 2, 2027-01-03, 4 rounds
    Threshold not found: the answers look like guessing. Rest, or try stronger dilutions.

    Sitting 3, 2027-01-04, {steady_on_halves}

    Sitting 4, 2027-01-05, 8 rounds
    Threshold not found: the weakest bottle that was given was never missed, so it may lie lower.

    {too_few}
    """))
}

test "twelve sittings that agree get the narrowest range" with scenarios {
  var contents = "", expected = ""
  for day in 1..=12 {
    contents.add(recorded("2026-12-{day.zero_pad(2)}", halves, steady))
    expected.add("Sitting {day}, 2026-12-{day.zero_pad(2)}, {steady_on_halves}\n\n")
  }

  with_tool(() => expect_report(contents, 0, """
    {expected}Combined threshold: 1.8% (from 12 of 12 sittings)
    Plausible range: from 1.1% to 2.9% (about 9 chances in 10)

    """))
}

test "a single threshold isn't combined, and an editor's habits don't change it" with scenarios {
  lines = recorded("2027-01-04", tenths, steady).replace("\n0.1 ", "\n0.10  ")
  with_tool(() => expect_report("\u{feff}# Hedione\n\n{lines}".replace("\n", "\r\n"), 1, """
    Sitting 1, 2027-01-04, 17 rounds
    {finding_lines("0.032%", "below the weakest bottle to 0.1%")}

    {too_few}
    """))
}

test "a record with no sitting has no combined threshold" with scenarios {
  with_tool(() => expect_report(each("", "# Hedione\n"), 1, too_few))
}

test "a wrong score from Go ends a report" with scenarios {
  GoMath.erfinv.answer_next(F64.infinity())
  with_tool(() => {
    ended = run_on_record(recorded("2027-01-04", halves, steady).repeat(3), "--report r.txt")
    expect ended.exit_code == 3 and ended.stdout == "" and ended.stderr.contains("fit the table")
  })
}

test "a report says which end of its row a threshold is past" with scenarios {
  contents = recorded("2027-01-04", Row.standard().strengths, "+".repeat(15) + "-++++++++")
    + recorded("2027-01-05", [1.0, 0.9], "+-".repeat(15) + "+++-".repeat(5))
    + recorded("2027-01-06", [1.25, 1.2], steady)
  with_tool(() => expect_report(contents, 1, """
    Sitting 1, 2027-01-04, 24 rounds
    Threshold not found: it seems to be below the weakest bottle. Try weaker dilutions.

    Sitting 2, 2027-01-05, 50 rounds
    Threshold not found: it seems to be above the strongest bottle. Try stronger dilutions.

    Sitting 3, 2027-01-06, 17 rounds
    Threshold not found: it seems to be above the strongest bottle. Try stronger dilutions.

    {too_few}
    """))
}

test "thresholds near the tops of their rows combine to a range that's open above" with scenarios {
  contents = recorded("2027-01-04", twenty, "+---+----+-++++----++-++++--++++--++++--++-++-++-+")
    + recorded("2027-01-05", [1.25, 0.625, 0.3125, 0.156], "+-++-++---++-+--+++-++-+++-+--+++")
  with_tool(() => expect_report(contents, 0, """
    Sitting 1, 2027-01-04, 50 rounds
    {finding_lines("5.8%", "3.5% to 8.7%")}

    Sitting 2, 2027-01-05, 33 rounds
    {finding_lines("1.1%", "0.62% to above the strongest bottle")}

    Combined threshold: 2.5% (from 2 of 2 sittings)
    Plausible range: from 0.48% to above the strongest bottle (about 9 chances in 10)

    """))
}

test "a threshold isn't rounded out of the row" with scenarios {
  contents = recorded("2027-01-04", [5.0, 1.0, 0.2, 0.04, 0.008], "++++++-++-+++++-+++-++++++-+-++")
  with_tool(() => expect_report(contents, 1, """
    Sitting 1, 2027-01-04, 31 rounds
    {finding_lines("0.008%", "below the weakest bottle to 0.02%")}

    {too_few}
    """))
}

test "one lucky guess doesn't take the threshold from between two bottles" with scenarios {
  lucky = "++-++-+++-++-++-++"
  contents = recorded("2027-01-04", [10.0, 5.0, 2.5], lucky)
    + recorded("2027-01-05", [6.0, 5.0, 4.0, 3.0], lucky)
    + recorded("2027-01-06", halves, lucky)
  with_tool(() => expect_report(contents, 0, """
    Sitting 1, 2027-01-04, 18 rounds
    {finding_lines("3.5%", "below the weakest bottle to 5%")}

    Sitting 2, 2027-01-05, 18 rounds
    {finding_lines("4.5%", "below the weakest bottle to 5%")}

    Sitting 3, 2027-01-06, 18 rounds
    {finding_lines("1.8%", "below the weakest bottle to 2.5%")}

    Combined threshold: 3% (from 3 of 3 sittings)
    Plausible range: from 1.4% to 6.8% (about 9 chances in 10)

    """))
}

test "a threshold between the two weakest bottles isn't below the row" with scenarios {
  contents = recorded("2027-01-04", Row.standard().strengths, "+++-++++++++++-++++-+++-++++-++")
  with_tool(() => expect_report(contents, 1, """
    Sitting 1, 2027-01-04, 31 rounds
    {finding_lines("0.00041%", "below the weakest bottle to 0.001%")}

    {too_few}
    """))
}

test "a sitting that's stopped nine ahead at the strong bottles was stopped too soon"
    with scenarios {
  climb = "-".repeat(9) + "++-".repeat(4)
  contents = recorded("2027-01-04", twenty, climb + "++-".repeat(3))
    + recorded("2027-01-05", twenty, climb + "+")
    + recorded("2027-01-06", twenty, climb)
  with_tool(() => expect_report(contents, 1, """
    Sitting 1, 2027-01-04, 30 rounds
    Threshold not found: the test was stopped too soon.

    Sitting 2, 2027-01-05, 22 rounds
    Threshold not found: the test was stopped too soon.

    Sitting 3, 2027-01-06, 21 rounds
    Threshold not found: the answers look like guessing. Rest, or try stronger dilutions.

    {too_few}
    """))
}

const repeats_first = "Not counted: it repeats sitting 1."

test "a sitting that's pasted twice counts once" with scenarios {
  with_tool(() => expect_report(recorded("2027-01-04", halves, steady).repeat(2), 1, """
    Sitting 1, 2027-01-04, {steady_on_halves}

    Sitting 2, 2027-01-04, {steady_on_halves}
    {repeats_first}

    {too_few}
    """))
}

test "other blotters make another sitting, but a note or a fixed slip doesn't" with scenarios {
  first = recorded("2027-01-04", halves, steady)
  contents = first
    + first.replace("B B", "C C")
    + "# from the other notebook\n"
    + first.replace("A A", "A B\nfix A")
    + first
  with_tool(() => expect_report(contents, 0, """
    Sitting 1, 2027-01-04, {steady_on_halves}

    Sitting 2, 2027-01-04, {steady_on_halves}

    Sitting 3, 2027-01-04, {steady_on_halves}
    {repeats_first}

    Sitting 4, 2027-01-04, {steady_on_halves}
    {repeats_first}

    Combined threshold: 1.8% (from 2 of 4 sittings)
    Plausible range: from 0.68% to 4.8% (about 9 chances in 10)

    """))
}

test "short sittings that are alike all count" with scenarios {
  first = recorded("2027-01-04", halves, steady)
  contents =
    first + first.replace("B B", "C C") + recorded("2027-01-05", [1.0, 0.1], "----").repeat(2)
  with_tool(() => expect_report(contents, 1, """
    Sitting 1, 2027-01-04, {steady_on_halves}

    Sitting 2, 2027-01-04, {steady_on_halves}

    Sitting 3, 2027-01-05, 4 rounds
    Threshold not found: the answers look like guessing. Rest, or try stronger dilutions.

    Sitting 4, 2027-01-05, 4 rounds
    Threshold not found: the answers look like guessing. Rest, or try stronger dilutions.

    {too_few}
    """))
}

// Makes up a sitting from few choices, so that two often differ in just one thing, or in nothing.
fn similar_sitting(edit rng: random.Rng) -> Text {
  date = ["2027-01-04", "2027-01-05"][rng.below(2)]
  strengths: List<Strength> = [Strength(10.0 + F64(rng.below(2))), 5.0, 2.5, 1.25, 0.625]
  answers = [steady, steady, steady[..9], steady[..10], "++-++-------"][rng.below(5)]
  recorded(date, strengths, answers).replace("C A", ["C A", "C B", "B A"][rng.below(3)])
}

// Returns the same sitting, perhaps in other words.
fn respelled(lines: Str, edit rng: random.Rng) -> Text {
  match rng.below(4) {
    0 => lines.replace("A A", "A B\nfix C\nfix A")
    1 => lines.replace("2.5 ", "2.50  ")
    2 => lines.replace("\n", "\r\n# a note\n")
    else => lines
  }
}

// Returns the end of a report, without the number of sittings.
fn combined_part(shown: Str, sittings: Size) -> Text {
  (shown.cut_text("Combined").1 else panic("no report")).replace(" of {sittings} sittings", "")
}

test "a report marks just the repeats, and combines as if they weren't there" with scenarios {
  set_time_limit(120s)
  with_tool(() => {
    var rng = random.new(1)
    for _ in 0..60 {
      sittings = List.filled_by(2 + rng.below(40), _ => similar_sitting(edit rng))
      contents = sittings.map(lines => respelled(lines, edit rng)).join("")
      shown = run_on_record(contents, "--report r.txt").stdout
      entries = shown.split_text("\n\n").list()

      var originals = List<Text>()
      for at, lines in sittings {
        if lines.lines().size > 10 and sittings[..at].find(lines) is some(first) {
          expect entries[at].ends_with("\nNot counted: it repeats sitting {first + 1}.")
        } else {
          expect not entries[at].contains("Not counted")
          originals.push(lines)
        }
      }

      expected = run_on_record(originals.join(""), "--report r.txt").stdout
      expect combined_part(shown, sittings.size) == combined_part(expected, originals.size)
    }
  })
}
