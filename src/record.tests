import ./helpers { after }
import ./staircase { Staircase }

const start = "sitting 2027-01-04 1 0.1 0.01\n"

test "each sitting has its own date, row and answers" {
  entries = parse("{start}0.1 B B\n0.1 C A\n1 A A\nsitting 2026-02-28 5 0.5\n")
  expect entries.map(entry => "{entry.date}") == ["2027-01-04", "2026-02-28"]
  expect entries.map(entry => entry.sitting.row.strengths.size) == [3, 2]
  expect entries[0].sitting.stairs == after("+-+", Row.of([1.0, 0.1, 0.01]))
  expect entries[1].sitting.stairs == after("", Row.of([5.0, 0.5]))
}

test "a record may have no sitting" {
  expect parse(each("", "\n", "# Hedione", " \t\n#sitting\n")).is_empty()
}

test "notes, and an editor's habits, make no difference" {
  contents = each(
    concat(["{start}0.1 B B\n0.1 C A"]),
    concat(["# H", [0xe9], "dione\n\n{start}0.1 B B\n#0.1 A A\n  \n0.1 C A\n# tired"]),
    concat(["\u{feff}sitting 2027-01-04 1 0.1 0.01\r\n0.1 B B\r\n\r\n0.1 C A\r"]),
    concat(["sitting  2027-01-04\t1.0 0.1 1e-2 \n0.10 B B \n .1  C A\n"]),
  )

  expect parse(contents).map(entry => entry.sitting.stairs)
    == [after("+-", Row.of([1.0, 0.1, 0.01]))]
}

test "a sitting needs a real date and a valid row, strongest first" {
  rest = each(
    "",
    "1 0.1",
    "2027-02-29 1 0.1",
    "2027-1-4 1 0.1",
    "2027-01-04",
    "2027-01-04 1",
    "2027-01-04 0.1 1",
    "2027-01-04 1 1.0",
    "2027-01-04 1 0",
    "2027-01-04 101 1",
    "2027-01-04 1 0.1 nan",
    "2027-01-04 1 0.1 # note",
  )

  expect parse("{start}sitting {rest}\n") fails Damage { line_number: 2, flaw: :bad_sitting }
}

test "a round needs a strength and two letters" {
  line = each("0.1", "0.1 B", "0.1 B B B", "0.1 D A", "0.1 A b", "0.1 AB A", "0.1% A A", " # note")
  expect parse("{start}{line}") fails Damage { line_number: 2, flaw: :bad_round }
}

test "a round that the test wouldn't have called for is damage, and the first is named" {
  expect parse("\n0.1 A A\n{start}") fails Damage { line_number: 2, flaw: :before_sittings }
  expect parse("# Hedione\n{start}0.1 B B\n0.01 C C\nnonsense\n") fails Damage {
    line_number: 4,
    flaw: :wrong_strength,
  }

  expect parse("sitting 2027-01-04 1 0.1\n1 A B\n1 C A\n1 C B\n1 B A\n\n1 A A\n") fails Damage {
    line_number: 7,
    flaw: :after_end,
  }
}

test "a fix takes the place of the last pick, and of no other" {
  (lines, answers) = each(
    ("0.1 B A\nfix B", "+"),
    ("0.1 B B\nfix B\n", "+"),
    ("0.1 B B\n0.1 C C\nfix B\n1 A A\n", "+-+"),
    ("0.1 B B\n0.1 C C\nfix A\n\n# sorry\n fix  C \r\n0.01 A B\nfix C\n", "++-"),
  )

  expect parse("{start}{lines}")[0].sitting.stairs == after(answers, Row.of([1.0, 0.1, 0.01]))
}

test "a fix needs one capital letter" {
  line = each("fix", "fix D", "fix b", "fix A B")
  expect parse("{start}0.1 B B\n{line}") fails Damage { line_number: 3, flaw: :bad_fix }
}

test "a fix needs a round in its own sitting" {
  earlier = each("", start, "{start}0.1 B B\n{start}")
  line_number = earlier.count("\n") + 1
  expect parse("{earlier}fix A\n") fails Damage { line_number, flaw: :nothing_to_fix }
}

test "a pick that ended its sitting stands, even if it came from a fix" {
  ending = each("\n1 B A", "1 B B\nfix A")
  contents = "sitting 2027-01-04 1 0.1\n1 A B\n1 C A\n1 C B\n{ending}\n"
  expect parse(contents)[0].sitting.stairs.is_over()
  expect parse("{contents}fix B\n") fails Damage { line_number: 7, flaw: :fix_after_end }
}

test "whatever follows good lines, none of them is blamed" (tail: List<u8>) {
  contents =
    concat([start, "0.1 A A\n", each("", "sitting ", "sitting 2027-01-04 ", "0.1 ", "fix "), tail])
  _ = parse(contents) catch damage { expect 3 <= damage.line_number <= contents.lines().size }
}

test "any row and round read back just as they were written" (
  strengths: List<Strength>,
  scented: Blotter,
  pick: Blotter,
) {
  var distinct = (strengths + [100.0, 0.1 + 0.2, 5e-324]).sorted_by(strength => strength)
  distinct.dedup()
  row = Row.of(distinct)
  date = Date.parse("2027-01-04") else panic("that's a date")
  line = round_line(row.strengths[Staircase.new(row).bottle], Round { scented, pick })
  [entry] = parse("{sitting_line(date, row)}\n{line}") else panic("there's one sitting")
  expect entry.date == date and entry.sitting.row.strengths == row.strengths
  expect entry.sitting.stairs == after(if pick == scented { "+" } else { "-" }, row)
}
