// The text of a record: a line that starts each sitting, one for each round that was answered, and
// one for each fix of the last round's pick.
//
//     sitting 2027-01-04 1 0.1 0.01
//     0.1 C A
//     fix C
import time { Date }
import ./blotter { Blotter }
import ./row { Row, Strength }
import ./sitting { Round, Sitting }

// A sitting as its lines have left it.
pub data Entry { date: Date, sitting: Sitting }

pub table Flaw    | message: LogLine {
  bad_sitting     | "a sitting needs a date and its row, strongest first"
  bad_round       | "a round needs a strength, the scented blotter and the pick, as in 0.1 C A"
  before_sittings | "this round comes before any sitting"
  after_end       | "this round comes after its sitting was over"
  wrong_strength  | "the test would have called for another strength"
  bad_fix         | "a fix needs the new pick, as in fix C"
  nothing_to_fix  | "this fix doesn't follow a round of its sitting"
  fix_after_end   | "this fix comes after its sitting was over"
}

pub data Damage { line_number: Int, flaw: Flaw }

pub Damage is Shown {
  fn text(self) -> LogLine {
    "the record is damaged at line {@line_number}: {@flaw.message}"
  }
}

pub fn sitting_line(date: Date, row: Row) -> Text {
  "sitting {date} {row.strengths.map(strength => strength.without_exponent()).join(" ")}"
}

pub fn round_line(strength: Strength, round: Round) -> Text {
  "{strength.without_exponent()} {round.scented.letter} {round.pick.letter}"
}

pub fn fix_line(pick: Blotter) -> Text { "fix {pick.letter}" }

const byte_order_mark = "\u{feff}"

// This takes bytes, since the notes needn't be in UTF-8.
pub fn parse(contents: [u8]) -> List<Entry> {
  // No damaged line is passed over.
  claim if succeeds { read_line never failed }

  var entries = List<Entry>()
  for index, line in (contents.strip_prefix(byte_order_mark) else contents).lines() {
    read_line(edit entries, line) catch flaw { fail Damage { line_number: index + 1, flaw } }
  }

  entries
}

fn read_line(edit entries: List<Entry>, line: [u8]) {
  claim if succeeds { replay_round never failed and replay_fix never failed }

  words = line.words().list()
  if words.is_empty() or line.starts_with("#") { return }

  if words[0] == "sitting".bytes {
    // No fix can reach an earlier sitting, so a long record needn't keep what one would take.
    if edit entries.last() is some(earlier) { earlier.sitting.settle() }
    entries.push(parse_sitting(words[1..]) else fail Flaw.bad_sitting)
  } else if words[0] == "fix".bytes {
    pick = parse_fix(words[1..]) else fail Flaw.bad_fix
    edit entry = entries.last() else fail Flaw.nothing_to_fix
    replay_fix(edit entry.sitting, pick)
  } else {
    (strength, round) = parse_round(words) else fail Flaw.bad_round
    edit entry = entries.last() else fail Flaw.before_sittings
    replay_round(edit entry.sitting, strength, round)
  }
}

fn replay_round(edit sitting: Sitting, strength: Strength, round: Round) {
  // A round is accepted just if the test would have called for it.
  spec start = old sitting
  claim succeeds
    == (not start.stairs.is_over() and strength == start.row.strengths[start.stairs.bottle])

  // It then counts once, as it did at the bench, and nothing else changes the sitting.
  claim before Sitting.answer(answered, counted) {
    Sitting.answer never called and identical(answered, start) and counted == round
  }

  claim if succeeds {
    last Sitting.answer(answered, _) returned _ and identical(sitting, answered)
  }

  claim identical(sitting.row, start.row)

  if sitting.stairs.is_over() { fail Flaw.after_end }
  if strength != sitting.next_strength() { fail Flaw.wrong_strength }
  sitting.answer(round)
}

fn replay_fix(edit sitting: Sitting, pick: Blotter) {
  // A fix is accepted just if the sitting has a pick to fix and isn't over.
  spec start = old sitting
  claim succeeds == (start.can_fix() and not start.stairs.is_over())

  // It then counts as it did at the bench, and nothing else changes the sitting.
  claim before Sitting.fix(fixed, new_pick) { identical(fixed, start) and new_pick == pick }
  claim if succeeds {
    last Sitting.fix(fixed, _) returned _ and identical(sitting, fixed)
  }

  claim identical(sitting.row, start.row)

  if not sitting.can_fix() { fail Flaw.nothing_to_fix }
  if sitting.stairs.is_over() { fail Flaw.fix_after_end }
  sitting.fix(pick)
}

fn parse_sitting(words: [[u8]]) -> Entry? {
  date = try Date.parse(try words.first())
  var strengths = List<Strength>()
  for word in words[1..] { strengths.push(try parse_strength(word)) }
  row = Row.of(strengths) catch _ { return none }
  if row.strengths != strengths { return none }
  Entry { date, sitting: Sitting.new(row) }
}

fn parse_round(words: [[u8]]) -> (Strength, Round)? {
  [strength, scented, pick] = words else return none
  round = Round { scented: try parse_blotter(scented), pick: try parse_blotter(pick) }
  (try parse_strength(strength), round)
}

fn parse_fix(words: [[u8]]) -> Blotter? {
  [pick] = words else return none
  parse_blotter(pick)
}

fn parse_strength(word: [u8]) -> Strength? { Strength.of(try word.to_float()) }

fn parse_blotter(word: [u8]) -> Blotter? {
  Blotter.all.first_where(blotter => blotter.letter.bytes == word)
}
