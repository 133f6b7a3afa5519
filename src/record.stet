// The text of a record: a line that starts each sitting, one for each round that was answered, and
// one for each fix of the last round's pick.
//
//     sitting 2027-01-04 1 0.1 0.01
//     0.1 C A
//     fix C
import time { Date }
import ./blotter { Blotter }
import ./row { Row, Strength }
import ./staircase { Staircase }
import ./trial { Trial }

// A sitting as its rounds have left it.
pub type Sitting {
  pub readonly date: Date,
  pub readonly row: Row,
  pub readonly stairs: Staircase,
  pub readonly letters: List<Letters> = [],  // each round's, after its fixes
}
  claim @stairs.tallies.size == @row.strengths.size

pub data Letters { scented: Blotter, pick: Blotter }
pub data Round { strength: Strength, scented: Blotter, pick: Blotter }

pub table Flaw    | message: LogLine {
  bad_sitting     | "a sitting needs a date and its row, strongest first"
  bad_round       | "a round needs a strength, the scented blotter and the pick, as in 0.1 C A"
  before_sittings | "this round comes before any sitting"
  after_end       | "this round comes after its sitting was over"
  wrong_strength  | "the test would have called for another strength"
  bad_fix         | "a fix needs the new pick, as in fix C"
  nothing_to_fix  | "this fix doesn't follow a round of its sitting"
  fix_after_end   | "this fix comes after its sitting was over"
}

pub data Damage { line_number: Int, flaw: Flaw }

pub Damage is Shown {
  fn text(self) -> LogLine {
    "the record is damaged at line {@line_number}: {@flaw.message}"
  }
}

pub fn sitting_line(date: Date, row: Row) -> Text {
  "sitting {date} {row.strengths.map(strength => strength.without_exponent()).join(" ")}"
}

pub fn Round.line(self) -> Text {
  "{@strength.without_exponent()} {@scented.letter} {@pick.letter}"
}

pub fn fix_line(pick: Blotter) -> Text { "fix {pick.letter}" }

const byte_order_mark = "\u{feff}"

// This takes bytes, since the notes needn't be in UTF-8.
pub fn parse(contents: [u8]) -> List<Sitting> {
  // No damaged line is passed over.
  claim if succeeds { read_line never failed }

  var sittings = List<Sitting>()
  var latest: Trial? = none  // the round that a fix would be for
  for index, line in (contents.strip_prefix(byte_order_mark) else contents).lines() {
    read_line(edit sittings, edit latest, line) catch flaw {
      fail Damage { line_number: index + 1, flaw }
    }
  }

  sittings
}

fn read_line(edit sittings: List<Sitting>, edit latest: Trial?, line: [u8]) {
  claim if succeeds { Sitting.replay never failed and Sitting.fix never failed }

  words = line.words().list()
  if words.is_empty() or line.starts_with("#") { return }

  if words[0] == "sitting".bytes {
    sittings.push(parse_sitting(words[1..]) else fail Flaw.bad_sitting)
    latest = none
  } else if words[0] == "fix".bytes {
    pick = parse_fix(words[1..]) else fail Flaw.bad_fix
    edit sitting = sittings.last() else fail Flaw.nothing_to_fix
    sitting.fix(latest else fail Flaw.nothing_to_fix, pick)
  } else {
    round = parse_round(words) else fail Flaw.bad_round
    edit sitting = sittings.last() else fail Flaw.before_sittings
    latest = Trial { start: sitting.stairs, scented: round.scented }
    sitting.replay(round)
  }
}

// Counts a round on the same staircase that a test uses, so that the two can't disagree.
fn Sitting.replay(edit self, round: Round) {
  // A round is accepted just if the test would have called for it.
  claim succeeds
    == (not (old @stairs).is_over() and round.strength == (old @row).strengths[old @stairs.bottle])

  // It then counts once, as it did at the bench, and nothing else changes the sitting.
  claim before Staircase.count_answer(counted, row, is_right) {
    Staircase.count_answer never called
      and counted == old @stairs
      and identical(row, old @row)
      and is_right == (round.pick == round.scented)
  }

  claim if succeeds {
    last Staircase.count_answer(counted, _, _) returned _ and @stairs == counted
  }

  claim identical(@row, old @row) and @date == old @date

  if @stairs.is_over() { fail Flaw.after_end }
  if round.strength != @row.strengths[@stairs.bottle] { fail Flaw.wrong_strength }
  @stairs.count_answer(@row, round.pick == round.scented)
  @letters.push(Letters { scented: round.scented, pick: round.pick })
}

fn Sitting.fix(edit self, trial: Trial, pick: Blotter) {
  // A fix is accepted just if the sitting isn't over, and then counts as it did at the bench.
  claim succeeds == (not (old @stairs).is_over())
  claim if succeeds {
    last Trial.score(trial, old @row, pick) returned scored and @stairs == scored
  }

  claim identical(@row, old @row) and @date == old @date

  if @stairs.is_over() { fail Flaw.fix_after_end }
  @stairs = trial.score(@row, pick)
  @letters[trial.start.rounds].pick = pick
}

fn parse_sitting(words: [[u8]]) -> Sitting? {
  date = try Date.parse(try words.first())
  var strengths = List<Strength>()
  for word in words[1..] { strengths.push(try parse_strength(word)) }
  row = Row.of(strengths) catch _ { return none }
  if row.strengths != strengths { return none }
  Sitting { date, row, stairs: Staircase.new(row) }
}

fn parse_round(words: [[u8]]) -> Round? {
  [strength, scented, pick] = words else return none
  Round {
    strength: try parse_strength(strength),
    scented: try parse_blotter(scented),
    pick: try parse_blotter(pick),
  }
}

fn parse_fix(words: [[u8]]) -> Blotter? {
  [pick] = words else return none
  parse_blotter(pick)
}

fn parse_strength(word: [u8]) -> Strength? { Strength.of(try word.to_float()) }

fn parse_blotter(word: [u8]) -> Blotter? {
  Blotter.all.first_where(blotter => blotter.letter.bytes == word)
}
