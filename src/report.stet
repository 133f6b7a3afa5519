// Words the results.
import unicode
import ./combining { Combined }
import ./finding { Finding }
import ./record { Entry }
import ./row { Row, percent }
import ./staircase { Staircase }
import ./tally { Tally }
import ./verdict { Reason, Verdict }

pub fn heading(stairs: Staircase) -> Text {
  ending = if stairs.is_over() { "The test is over" } else { "The test was stopped" }
  "\n{ending} after {stairs.rounds.with_noun("round", "rounds")}.\n\n"
}

// Lists every bottle of the row, with the answers for those that were given.
pub fn score_sheet(row: Row, tallies: [Tally]) -> Text {
  require tallies.size == row.strengths.size

  var lines: List<List<Text>> = [["Bottle", "Strength", "Right"]]
  for bottle, tally in tallies {
    var cells: List<Text> = ["{bottle + 1}", percent(row.strengths[bottle])]
    if tally.tries() > 0 { cells.push("{tally.right} of {tally.tries()}") }
    lines.push(cells)
  }

  unicode.format_table(lines, [:right, :left, :left])
}

pub fn conclusion(verdict: Verdict) -> Text {
  // A threshold is given just if one was found, and each number is the finding's own.
  claim match verdict {
    :found(finding) => {
      low = match finding.low {
        some(strength) => percent(strength).bytes
        none => "below the weakest bottle".bytes
      }

      high = match finding.high {
        some(strength) => percent(strength).bytes
        none => "above the strongest bottle".bytes
      }

      result.bytes
        == "Threshold: {percent(finding.threshold)} ".bytes
          + "(smelled half of the time, not counting lucky guesses)\n".bytes
          + "Plausible range: from ".bytes
          + low
          + " to ".bytes
          + high
          + " (about 9 chances in 10)\n".bytes
    }
    :not_found(reason) => result == "Threshold not found: {explanation(reason)}\n"
  }

  match verdict {
    :found(finding) => in_words(finding)
    :not_found(reason) => "Threshold not found: {explanation(reason)}\n"
  }
}

fn in_words(finding: Finding) -> Text {
  """
    Threshold: {percent(finding.threshold)} (smelled half of the time, not counting lucky guesses)
    {plausible_range(finding)}

    """
}

fn plausible_range(finding: Finding) -> Text {
  start = if finding.low is some(low) { percent(low) } else { "below the weakest bottle" }
  end = if finding.high is some(high) { percent(high) } else { "above the strongest bottle" }
  "Plausible range: from {start} to {end} (about 9 chances in 10)"
}

// Returns one sitting's part of the report on a record. `original` is the index of the first
// sitting that it repeats.
pub fn sitting_result(index: Int, entry: Entry, verdict: Verdict, original: Int?) -> Text {
  rounds = entry.sitting.stairs.rounds.with_noun("round", "rounds")
  note: Text = match original {
    some(first) => "Not counted: it repeats sitting {first + 1}.\n"
    none => ""
  }

  "Sitting {index + 1}, {entry.date}, {rounds}\n{conclusion(verdict)}{note}\n"
}

pub fn combined_conclusion(combined: Combined?, sittings: Size) -> Text {
  some(Combined { found, finding }) =
    combined else return "Combined threshold not found: too few sittings found one.\n"
  """
    Combined threshold: {percent(finding.threshold)} (from {found} of {sittings} sittings)
    {plausible_range(finding)}

    """
}

table explanation(reason: Reason) -> Str {
  :gave_out         => "the nose seems to have given out. Test again another day."
  :stopped_too_soon => "the test was stopped too soon."
  :guessing         => "the answers look like guessing. Rest, or try stronger dilutions."
  :never_missed     => "the weakest bottle that was given was never missed, so it may lie lower."
  :above_row        => "it seems to be above the strongest bottle. Try stronger dilutions."
  :below_row        => "it seems to be below the weakest bottle. Try weaker dilutions."
}
