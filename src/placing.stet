// Places a sitting's threshold in its row. These are all the rules that move it from where the fit
// put it, in the order that they apply:
//
// 1. It's raised above any bottle that clearly wasn't smelled. No later rule undoes that.
// 2. It's rounded to two digits.
// 3. If the sheet splits, and it's outside the split or the row, it's moved into the split. That's
//    final, so a sheet that splits always gets a threshold.
// 4. If it was past an end of the row before it was rounded, it isn't found.
// 5. If only the rounding took it out of the row, it's brought back in. It isn't found if the row
//    has no number of two digits for it that keeps rule 1.
import ./finding { Finding }
import ./fit { Estimate }
import ./row { Row }
import ./split { Split, agrees_with_split, has_split }
import ./tally { Tally }
import ./two_digits
import ./verdict { Verdict }

// A bottle clearly wasn't smelled if its misses are this far ahead of its right answers, and no
// weaker bottle has more right answers than misses.
const unsmelled_deficit = 5

// Gives the fit's estimate its place in the row, or says which end it's past.
pub fn place(row: Row, tallies: [Tally], fitted: Estimate) -> Verdict {
  require tallies.size == row.strengths.size

  // Once it's raised, an estimate that's in the row and agrees with the sheet is given as it is,
  // range and all.
  spec estimate = raise_above_unsmelled(row, tallies, fitted)
  spec printed = Finding.of(row, estimate)
  spec is_in_row = row.weakest_level() <= estimate.threshold <= row.strongest_level()
    and row.weakest() <= printed.threshold <= row.strongest()
  claim if is_in_row and agrees_with_split(printed.threshold, row, tallies) {
    result is :found(finding)
      and finding.threshold == printed.threshold
      and if printed.is_in_its_range() { finding == printed }
  }

  // Wherever it's moved to, it keeps every rule for a threshold.
  claim if result is :found(finding) {
    finding.is_in_its_range() and row.weakest() <= finding.threshold <= row.strongest()
  }

  claim if result is :found(finding) { agrees_with_split(finding.threshold, row, tallies) }
  claim if result is :found(finding) { is_above_unsmelled(finding.threshold, row, tallies) }

  // It's only said to be past an end if it is, before or after it's rounded, and there's no split.
  claim if result is :not_found(reason) {
    not has_split(row, tallies) and match reason {
      :above_row =>
        estimate.threshold > row.strongest_level() or printed.threshold > row.strongest()
      :below_row => estimate.threshold < row.weakest_level() or printed.threshold < row.weakest()
      else => false
    }
  }

  raised = raise_above_unsmelled(row, tallies, fitted)
  rounded = Finding.of(row, raised)
  is_above = raised.threshold > row.strongest_level()
  is_below = raised.threshold < row.weakest_level()

  // The fit's curves are too gentle for a sharp nose on a fine row, so a split overrules them. This
  // can't undo rule 1, since an unsmelled bottle is always on the weaker side of a split.
  if Split.of(row, tallies) is some(split) {
    if is_above or is_below or not split.holds(rounded.threshold) {
      return :found(rounded.reaching(split.weaker, split.stronger).moved_to(split.threshold))
    }
  }

  if is_above { return :not_found(:above_row) }
  if is_below { return :not_found(:below_row) }
  bring_into_row(row, tallies, rounded)
}

// All the fit's curves are gentler than a sharp nose, so on a fine row they can put the threshold
// below a bottle that was never picked. Such a nose could be anywhere in the step up to the next
// bottle. So the threshold is at least halfway up that step, and the range reaches its top.
pub fn raise_above_unsmelled(row: Row, tallies: [Tally], fitted: Estimate) -> Estimate {
  require tallies.size == row.strengths.size

  claim is_above_unsmelled(two_digits.from_level(result.threshold), row, tallies)
  claim if fitted.low <= fitted.threshold <= fitted.high {
    result.low <= result.threshold <= result.high
  }

  bottle = strongest_unsmelled(tallies) else return fitted
  step_top = row.level(max(bottle - 1, 0))
  var threshold = max(fitted.threshold, (row.level(bottle) + step_top).floor_div(2))

  // If the step is tiny, rounding to two digits could bring that back down to the bottle.
  while two_digits.from_level(threshold) <= row.strengths[bottle] { threshold += 1 }

  Estimate { low: fitted.low, threshold, high: max(fitted.high, max(step_top, threshold)) }
}

// Moves a threshold that rounding carried just past an end of the row to the nearest number of two
// digits inside it.
fn bring_into_row(row: Row, tallies: [Tally], rounded: Finding) -> Verdict {
  require tallies.size == row.strengths.size

  var threshold = rounded.threshold
  if threshold < row.weakest() {
    threshold = two_digits.at_least(row.weakest())
    if threshold > row.strongest() { return :not_found(:below_row) }
  } else if threshold > row.strongest() {
    threshold = two_digits.at_most(row.strongest())
    if threshold < row.weakest() { return :not_found(:above_row) }

    // Only this move is downward, so only it could undo rule 1. With just 1.25% and 1.2%, it would
    // take 1.3% to 1.2%. If that bottle clearly wasn't smelled, the bottle wins.
    if strongest_unsmelled(tallies) is some(bottle) and threshold <= row.strengths[bottle] {
      return :not_found(:above_row)
    }
  }

  :found(rounded.moved_to(threshold))
}

fn strongest_unsmelled(tallies: [Tally]) -> Int? {
  first = (tallies.find_last_where(tally => tally.lead() > 0) else -1) + 1
  first + try tallies[first..].find_where(tally => tally.lead() <= -unsmelled_deficit)
}

pub spec fn is_above_unsmelled(strength: F64, row: Row, tallies: [Tally]) -> Bool {
  tallies.size <= row.strengths.size and every bottle, tally in tallies {
    strength > row.strengths[bottle]
      or tally.missed < tally.right + 5
      or any weaker in bottle + 1..tallies.size { tallies[weaker].right > tallies[weaker].missed }
  }
}
