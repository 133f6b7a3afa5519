// Decides whether a test found a threshold.
import ./finding { Finding }
import ./fit
import ./guessing { beats_luck, has_promising_lead, has_strong_lead, lead_of, looks_like_guessing }
import ./placing { is_above_unsmelled, place }
import ./row { Row }
import ./split { agrees_with_split, has_split }
import ./staircase { Staircase }
import ./tally { Tally }

// A test that's stopped by hand needs this many turns to be worth fitting.
const turns_for_early_stop = 4

pub type Verdict = found(Finding) | not_found(Reason)
pub type Reason = gave_out | stopped_too_soon | guessing | never_missed | above_row | below_row

pub fn judge(row: Row, stairs: Staircase) -> Verdict {
  require stairs.tallies.size == row.strengths.size

  spec tallies = stairs.tallies
  claim if succeeds and result is :found(finding) {
    beats_luck(tallies) and finding.is_in_its_range()
  }

  // As it's printed, the threshold is inside the row.
  claim if succeeds and result is :found(finding) {
    row.strengths[row.strengths.size - 1] <= finding.threshold <= row.strengths[0]
  }

  // It's between the two bottles where the score sheet splits.
  claim if succeeds and result is :found(finding) {
    agrees_with_split(finding.threshold, row, tallies)
  }

  // It's stronger than any bottle that clearly wasn't smelled.
  claim if succeeds and result is :found(finding) {
    is_above_unsmelled(finding.threshold, row, tallies)
  }

  // Any bottle with a perfect score has a weaker one that was missed.
  claim if succeeds and result is :found(_) {
    every at, tally in tallies {
      if tally.right > 0 {
        any other in at..tallies.size { tallies[other].missed > 0 }
      }
    }
  }

  // In particular, that goes for the last bottle of the row.
  claim if succeeds and result is :found(_) {
    tallies[tallies.size - 1].right == 0 or tallies[tallies.size - 1].missed > 0
  }

  // A nose that fails at the strongest bottle is never given one.
  claim if succeeds and result is :found(_) { tallies[0].missed < tallies[0].right + 4 }

  // Nor is one that has given out, and that's then the reason, whatever else is true.
  claim if stairs.lapses >= 3 { succeeds and result == :not_found(:gave_out) }

  // A threshold, in the row or past it, comes from placing the fit's estimate for these answers.
  claim before fit.estimate(fitted_row, fitted) { identical(fitted_row, row) and fitted == tallies }
  claim if succeeds and result is :found(_) | :not_found(:above_row | :below_row) {
    last fit.estimate returned fitted and identical(result, place(row, tallies, fitted))
  }

  // Good answers that had no chance to beat luck aren't called guessing. They may have been stopped
  // by hand, or have run out of weaker bottles.
  spec is_ahead = lead_of(tallies) > 0 or has_strong_lead(tallies, 9)
  claim if not stairs.is_over() and is_ahead and not beats_luck(tallies) {
    succeeds and result == :not_found(:stopped_too_soon)
  }

  claim if stairs.streak >= 6 and tallies[tallies.size - 1].missed == 0 and stairs.lapses < 3 {
    succeeds and result == :not_found(:never_missed)
  }

  // A threshold is only refused for a reason that's true.
  claim if succeeds and result is :not_found(reason) {
    match reason {
      :gave_out => stairs.lapses >= 3
      :stopped_too_soon =>
        not stairs.is_over() and (stairs.turns < 4 or (is_ahead and not beats_luck(tallies)))
      :guessing => (not beats_luck(tallies) or tallies[0].missed >= tallies[0].right + 4)
        and (stairs.is_over() or not is_ahead)
      :never_missed => any at, tally in tallies {
        tally.right > 0 and every other in at..tallies.size { tallies[other].missed == 0 }
      }
      :above_row | :below_row => not has_split(row, tallies)
    }
  }

  if stairs.has_given_out() { return :not_found(:gave_out) }
  if was_stopped_too_soon(stairs) { return :not_found(:stopped_too_soon) }

  // A run at the weakest bottle can end the test before the answers have had time to beat luck.
  is_never_missed = not was_weakest_missed(stairs.tallies)
  if is_never_missed and stairs.is_stuck_at_weakest() { return :not_found(:never_missed) }
  if looks_like_guessing(stairs.tallies) { return :not_found(:guessing) }
  if is_never_missed { return :not_found(:never_missed) }

  place(row, stairs.tallies, fit.estimate(row, stairs.tallies))
}

fn was_stopped_too_soon(stairs: Staircase) -> Bool {
  if stairs.is_over() { return false }
  needed_more = has_promising_lead(stairs.tallies) and looks_like_guessing(stairs.tallies)
  stairs.turns < turns_for_early_stop or needed_more
}

// This asks about the weakest bottle that was given, since most tests leave some closed.
fn was_weakest_missed(tallies: [Tally]) -> Bool {
  weakest = tallies.find_last_where(tally => tally.right > 0 or tally.missed > 0) else return false
  tallies[weakest].missed > 0
}
