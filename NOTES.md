# Notes

## Rules that must always hold
1. Nobody can predict the scented blotter from earlier rounds.
2. Only repeated right answers lead to a weaker sample, and a miss leads to a stronger one, as long
   as the row has one.
3. I'm never given a threshold when my answers look like guessing, or when I never missed the
   weakest bottle. That's the weakest one that I was given, even if only once. Fewer than 1 in 100
   guessers get a threshold, from one sitting or combined, within the limit that README.md gives.
4. A perfect score at one strength never wrecks my estimate.
5. No normal score from Go is used unless it lies between its neighbors in the program's own table.
6. The threshold lies inside its plausible range, and that range usually holds my true threshold.
7. The test ends, and my nose gets its rests on the way. Once it has given out, I'm given no other
   round, and no threshold.
8. My answer counts for the bottle that the assistant was told to use, and a fix never changes any
   pick but the last.
9. The score sheet, the result and the exit code come from all the rounds that I played. Whether
   picks were fixed, or the sitting was resumed or read back, they're the same as if the final picks
   had been typed in one go.
10. Answers that luck can't explain at the strong bottles aren't called guessing because of what I
    missed at weaker ones.
11. A sitting's printed threshold is inside its row, and above every bottle that I clearly couldn't
    smell. If it can't be both, that bottle wins, and it's said to be above the strongest bottle. If
    its sheet splits, it's above the weaker of the two bottles and at most the stronger, as long as
    a two-digit number is. None of this binds a combined threshold.
12. With a record, no answer is lost once the screen has moved on. Nothing that's already in it is
    ever changed, and nothing is added once it has been changed behind the test's back.

## Other rules
### Rounds and rests
- A row has at least two bottles and no two alike, each above 0% and at most 100%.
- The first round is at the middle of the row.
- The same blotter may be scented many times in a row, since evening them out would give them away.
- A pick is A, B or C, in either case. Anything else but q or a fix is asked again and counts for
  nothing.
- A rest ends when Enter is pressed after its time is up. It can't be cut short, and a fix never
  ends it, unless the test is stopped or the fix ends the test. The half minute between rounds is
  only advice.
- The end of the input stops the test, as q does. Ctrl-C, or a failure to read the keyboard, ends
  the program with no score sheet or result. Otherwise the sheet is printed, even if no threshold is
  found or a score from Go fails its check.

### Ending a test
A lead is how far the right answers are ahead of the misses.
- Answers beat luck by any of three leads: seven over all the bottles, fifteen counting only some
  bottle and all the stronger ones, or nine there once all 50 rounds are played. A lead that was
  lost doesn't count.
- A test ends once it has changed direction ten times and the answers beat luck. It also ends after
  six right in a row at the row's weakest bottle, or when it fails at the strongest, which is when
  the misses there are four ahead.
- A bottle is shown once the lead is six, counting only that bottle and all weaker ones, and it
  stays shown. The nose has given out at the test's third miss of a bottle that's at least ten times
  as strong as any that was shown by then. That reason outranks every other.
- Answers look like guessing if they don't beat luck, or if the test failed at the strongest bottle.
- A test that's stopped by hand was stopped too soon if it hasn't changed direction four times. So
  was one that doesn't beat luck, but has more right answers than misses or the lead of nine.
- Six in a row at the row's weakest bottle is reported as never missed, if it never was. If it was,
  and the answers haven't beaten luck, they're said to look like guessing.

### The threshold
- The fit takes the lucky third out of each bottle's success rate, and weighs curves of many
  thresholds and slopes by how well they fit the normal scores. The threshold is the middle of that
  weight, and the range holds 90% of it.
- Bottles that the staircase never called for have no say in the threshold or its range. Neither
  goes more than a tenfold step below the weakest bottle that was given, or above the one that the
  strongest miss called for.

These rules then move it, in this order:
- A bottle clearly wasn't smelled if its misses are five or more ahead, and no weaker bottle has
  more right answers than misses. The threshold is raised, if need be, to halfway from it to the
  next stronger bottle, as 2% is from 1% to 4%. The range reaches at least up to that stronger
  bottle, and may still start below the one that wasn't smelled.
- The threshold and its range are rounded to two significant digits, even between close bottles.
  With only 1.04% and 1%, missing all of 1% gives 1.1%, which is reported as above the strongest
  bottle.
- A sheet splits between two neighboring bottles if each was given five times or more, every bottle
  given from the stronger up scored at least two in three, and every one from the weaker down scored
  less. A threshold that's outside the split or the row then moves to where a straight line between
  the two scores crosses two in three, on the logarithmic scale, and to the nearest two-digit number
  in the split. A score under one in three counts as one in three. A split is ignored if no
  two-digit number fits in it.
- A range is only stretched to a split's bottles if the split moved the threshold. It's then rounded
  outward, so it reaches 0.625% and 1.25% as 0.62% and 1.3%, even if those are the row's ends.
- With no split, a threshold that was outside the row before it was rounded isn't found. One that
  only rounds out of the row becomes the nearest two-digit number inside it. If there's none, it's
  said to be past that end.

### Records
- A sitting is in the record before its briefing is shown, so one that's stopped at once has 0
  rounds. A resumed one keeps its date.
- Rests aren't recorded. A sitting that's resumed after 10, 20, 30 or 40 rounds begins with a whole
  rest, as long as that command's `--rest` says. `--report` takes no notice of `--rest`.
- A sitting's line is malformed unless it has a real date and a valid row, strongest first. A
  round's letters have to be capitals. Strengths go by their value, so 0.10 is 0.1.
- Each fix adds its own line before it's confirmed, even if it's to the same letter. That line is
  damage unless it's `fix` and one capital letter, in a sitting that has a round and isn't over.
- Extra spaces, CR LF and a byte order mark don't damage a record. A note's # has to be the first
  thing on its line, and the rest can be in any encoding.
- `--report` can read a record that a test is using. If the record is moved, removed or replaced
  during a test, even by an exact copy, the next answer or fix is refused, as it is after an edit.
- Part of a line that's left by a power cut is judged like any other line.
- `--record` is refused if the machine's time zone is unknown, since the date could be wrong.

### Combining
- A sitting of ten rounds or more repeats an earlier one if it has the same date, row and rounds,
  after fixes. Its result is followed by a line such as `Not counted: it repeats sitting 1.`, which
  names the first. It's left out whatever its result was, and still counts in the 4 of "from 2 of 4
  sittings".
- The combined threshold is at the mean of the base-10 logarithms of the n thresholds, as they were
  printed. The range reaches 2s/√n to each side, or 0.2 if that's more, where s is their sample
  standard deviation, or 0.3 if that's more.
- An end of the combined range is compared with the bottles before it's rounded, as for one sitting.
  So 0.00998% is below a weakest bottle of 0.01%.
