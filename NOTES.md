# Notes

## Rules that must always hold
1. Nobody can predict the scented blotter from earlier rounds.
2. Only repeated right answers lead to a weaker sample, and a miss leads to a stronger one, as long
   as the row has one.
3. I'm never given a threshold when my answers look like guessing, or when I never missed the weakest
   bottle. That's the weakest one that I was given, even if only once. Fewer than 1 in 100 guessers
   get a threshold, from one sitting or combined.
4. A perfect score at one strength never wrecks my estimate.
5. No normal score from Go is used unless it lies between its neighbors in the program's own table.
6. The threshold lies inside its plausible range, and that range usually holds my true threshold.
7. The test ends, and my nose gets its rests on the way. Once it has given out, I'm given no other
   round, and no threshold.
8. My answer counts for the bottle that the assistant was told to use, and a fix never changes any
   pick but the last.
9. The score sheet, the result and the exit code come from all the rounds that I played. Whether
   picks were fixed, or the sitting was resumed or read back, they're the same as if the final picks
   had been typed in one go.
10. Answers that luck can't explain at the strong bottles aren't called guessing because of what I
    missed at weaker ones.
11. A sitting's printed threshold is inside its row, and above every bottle that I clearly couldn't
    smell. If it can't be both, that bottle wins, and it's said to be above the strongest bottle. If
    its sheet splits, it's above the weaker of the two bottles and at most the stronger, as long as a
    two-digit number is. None of this binds a combined threshold.
12. With a record, no answer is lost once the screen has moved on. Nothing that's already in it is
    ever changed, and nothing is added once it has been changed behind the test's back.

## Other rules
- A row has at least two bottles and no two alike, each above 0% and at most 100%. They're numbered
  from the strongest, in whatever order they were given.
- The same blotter may be scented many times in a row, since evening them out would give them away.
- A pick is A, B or C, in either case. Anything else but q or a fix is asked again and counts for
  nothing.
- A fix never ends a rest, even one whose time is up, unless it ends the test.
- The end of the input stops the test, as q does. Ctrl-C, or a failure to read the keyboard, ends the
  program with no score sheet or result.
- The threshold is the strength that's really smelled half of the time. With lucky guesses on top,
  that's two right answers in three.
- Whether the answers beat luck goes by how they stand at the end, and not by a lead that was lost.
- A rest ends when Enter is pressed after its time is up. It can't be cut short, except by stopping
  the test. The half minute between rounds is only advice.
- A range that runs past an end of the row says so, and gives no number for that end.
- Bottles that the staircase never called for have no say in the threshold or its range. Neither goes
  more than a tenfold step below the weakest bottle that was given, or above the one that the
  strongest miss called for.
- The threshold and its range are given to two significant digits, even between close bottles. With
  only 1.04% and 1%, missing all of 1% gives 1.1%, which is reported as above the strongest bottle.
- A split's threshold that rounds out of the split goes to the nearest two-digit number in it.
- A range is only stretched to a split's bottles if the split overrules the fit. It's then rounded
  outward, so it reaches 0.625% and 1.25% as 0.62% and 1.3%, even if those are the row's ends.
- The score sheet is printed even if no threshold is found, or a score from Go fails its check.
- A nose that gives out has one count of misses for the whole test. A miss adds to it if it's at ten
  times the strength of any bottle that was shown by then.
- Six in a row at the weakest bottle, if it was missed earlier and the answers haven't beaten luck,
  is said to look like guessing.
- A sitting is in the record before its briefing is shown, so one that's stopped at once has 0
  rounds. A resumed one keeps its date.
- Rests aren't recorded. A sitting that's resumed after 10, 20, 30 or 40 rounds begins with a whole
  rest, as long as that command's `--rest` says. `--report` takes no notice of `--rest`.
- A sitting's line is malformed unless it has a real date and a valid row, strongest first. A round's
  letters have to be capitals. Strengths go by their value, so 0.10 is 0.1.
- Each fix adds its own line before it's confirmed, even if it's to the same letter. That line is
  damage unless it's `fix` and one capital letter, in a sitting that has a round and isn't over.
- Extra spaces, CR LF and a byte order mark don't damage a record. A note's # has to be the first
  thing on its line, and the rest can be in any encoding.
- `--report` can read a record that a test is using. If the record is moved, removed or replaced
  during a test, even by an exact copy, the next answer or fix is refused, as it is after an edit.
- Part of a line that's left by a power cut is judged like any other line, and is never removed. If
  it's malformed, the record is refused until it's deleted by hand.
- `--record` is refused if the machine's time zone is unknown, since the date could be wrong.
- There's no limit on the sittings that are left out of combining. So a guesser can get around rule 3
  with more than about 40 sittings in one record, by stopping each one that starts to go badly.
- A repeat is left out whatever its result was, and still counts in the 4 of "from 2 of 4 sittings".
- An end of the combined range is compared with the bottles before it's rounded, as for one sitting.
  So 0.00998% is below a weakest bottle of 0.01%.
