# Notes

## Open questions
- **Which is "the weakest bottle" that was never missed?** It's read as the weakest one that the
  perfumer was given. Most tests never get to the end of the row, and a bottle that stayed closed
  doesn't stop a threshold from being found.
- **What success rate is "the threshold"?** It's taken to be the strength that is really smelled half
  of the time. With lucky guesses on top, that's two right answers in three.
- **Do the three misses of a nose that gives out have to be against the same shown bottle?** It's
  taken that they don't. There's one count for the whole test, and a miss adds to it if it's at ten
  times the strength of any bottle that was shown by then. That's the reading that stops sooner.
- **Should a threshold ever have more than two digits?** It has to be printed as stronger than a
  bottle that clearly wasn't smelled, and two digits can't always fall between close bottles. With
  only 1.04% and 1%, missing all of 1% gives 1.1%, which is reported as above the strongest bottle.
- **Should the staircase take longer steps at first?** It moves one bottle at a time, so on a long row
  it can spend most of its 50 rounds on the way. With 30 halvings, a nose near the strongest is still
  told about half of the time that it's guessing. With 20 that's rare.
- **Should Ctrl-C print the score sheet, as q does?** Now it ends the program at once with no result,
  and so does a failure to read the keyboard.

## Rules that must always hold
1. Nobody can predict the scented blotter from earlier rounds.
2. Only repeated right answers lead to a weaker sample, and a miss leads to a stronger one, as long
   as the row has one.
3. I'm never given a threshold when my answers look like guessing, or when I never missed the weakest
   bottle.
4. A perfect score at one strength never wrecks my estimate.
5. No normal score from Go is used unless it lies between its neighbors in the program's own table.
6. The threshold lies inside its plausible range, and that range usually holds my true threshold.
7. The test ends, and my nose gets its rests on the way.
8. My answer counts for the bottle that the assistant was told to use.
9. The result that's printed, and the exit code, come from all the rounds that I played.
10. Answers that luck can't explain at the strong bottles aren't called guessing because of what I
    missed at weaker ones.
11. I'm never given a threshold, or another round, once my nose has given out.
12. My threshold, as it's printed, is never at or below a bottle that I clearly couldn't smell.

## Other rules
- A row has at least two bottles and no two alike, each above 0% and at most 100%. They're numbered
  from the strongest, in whatever order they were given.
- The same blotter may be scented many times in a row, since evening them out would give them away.
- A pick is A, B or C, in either case. Anything else is asked again and counts for nothing. A pick
  can't be taken back.
- The end of the input stops the test, as q does. A test that's stopped by hand is judged like any
  other if it has changed direction four times, and otherwise finds no threshold.
- A rest ends when Enter is pressed after its time is up. It can't be cut short, except by stopping
  the test. The half minute between rounds is only advice.
- A range that runs past an end of the row says so, and gives no number for that end.
- Bottles that the staircase never called for have no say in the threshold or its range. Neither goes
  more than a tenfold step below the weakest bottle that was given, or above the one that the
  strongest miss called for.
- The threshold and its range are given to two significant digits.
- The score sheet is printed even if no threshold is found, or a score from Go fails its check.
  Nothing is saved.
