# Notes

## Open questions
- **Do the three misses of a nose that gives out have to be against the same shown bottle?** It's
  taken that they don't. There's one count for the whole test, and a miss adds to it if it's at ten
  times the strength of any bottle that was shown by then. That's the reading that stops sooner.
- **Should a threshold ever have more than two digits?** It has to be printed as stronger than a
  bottle that clearly wasn't smelled, and two digits can't always fall between close bottles. With
  only 1.04% and 1%, missing all of 1% gives 1.1%, which is reported as above the strongest bottle.
- **What should six in a row at the weakest bottle say, if it was missed earlier?** If the answers
  haven't beaten luck, it still says that they look like guessing, and advises stronger dilutions.
  `---++-++++++++` on the bottles 1 and 0.1 does that.

## Rules that must always hold
1. Nobody can predict the scented blotter from earlier rounds.
2. Only repeated right answers lead to a weaker sample, and a miss leads to a stronger one, as long
   as the row has one.
3. I'm never given a threshold when my answers look like guessing, or when I never missed the weakest
   bottle. That's the weakest one that I was given, even if only once. Fewer than 1 in 100 guessers
   get a threshold.
4. A perfect score at one strength never wrecks my estimate.
5. No normal score from Go is used unless it lies between its neighbors in the program's own table.
6. The threshold lies inside its plausible range, and that range usually holds my true threshold.
7. The test ends, and my nose gets its rests on the way.
8. My answer counts for the bottle that the assistant was told to use.
9. The result that's printed, and the exit code, come from all the rounds that I played.
10. Answers that luck can't explain at the strong bottles aren't called guessing because of what I
    missed at weaker ones.
11. I'm never given a threshold, or another round, once my nose has given out.
12. My threshold, as it's printed, is never at or below a bottle that I clearly couldn't smell.

## Other rules
- A row has at least two bottles and no two alike, each above 0% and at most 100%. They're numbered
  from the strongest, in whatever order they were given.
- The same blotter may be scented many times in a row, since evening them out would give them away.
- A pick is A, B or C, in either case. Anything else is asked again and counts for nothing. A pick
  can't be taken back.
- The end of the input stops the test, as q does. Ctrl-C, or a failure to read the keyboard, ends the
  program with no score sheet or result.
- The threshold is the strength that's really smelled half of the time. With lucky guesses on top,
  that's two right answers in three.
- Whether the answers beat luck goes by how they stand at the end, and not by a lead that was lost.
- A rest ends when Enter is pressed after its time is up. It can't be cut short, except by stopping
  the test. The half minute between rounds is only advice.
- A range that runs past an end of the row says so, and gives no number for that end.
- Bottles that the staircase never called for have no say in the threshold or its range. Neither goes
  more than a tenfold step below the weakest bottle that was given, or above the one that the
  strongest miss called for.
- The threshold and its range are given to two significant digits.
- The score sheet is printed even if no threshold is found, or a score from Go fails its check.
  Nothing is saved.
