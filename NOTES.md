# Notes

## Open questions
- **Which is "the weakest bottle" that was never missed?** It's read as the weakest one that the
  perfumer was given. Most tests never get to the end of the row, and a bottle that stayed closed
  doesn't stop a threshold from being found.
- **What success rate is "the threshold"?** It's taken to be the strength that is really smelled half
  of the time. With lucky guesses on top, that's two right answers in three.

## Rules that must always hold
1. Nobody can predict the scented blotter from earlier rounds.
2. Only repeated right answers lead to a weaker sample, and a miss leads to a stronger one, as long
   as the row has one.
3. I'm never given a threshold when my answers look like guessing, or when I never missed the weakest
   bottle.
4. A perfect score at one strength never wrecks my estimate.
5. No normal score from Go is used unless it lies between its neighbors in the program's own table.
6. The threshold lies inside its plausible range, and that range usually holds my true threshold.
7. The test ends, and my nose gets its rests on the way.
