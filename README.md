# Smell Threshold Tester

Guides a blind sniff test that adapts to each answer, and then estimates the weakest dilution of a
material that a perfumer can detect. The assistant, who alone sees the screen, is told which of
three blotters gets the material and from which bottle, and types the one that the perfumer picks.

## Running it
Build it with `stet build`, which needs Go 1.23 or later and a C compiler. That writes tmp/main, and
the folder tmp/main.foreign, which has to stay beside it.

    tmp/main                                # ten bottles: 10%, 3%, 1%, 0.3% and so on to 0.0003%
    tmp/main 5 1 0.2 0.04 0.008             # your own bottles, in percent, in any order
    tmp/main --rest 5m                      # longer rests than 2 minutes, or 0s for none
    tmp/main --record iso-e.txt 1 0.1 0.01  # add the test to a record, answer by answer
    tmp/main --resume iso-e.txt             # go on with that record's last sitting
    tmp/main --report iso-e.txt             # each sitting's result, and their combined threshold

A test looks like this:

    Round 1: dip C in bottle 5 (0.1%), and A and B in plain solvent.
    Which did the perfumer pick? c
    ...
    Bottle  Strength  Right
         ...
         5  0.1%      6 of 6
         6  0.03%     12 of 14
         7  0.01%     3 of 7
         ...

    Threshold: 0.016% (smelled half of the time, not counting lucky guesses)
    Plausible range: from 0.0051% to 0.032% (about 9 chances in 10)

It exits with 0 if the threshold was found, 1 if it wasn't, 2 for a wrong command line, a record
that can't be used or failed input or output, and 3 if a normal score from Go failed its check. For
`--report`, it's the combined threshold that counts. A crash, as when Go's process is killed, exits
with 101.

Keep a row to about 20 bottles. On a long row, the test can still run out of rounds on its way to a
threshold that's near an end. A good simulated nose near the strong end was called a guesser in 1
of 100 tests on 12 bottles, in 5 on 20, and in 22 on 30.

## Fixing a mistyped pick
Type `fix C` to correct the last pick to C, where a pick is asked for or during a rest:

    Round 4: dip A in bottle 5 (0.1%), and B and C in plain solvent.
    Which did the perfumer pick? fix c
    Round 3's pick is now C.

    Round 4: dip B in bottle 6 (0.03%), and A and C in plain solvent.

Everything then goes as if C had been typed the first time, which may end the test. A round that was
on the screen is drawn afresh, so dip new blotters. A rest keeps its time, and isn't repeated.

Only the last pick can be fixed, though any number of times. A pick that ended the test stands, and
so does one from before a `--resume`.

## Keeping a record
Keep one file for each perfumer and material. A sitting starts with its date and its row, and each
round has its strength, the scented blotter and the pick. A fix gets a line of its own, which
overrides the pick before it. Blank lines, and lines that start with #, are for your own notes.

    # Iso E Super in ethanol
    sitting 2027-01-04 1 0.1 0.01
    0.1 B B
    0.1 C A
    fix C

Each answer or fix is on the disk before anything more is shown, so `--resume` can go on after q,
Ctrl-C or a power cut. Only one test can use a record at a time.

Add your notes between tests. If anything else changes the record during one, the next answer or fix
is refused with exit code 2, and nothing is added. `--resume` goes on from the record as it then
stands. An edit at the very moment of saving can go unnoticed.

A record is refused if it has a malformed line, or a round or a fix that the test wouldn't have
taken. The error names the line, and the program never mends it. A power cut in the very moment of
saving can leave part of a last line. Delete that by hand, and resume.

A report gives each sitting's result, and ends like this:

    Combined threshold: 0.028% (from 2 of 5 sittings)
    Plausible range: from 0.01% to 0.076% (about 9 chances in 10)

**This range is too hopeful for a sharp nose on a coarse row.** Every sitting then lands at about
the same place between two bottles, so they agree with each other without being right.

A sitting of ten rounds or more repeats an earlier one if it has the same date, row and rounds, after
fixes. Its result is followed by a line such as `Not counted: it repeats sitting 1.`, and it's left
out of combining. A partial copy of a sitting still counts.

## How it works
- **The staircase** starts in the middle of the row. Two right answers in a row go one bottle weaker,
  and a miss goes one stronger. There's a rest after every ten rounds.
- **It stops** once it has changed direction ten times and the answers beat luck, which takes about
  30 rounds. It also stops after six right in a row at the row's weakest bottle, when the misses at
  the strongest are four ahead of the right answers, when the nose gives out, after 50 rounds, or
  when you type q.
- **The nose has given out** at the third miss of a bottle that's at least ten times as strong as
  one that was already shown. A bottle is shown once the right answers are six ahead of the misses,
  counting only that bottle and all weaker ones, and it stays shown. The test then ends with no
  threshold, and this reason outranks every other. Slow tiring, or giving out very early or late, can
  still go unnoticed.
- **The fit** takes the lucky third out of each bottle's success rate, and has Go's `math.Erfinv`
  turn that into a normal score. Curves of many thresholds and slopes are weighed by how well they
  fit the scores, and a perfect score only counts as "at least this high". The threshold is the
  middle of that weight, and the range holds 90% of it.
- **A bottle clearly wasn't smelled** if its misses are five or more ahead of its right answers, and
  no weaker bottle has more right answers than misses. The threshold is then raised, if need be, to
  halfway from it to the next stronger bottle, as 2% is from 1% to 4%. The range reaches at least up
  to that stronger bottle, and may still start below the one that wasn't smelled.
- **A score sheet splits** between two neighboring bottles if each was given five times or more,
  every bottle given from the stronger up scored at least two in three, and every one from the
  weaker down scored less. The printed threshold is then above the weaker, and at most the stronger.
  If the fit falls elsewhere, or outside the row, the threshold is where a straight line between the
  two scores crosses two in three, on the logarithmic scale, and the range reaches both bottles. A
  score under one in three counts as one in three. A split is ignored if no two-digit number fits in
  it. A sheet with no split can still mislead when bottles are close, so look at its scores too.
- **A threshold that rounds out of the row** becomes the nearest two-digit number inside it. If
  there's none, or it's at or below a bottle that clearly wasn't smelled, it's said to be past that
  end.
- **The threshold isn't found** if the answers look like guessing, if the weakest bottle that was
  given was never missed, or if the sheet has no split and the fit puts it outside the row. Answers
  look like guessing if they don't beat luck, or if the test failed at the strongest bottle.
- **Good answers that are cut short** get another reason than guessing. A test that's stopped by
  hand was stopped too soon if it hasn't changed direction four times. So was one that doesn't beat
  luck, but has more right answers than misses or the lead of nine below. One that ends on six in a
  row at the row's weakest bottle, and never missed it, says that the weakest was never missed.
- **Answers beat luck** if the right ones are seven ahead of the misses, or fifteen ahead counting
  only some bottle and all the stronger ones. Once all 50 rounds are played, nine ahead there is
  enough. Under 1 in 100 guessers ever manage any of these, though only just on a very long row.
- **Combining** needs at least two thresholds, and from more than half of the sittings, leaving out
  repeats, and those that were stopped too soon or where the nose gave out. The combined threshold
  is at the mean of the base-10 logarithms of the n thresholds, as they were printed. The range
  reaches 2s/√n to each side, or 0.2 if that's more, where s is their sample standard deviation, or
  0.3 if that's more. All the rules above go sitting by sitting.

## What's proved
These say what a run does as long as it doesn't crash. That it doesn't is only tested. So is that
every pick or fix that you type is taken: the proofs say what happens once one is.
- **A new test's row** has just the bottles on the command line, from the strongest to the weakest.
  A list of valid strengths is only refused as a row if it has fewer than two, or two alike.
- **Each round's scented blotter** is one fresh draw of three from the system's random source, and
  nothing else has a say in it. The round's instruction names that blotter, and the number and the
  strength of the bottle that the answer then counts for. The answer counts once, and is right just
  when the letter that was typed is that blotter's. Writing a strength in digits is only tested.
- **A miss** leads to the next stronger bottle and a second right answer in a row to the next weaker
  one, as far as the row goes. Nothing else but a fix changes the bottle.
- **A fix** counts just as if its letter had been typed the first time. It only changes the last
  pick since the program started, and changes nothing if there's none. No fix is taken once the test
  is over. Which replies are fixes, and what the screen says of them, is only tested.
- **The test goes on** until the stopping rule or the assistant ends it, and never has a 51st round.
  After every ten rounds, the next isn't shown until a whole rest has passed on the clock. When the
  rule ends a test before round 50 is only tested.
- **A nose that has given out,** by the rule above, gets no other round, rest or threshold, and is
  told why. No other nose is told that. Which bottles are ten times as strong is only tested.
- **A threshold is only found** if the answers beat luck by one of the two leads above, the test
  didn't fail at the strongest bottle, and the weakest bottle that was given was missed.
- **A sitting's printed threshold** is inside its row and its printed range, and between the two
  bottles where its sheet splits. If the fit's estimate is in the row, and once it's rounded is still
  there and agrees with any split, it's that. Finding the two-digit numbers next to a bottle, and so
  whether one fits in a split, is only tested. So are the straight line, and how far a range is
  stretched.
- **The reason for finding none** follows the rules above. "Below the weakest bottle" and "above the
  strongest bottle" are never said of a sheet that splits, and only if the fit's estimate fell there,
  before or after rounding. That it's brought back into the row where it can be is only tested. A
  test that's stopped by hand with more right answers than misses, or nine ahead at the strong
  bottles, isn't called guessing. Nor is one that ends on six in a row at the row's weakest bottle
  and never missed it.
- **A sitting's threshold is stronger than every bottle that clearly wasn't smelled in it,** even
  once it's rounded to two digits. How much stronger is only tested.
- **The result that's printed** is the score sheet and the verdict for all the rounds that were
  played, and no others. It gives a threshold and a range just if one was found. Once a test has
  begun, the exit code is 0 just if that was printed, and 1 just if a reason for finding none was.
  The score sheet's lines, the reasons' wording and the rounding to two digits are only tested.
- **A perfect score** of any length is never taken to mean that the bottle is always smelled. It
  only counts as "at least this high". The fit is handed every bottle that was given, at that
  bottle's own strength. How it weighs them, and so how far a perfect score can move the estimate,
  is only tested.
- **With a record, each answer is added to it and synced** before it counts or the screen moves on,
  with the strength and the blotter that were shown and the pick that was typed. So is each fix. If
  that fails, nothing more goes to standard output. The program only writes to a file by adding at
  its end. How a line is spelled, and that it reads back the same, is only tested.
- **A line is only added** once the whole record has been read again, and matches the test's own
  copy, which each added line then joins. That the copy starts as the record did, and that a moved or
  replaced file is noticed, is only tested.
- **A round that's read back** is accepted just if the test would have called for it, and then
  counts once, on the same staircase as at the bench. A resumed test takes up the last sitting that
  was read, just as its rounds left it, and the 50 rounds and the rests count those too. Reading the
  file's text into sittings, rounds and fixes, and finding each fix's round, is only tested.
- **A report** changes no file. It judges each sitting that was read as a test is judged, and
  combines those verdicts, once each. There's a combined threshold, and the exit code is 0, just if
  enough sittings found one by the rule above and the report ran to its end. Those always outnumber
  the ones that looked like guessing. The combined numbers, and what a report prints, are only
  tested.
- **A repeat** is found just if a sitting has ten rounds or more, and the date, row and letters that
  were read for an earlier one. The first such sitting is the one that's found, and a repeat counts
  neither for nor against a combined threshold. Reading the letters, after fixes, is only tested.

## What's checked at run time
Each score from Go has to lie between its neighbors in the program's table, or there's no estimate.
It's proved that no score gets around that check, that one that passes is finite, and that if one
fails in a test, the score sheet is the last thing on standard output. Nothing is proved about Go's
code, which runs in a sandbox.

## What's only tested
- That the fit is accurate, and usually finds a threshold that's in the row. For simulated noses on
  three different rows, the range held the true threshold in 86 to 98 of 100 tests, and the estimate
  was within a factor of two on average. The range is too hopeful for a very vague nose, and held
  only 73 of 100 for one that goes from nothing to certain with no gray area. It hasn't been tried
  on real ones.
- That a perfect score doesn't wreck the estimate. At every length from 1 to 50, one that's above
  the range left the threshold inside it, for 40 sets of other answers. Simulated noses that made
  one were estimated as well as the rest. Two lucky guesses or one slip are tried on one set of
  answers, and hardly move it.
- That whole tests go as a plain model of this page says, in each round's bottle, the ending, the
  score sheet, the verdict and the exit code. The model shares the program's fit.
- That bottles that the staircase never called for have no say in the estimate.
- That the real draws show no pattern, and that guessers are seldom given a threshold.
- That at most 1 in 100 steady simulated noses are told that they've given out. An extremely vague
  one, which smells a tenth of its threshold one time in five, was told so up to 2 times in 100.
- That under 1 in 100 simulated noses that give out after 12 to 20 rounds are told ten times their
  fresh threshold or more.
- That answers which a guesser would match less than once in ten million, at some bottle and all the
  stronger ones, aren't called guessing unless the test failed at the strongest bottle. Once in ten
  thousand is enough if the test was stopped by hand, or ran out of rounds.
- That thresholds and ranges on random, uneven rows are placed as the plain model says, and that at
  most 5 in 100 sharp noses between two of five bottles are said to be outside the row.
- That a record keeps what it had, and every answer that the screen moved on from, through simulated
  kills, power cuts and disk failures, and that two tests never use it at once.
- That sittings which are interrupted and resumed, or read back, get the plain model's result. So do
  ones with random slips and fixes, at the bench and when they're read back.
- That a fix doesn't start a rest's time again.
- That the combined range holds the usual threshold at least 85 times in 100, for a simulated nose
  that varies twofold between days, with 2, 3, 5 or 12 sittings on the standard row. For a sharp
  nose on a row of tenfold steps, it was under 70 with 12 sittings.
- That fewer than 1 in 100 simulated guessers get a combined threshold, even by asking after each of
  20 sittings, and even if those that go badly are stopped so that they're left out. With more than
  about 40 sittings that are stopped in that way, it would be over 1 in 100.
- The table's entries, reading the command line, the exit codes 2 and 3, and the rest of what the
  screen says.
