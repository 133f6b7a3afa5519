# Reviews

## 2027-01-06, at d5c53f9
Below, + is a right answer and - is a miss. All of it was seen with the built program.

### Bugs, worst first
**1. A threshold that's between two bottles is said to be below the whole row.**
- Input: `tmp/main --rest 0s 10 5 2.5`, and `++-++-+++-++-++-++`. The test ends by itself, with 12
  of 12 at 5% and 1 of 6 at 2.5%.
- Right answer: a threshold between 2.5% and 5%. NOTES.md puts the threshold at two right answers in
  three, and 1 of 6 is worse than guessing. With 0 of 5 there (`++-++-++-++-++-++`), it gives 3.5%.
- It did: `Threshold not found: it seems to be below the weakest bottle. Try weaker dilutions.`, and
  exit code 1. So one lucky guess loses the result, and sends the perfumer the wrong way.
- The same answers on `6 5 4 3` get the same advice, though 3% was never given. On
  `10 5 2.5 1.25 0.625` they give 1.1%, which is below the 1.25% that scored 1 of 6. The rule of
  five misses ahead doesn't cover these, since the misses are four ahead.
- It happens the other way too. On `10 9 8 7 6 5 4 3 2 1`, `---+-++-+++-+++--++--+-+-++-+++-++-++`
  scores 18 of 22 at 10% and 4 of 12 at 9%, and is told that it seems to be above the strongest.
- It's common. On `10 5 2.5 1.25 0.625`, simulated noses with a threshold of 0.88% were told "below
  the weakest bottle" in 87 of 100 tests with no gray area, in 58 with a standard deviation of 0.1
  of a tenfold step, and in 26 with 0.3. README.md says that a threshold in the row is usually found.

**2. An editor's save goes unnoticed if it keeps the record's length, and the record is then refused.**
- Input: `tmp/main --record r.txt 1 0.1 0.01`, and miss round 1. While round 2 is on the screen,
  correct that pick in r.txt to the scented letter, as `0.1 C B` to `0.1 C C`, and save in place (the
  same file, not a new one that's renamed over it). Answer two more rounds, and type q.
- Right answer: round 2's answer is refused, with exit code 2. NOTES.md says "If something else, such
  as an editor, saves the record during a test, the next answer can't be saved." That does happen if
  the save changes the length or replaces the file.
- It did: took both answers with no warning, and added them. `--report`, `--resume` and `--record`
  then all refuse the whole record, as damaged at line 3, until it's mended by hand.

**3. A threshold can be printed just outside the row.** This is slight.
- Input: README.md's row `5 1 0.2 0.04 0.008`, and `++++++-++-+++++-+++-++++++-+-++`.
- Right answer: 0.008%, or no threshold. README.md says that one outside the row isn't reported.
- It did: `Threshold: 0.0079%`, with exit code 0. At the other end, `1.25 0.625 0.3125 0.156` with
  `+-++-++---++-+--+++-++-+++-+--+++` gives 1.3%.

### For the owner to decide
These aren't counted as bugs. All but the first are gaps that README.md or NOTES.md names.
- A sitting that's pasted into a record twice counts as two. One real sitting is then enough for
  `Combined threshold: 1.8% (from 2 of 2 sittings)`, with no warning.
- A slip that ends the test can't be fixed or resumed, and stays in the record. Nor can the last pick
  before a `--resume` be fixed.
- The range held the truth in only 57 of 100 tests, for a nose with no gray area at 4.5% on
  `10 9 8 7 6 5 4 3 2 1`. README.md gives 70 for such a nose.
- The combined range held it in 63 of 100 records of 12 sittings, for a sharp nose at 0.012% on a
  row of tenfold steps. The screen still says "about 9 chances in 10".
- A nose that goes from 0.01% to 1% after four rounds was told 0.1% or more in 87 of 100 tests on the
  standard row. One that tires tenfold in every 20 rounds nearly always got a threshold too.
- Guessers who stop each bad sitting got a combined threshold in 4 of 400 records of 40 sittings,
  and in 21 of 400 records of 100.
- On `10 5`, `-++-+---++++++++` ends on 6 of 7 at the weakest, and is told to try stronger dilutions.
- On a row of 60 close bottles, over half of the tests of a nose near the weak end found nothing.
- A sitting's line that's cut short can still be valid. `sitting 2027-01-04 10 3 1 0.3` is resumed
  as a row of four bottles, with no warning.

### Tried, and found right
- 250 recorded tests against a model written from README.md, with about 3,000 fixes at picks and in
  rests, near misses such as `fix d`, and 330 kills that were each resumed. Every round's bottle,
  rest, score sheet and report agreed, and no fix changed an earlier pick.
- 40,000 simulated sittings on 13 rows, in one report, which took 11 s. Of another 40,000 by
  guessers, 58 got a threshold.
- A record that's cut at every byte, or replaced, moved, removed, cut or added to during a test. One
  that's reached through links, or is a pipe, a device or a folder. CR LF, UTF-16, byte order marks,
  and notes that look like sittings or fixes.
- Closed standard streams, a reply of 5 MB, odd strengths and rests, and nine settings of TZ.

### What's called proved
README.md said that no fix is passed over. In a scratch copy that refused every fix at the pick prompt
from round 4 on, and never took C as a pick, all 144 claims were still proved. The real program takes
both, so README.md now calls that only tested.

## 2027-01-06, second review, at 37dcc7d
This looked where the review above didn't. + and - mean the same, and all of it was seen with the
built program, except the rates of giving out, which come from a model of README.md's rule.

### Bugs
No new bug was found. The code hasn't changed, so the three above are still open.

Bug 1 also happens on the standard row. `+++-++++++++++-++++-+++-++++-++` scores 10 of 10 at 0.001%
and 5 of 9 at 0.0003%, and is told "below the weakest bottle". So were 8 in 100 simulated noses
halfway between those two bottles, with a standard deviation of 0.3 of a tenfold step.

### For the owner to decide
These aren't counted as bugs, since each follows a rule that was settled or written down, or needs
unusual input. The ones that could hurt most come first.
- **A good nose is often called a guesser on a row of 20, which README.md advises is short enough.**
  Take 20 bottles that halve from 10%, to three digits.
  `+---+----+-++++----++-++++--++++--++++--++-++-++-+` runs out of rounds with 15 of 16 at 10%, and
  "the answers look like guessing". A guesser does that well under once in a million, so this sits
  badly with rule 10 in NOTES.md, but it's one short of the settled lead of fifteen. Simulated noses
  at 7%, with a standard deviation of 0.25, were told so in 35 of 100 tests on that row, 15 on its
  first 16 bottles, 5 on 12, and 3 on 10. README.md only warns of rows that are longer than 20.
- On that row, nine misses, `++-` seven times and q is 14 of 14 at 10%. That's called guessing too,
  and not stopped too soon, since the misses on the way up outnumber the right answers.
- A combined threshold can be below a bottle that clearly wasn't smelled. On the standard row, two
  sittings at 0.017% and one at 0.55%, which scored 0 of 8 at 0.3%, give 0.054%. The ticket applies
  that rule sitting by sitting, but rule 12 in NOTES.md doesn't say so.
- A pick that's typed twice, as `a` Enter `a` Enter, also answers the next round, whose blotters were
  never dipped. `fix` can change that pick, but nothing takes the round back.
- Once a rest's time is up, a mistyped fix such as `fxi c` just ends the rest, with no complaint. The
  wrong pick stands unless the assistant notices before the next one.
- Two records that each start with a byte order mark are refused once they're joined with `cat`. The
  error asks for a round's strength and letters, at a line that looks like a good sitting's. NOTES.md
  says that such a mark does no damage, which only holds at the start of the file.
- A record whose lines end in CR alone, and whose first line is a note, is read as one long note.
  `--report` then says that too few sittings found a threshold, with no warning.

### Tried, and found right
- A real terminal: Ctrl-D on an empty line and after a letter, arrow keys, backspace, look-alike
  letters, Ctrl-Z with `bg` and `fg`, and a hang-up that was then resumed. One test had the real rest
  of 2 minutes, and then sat idle for 7 more.
- Go's process: killed during a test, missing, and with odd or no environment variables. The program
  was also run through a link, from a folder with an odd name, and from one that was moved meanwhile.
- A record that hits a file size limit in the middle of a line. No part of the line was left.
- A record that's copied, linked, reported on, touched, or given a new mode or attribute during a
  test. Only `touch` between `--resume` and the first answer stopped it, with nothing saved lost.
- A record as the program's own input, a report from a pipe, odd dates, and the least strength that a
  float holds.
- 1,500 records of mixed rows and stopped sittings, against the ticket's rule for combining, worked
  in 50-digit decimals. All agreed, as did every digit of the 581 combined thresholds and ranges.
- 81,000 simulated sittings on nine rows, some very coarse or uneven. The range held the truth in 87
  to 98 of 100. No threshold was outside its range, or above a perfect score of 8 or more.
- 12,000 sittings that were stopped by hand after 12 to 25 rounds. The ranges held 94 or 95 of 100.
- Steady noses that just guess in up to one round in ten were told that they'd given out in at most
  1.3 of 100 tests, on five rows.

## Since these reviews
The ticket "Five faults in results and records" mended the three bugs. It also dealt with the pasted
sitting, the good nose on a row of 20, and the wording of rule 12. The other gaps stand.
