# Smell Threshold Tester

This program guides a blind sniff test, and estimates the weakest dilution of a material that a
perfumer can detect. In each round, one of three blotters is scented, and the perfumer has to pick
it. Two right answers in a row lead to a weaker bottle, and a miss leads to a stronger one.

## What you need
It takes two people. The perfumer smells the blotters, and mustn't see the screen or the bottles.
The assistant reads the screen, dips the blotters and types each pick.

At the bench you need a row of dilutions, numbered from the strongest, some plain solvent, and three
fresh blotters for each round. A test takes about 30 rounds, and never more than 50.

## Running a test
Build the program with `stet build`, which needs Go 1.23 or later and a C compiler. That writes
tmp/main, and the folder tmp/main.foreign, which has to stay beside it. The program calls itself
`sniff` in its help and its error messages.

Give it your bottles' strengths in percent, in any order. If you give none, it uses the standard row
of ten: 10%, 3%, 1%, 0.3% and so on to 0.0003%. After every ten rounds there's a rest of two
minutes, which you can change with an option such as `--rest 5m`. Type q to stop early.

You can try it without any bottles, and with no rests:

    tmp/main --rest 0s 1 0.1 0.01

Play a perfumer who smells 0.1% but not 0.01%. Type the scented blotter's letter whenever it's
dipped in bottle 2, and another letter for bottle 3. The blotters are drawn at random, so your
letters will differ from these, but the bottles and the result will be the same. After a short
briefing, you'll see this, with rounds 4 to 17 in place of the dots:

    Round 1: dip C in bottle 2 (0.1%), and A and B in plain solvent.
    Which did the perfumer pick? c

    Round 2: dip C in bottle 2 (0.1%), and A and B in plain solvent.
    Which did the perfumer pick? c

    Round 3: dip C in bottle 3 (0.01%), and A and B in plain solvent.
    Which did the perfumer pick? a
    ...
    The test is over after 17 rounds.

    Bottle  Strength  Right
         1  1%
         2  0.1%      12 of 12
         3  0.01%     0 of 5

    Threshold: 0.032% (smelled half of the time, not counting lucky guesses)
    Plausible range: from below the weakest bottle to 0.1% (about 9 chances in 10)

## Reading the result
The score sheet shows how many picks were right at each bottle. The threshold is the strength that's
really smelled half of the time. With lucky guesses on top, that's two right answers in three. The
true threshold usually lies in the plausible range. If the range runs past an end of your row, it
has no number for that end.

If no threshold is found, the program gives one of these reasons:
- The answers look like guessing.
- The weakest bottle that was given was never missed.
- The threshold seems to be above the strongest bottle, or below the weakest.
- The nose seems to have given out, since it kept missing bottles that are ten times as strong as
  one that it had smelled.
- The test was stopped too soon.

The exit code is 0 if a threshold was found, and 1 if it wasn't. For a report, it's the combined
threshold that counts. The code is 2 for a wrong command line, a record that can't be used, or
failed input or output. It's 3 if a number from Go's math library failed the program's check, and
101 after a crash, as when Go's process is killed.

## Fixing a mistyped pick
Type `fix C` to correct the last pick to C, either where a pick is asked for or during a rest.
Everything then goes as if C had been typed the first time, which may end the test. A round that was
on the screen is drawn afresh, so dip new blotters. A rest keeps its time, and isn't repeated.

Only the last pick can be fixed, though any number of times. A pick that ended the test stands, and
so does one from before a `--resume`.

## Keeping a record
Keep one file for each perfumer and material. Each test in it is called a sitting.

    tmp/main --record iso-e.txt 1 0.1 0.01  # add a new sitting, answer by answer
    tmp/main --resume iso-e.txt             # go on with the last sitting
    tmp/main --report iso-e.txt             # give each sitting's result, and combine them

Each answer or fix is on the disk before anything more is shown, so you can resume after q, Ctrl-C
or a power cut. Only one test can use a record at a time.

Here is a whole record, of two sittings that were stopped early. A sitting starts with its date and
its row. Each round has its strength, the scented blotter and the pick, and a fix overrides the pick
before it. Blank lines, and lines that start with #, are for your own notes.

    # Iso E Super in ethanol
    sitting 2027-01-04 1 0.3 0.1 0.03 0.01 0.003
    0.1 B B
    0.1 C A
    fix C
    0.03 A A
    0.03 A A
    0.01 C B
    0.03 B B
    0.03 C C
    0.01 A C
    0.03 B B
    0.03 A A
    0.01 C C
    sitting 2027-01-05 1 0.3 0.1 0.03 0.01 0.003
    0.1 A A
    0.1 C C
    0.03 B A
    0.1 B B
    0.1 A A
    0.03 C C
    0.03 B B
    0.01 B C
    0.03 A A
    0.03 C C
    0.01 A A

Save that as iso-e.txt, without the indentation, and `tmp/main --report iso-e.txt` prints exactly
this:

    Sitting 1, 2027-01-04, 11 rounds
    Threshold: 0.011% (smelled half of the time, not counting lucky guesses)
    Plausible range: from below the weakest bottle to 0.029% (about 9 chances in 10)

    Sitting 2, 2027-01-05, 11 rounds
    Threshold: 0.016% (smelled half of the time, not counting lucky guesses)
    Plausible range: from below the weakest bottle to 0.065% (about 9 chances in 10)

    Combined threshold: 0.013% (from 2 of 2 sittings)
    Plausible range: from 0.005% to 0.035% (about 9 chances in 10)

A combined threshold needs at least two thresholds, from more than half of the sittings that count.
A sitting doesn't count if it was stopped too soon, if the nose gave out, or if it repeats an
earlier one, as when it was pasted twice.

Add your notes between tests. If anything else changes the record during one, the next answer or fix
is refused and nothing is added. You can then resume from the record as it stands.

A record is refused if it has a malformed line, or a round or a fix that the test wouldn't have
taken. The error names the line, and the program never mends it.

## When not to trust a result
The program hasn't been tried on real noses, so all of these figures come from simulated ones.
- **The range can miss.** On three different rows, it held the true threshold in 86 to 98 of 100
  tests, and the estimate was within a factor of two on average. It's too hopeful for a very vague
  nose. For a sharp one, which goes from nothing to certain with no gray area, it held only 73 times
  in 100.
- **A combined range can be far too hopeful for a sharp nose on a coarse row.** Every sitting then
  lands at about the same place between two bottles, so they agree without being right. With twelve
  sittings on tenfold steps, it held under 70 times in 100, and only 27 times for a nose with no
  gray area at 0.012%. For a nose that varies twofold between days, it held at least 85 times, with
  2, 3, 5 or 12 sittings on the standard row.
- **A long row can make a good nose look like a guesser,** since the test can run out of rounds on
  its way to a threshold near an end. Keep a row to about 20 bottles. A good nose near the strong
  end was called a guesser in 1 of 100 tests on 12 bottles, in 5 on 20, and in 22 on 30.
- **Close bottles can mislead,** unless the score sheet splits cleanly into bottles that were
  smelled and bottles that weren't. So look at the scores too.
- **A tired nose can go unnoticed,** if it tires slowly or gives out very early or late. Of the
  noses that gave out after 12 to 20 rounds, under 1 in 100 were told ten times their fresh
  threshold or more.
- **A steady nose can be told that it has given out.** That happened at most 1 time in 100, or 2 for
  an extremely vague nose, which smells a tenth of its threshold one time in five.
- **A guesser can be lucky.** Under 1 in 100 get a threshold, though only just on a very long row.
  That also holds for a combined threshold over 20 sittings. It doesn't hold if more than about 40
  are stopped whenever they go badly, since those don't count.
- **A combined threshold only goes by the sittings' thresholds.** So it can be below a bottle that
  clearly wasn't smelled in one of them.
- **A record can be wrong.** A partial copy of a sitting counts as another sitting, and so does a
  copy of one with under ten rounds. An edit at the very moment of saving can go unnoticed. A power
  cut at that moment can leave part of a last line, which you should delete by hand before you
  resume.

## What's proved, and what's only tested
NOTES.md has the exact rules that this section speaks of. The proofs say what a run does as long as
it doesn't crash, and what happens once a pick or a fix is taken. That it doesn't crash, and that it
takes every one that you type, is only tested.
- **Each scented blotter** is one fresh random draw of three. The answer counts once, for the bottle
  that the screen named, and is right just when it's that blotter. Writing the bottle's strength in
  digits is only tested.
- **The rounds follow the rules.** A miss leads to a stronger bottle, and a second right answer in a
  row to a weaker one, as far as the row goes. There's a whole rest after every ten rounds, and
  never a 51st round. A nose that has given out gets no other round, and no threshold. Which bottles
  are ten times as strong, and when else a test ends before round 50, is only tested.
- **A fix** only changes the last pick of this run, and counts as if it had been typed first.
- **A threshold is only found** if the answers beat luck by one of the three leads in NOTES.md, the
  test didn't fail at the strongest bottle, and the weakest bottle that was given was missed.
- **A sitting's threshold** is inside its row and its range, above every bottle that clearly wasn't
  smelled, and between the two bottles where its sheet splits. Rounding to two digits, and so
  whether a two-digit number fits in a split, is only tested.
- **The result and the exit code** come from all the rounds that were played, and no others.
- **A perfect score** only counts as "at least this high". How far it can move the estimate is only
  tested.
- **With a record,** each answer or fix is saved before the screen moves on, and a file is only ever
  added to. A round that's read back counts as it did at the bench. Writing and reading the record's
  text is only tested. So is noticing a changed record, apart from the comparison before each line.
- **A report** changes no file, judges each sitting as a test is judged, leaves out repeats, and has
  a combined threshold just if enough sittings found one. Its numbers and wording are only tested.

Go's `math.Erfinv` turns success rates into normal scores for the fit. Nothing is proved about Go's
code, which runs in a sandbox. Instead, each score is checked against the program's own table on
every call, and it's proved that none gets around that check.

The fit's accuracy is only tested, as are the table's entries, the command line, most of the
screen's wording, and the randomness of the real draws. The figures above come from simulations, and
none is proved. Other tests compare whole sittings with a plain model, which shares the program's
fit, and put records through kills, power cuts, disk failures and two tests at once.
