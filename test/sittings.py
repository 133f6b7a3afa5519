#!/usr/bin/env python3
"""Sits whole tests with the built program, $PROGRAM, with its real randomness and its real Go."""
import collections
import os
import re
import subprocess


def sit(is_right, strengths=()):
    """Returns the exit code, the output and the scented letters of one test."""
    command = [os.environ["PROGRAM"], "--rest", "0s", *strengths]
    output, letters = "", ""
    with subprocess.Popen(
        command, stdin=subprocess.PIPE, stdout=subprocess.PIPE, text=True, bufsize=1
    ) as sniff:
        for line in sniff.stdout:
            output += line
            if shown := re.match(r"Round (\d+): dip (.) in bottle \d+ \((.*)%\)", line):
                number, scented, strength = int(shown[1]), shown[2], float(shown[3])
                wrong = "B" if scented == "A" else "A"
                letters += scented
                print(scented if is_right(number, strength) else wrong, file=sniff.stdin)
    return sniff.returncode, output, letters


def threshold(output):
    return float(re.search(r"^Threshold: (\S+)%", output, re.MULTILINE)[1])


def finds_a_threshold():
    code, output, _ = sit(lambda _, strength: strength >= 0.01)
    assert code == 0 and 0.003 < threshold(output) < 0.01, output


def copes_with_a_huge_row():
    # These 3,000 bottles span nearly all that a float can hold. The middle one is about 1e-148%.
    strengths = [repr(10 ** (2 - step / 10)) for step in range(3000)]
    code, output, _ = sit(lambda _, strength: strength >= 1e-148, strengths)
    assert code == 0 and 1e-149 < threshold(output) < 1e-147, output[-1000:]

    # Six right answers go three bottles down. It's 13 from there to a tenfold step above the first.
    code, output, _ = sit(lambda number, _: number <= 6, strengths)
    assert code == 1 and "over after 22 rounds" in output and "given out" in output, output[-1000:]


def blotters_are_unpredictable():
    # The same answers never give the same blotters twice.
    sittings = [sit(lambda number, _: number % 2 == 1)[2] for _ in range(60)]
    assert all(len(letters) == 50 for letters in sittings) and len(set(sittings)) == 60

    # Whatever the last two blotters were, each is as likely to come next. With 26 degrees of
    # freedom, fair draws pass this chi-square test all but once in billions of runs.
    triples = collections.Counter(
        letters[at : at + 3] for letters in sittings for at in range(0, 48, 3)
    )
    expected = triples.total() / 27
    chi_square = sum((count - expected) ** 2 / expected for count in triples.values())
    assert len(triples) == 27 and chi_square < 100, triples


finds_a_threshold()
copes_with_a_huge_row()
blotters_are_unpredictable()
