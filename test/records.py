#!/usr/bin/env python3
"""Keeps records with the built program, $PROGRAM, with real files, locks and signals."""
import datetime
import os
import re
import signal
import subprocess
from pathlib import Path

PROGRAM = os.environ["PROGRAM"]


def run(*arguments):
    return subprocess.run([PROGRAM, *arguments], input="q\n", capture_output=True, text=True)


def start(*arguments):
    return subprocess.Popen(
        [PROGRAM, *arguments], stdin=subprocess.PIPE, stdout=subprocess.PIPE, text=True, bufsize=1
    )


def next_round(sniff):
    """Waits for a round, and returns its scented letter and its strength."""
    for line in sniff.stdout:
        if shown := re.match(r"Round \d+: dip (.) in bottle \d+ \((.*)%\)", line):
            return shown[1], shown[2]
    raise AssertionError("the test ended")


def answer(sniff, is_right):
    """Answers a round, and returns the line that the record should get."""
    scented, strength = next_round(sniff)
    pick = scented if is_right else "B" if scented == "A" else "A"
    print(pick, file=sniff.stdin)
    return f"{strength} {scented} {pick}"


def resumes_after(stop):
    record = Path(f"{stop.name}.txt")
    first_day = datetime.date.today()
    with start("--record", record, "0.01", "1", "0.1") as sniff:
        rounds = [answer(sniff, True), answer(sniff, False)]
        next_round(sniff)
        for option in ["--record", "--resume"]:
            other = run(option, record.resolve())
            assert other.returncode == 2 and "another test" in other.stderr, other
        sniff.send_signal(stop)
        assert sniff.wait(60) == -stop

    with start("--resume", record) as sniff:
        rounds.append(answer(sniff, True))
        print("q", file=sniff.stdin)
        assert "stopped after 3 rounds" in sniff.stdout.read()

    opening, *lines = record.read_text().splitlines()
    assert opening in [f"sitting {day} 1 0.1 0.01" for day in [first_day, datetime.date.today()]]
    assert lines == rounds and lines[2].startswith("1 "), lines


def keeps_any_number_of_fixes():
    record = Path("fixes.txt")
    with start("--record", record, "1", "0.1", "0.01") as sniff:
        lines = [answer(sniff, False)]
        _, scented, plain = lines[0].split()
        assert next_round(sniff)[1] == "1"
        for pick, strength in [(plain, "1"), (scented, "0.1")] * 100:
            lines.append(f"fix {pick}")
            print(lines[-1], file=sniff.stdin)
            assert next_round(sniff)[1] == strength
        sniff.kill()

    assert record.read_text().splitlines()[1:] == lines
    assert "0.1%      1 of 1" in run("--resume", record).stdout

    record.write_text(record.read_text() + f"fix {plain}\n" * 1_000_000)
    assert "0.1%      0 of 1" in run("--resume", record).stdout


def copes_with_years_of_sittings():
    rounds = "1.25 A B\n".join(["2.5 C C\n" * 2] * 6)
    days = [datetime.date(2024, 1, 1) + datetime.timedelta(day) for day in range(1000)]
    sittings = "".join(f"sitting {day} 10 5 2.5 1.25 0.625\n{rounds}" for day in days)
    contents = sittings * 2 + "# " + "a long note " * 1_000_000
    record = Path("long.txt")
    record.write_text(contents)

    assert run("--record", record).returncode == 1
    assert run("--resume", record).stdout.startswith("Resuming sitting 2001 after 0 rounds.\n")
    report = run("--report", record)
    assert report.returncode == 0 and "1.8% (from 1000 of 2001 sittings)" in report.stdout
    assert re.findall(r"repeats sitting (\d+)", report.stdout) == [str(n + 1) for n in range(1000)]
    assert record.read_text().startswith(contents + "\nsitting ")


def notices_one_letter_far_back():
    record = Path("edited.txt")
    record.write_text("# a note\n" * 1_000_000)
    with start("--record", record) as sniff:
        answer(sniff, True)
        next_round(sniff)

        # This edit keeps the file's length, and even its time.
        before = record.stat()
        with record.open("r+b") as file:
            file.seek(9 * 400_000 + 2)
            file.write(b"A")
        os.utime(record, ns=(before.st_atime_ns, before.st_mtime_ns))

        edited = record.read_bytes()
        sniff.communicate("A\n", timeout=60)
        assert sniff.returncode == 2 and record.read_bytes() == edited


# A script that's run in the background ignores Ctrl-C, and would pass that on to the program.
signal.signal(signal.SIGINT, signal.default_int_handler)

resumes_after(signal.SIGINT)
resumes_after(signal.SIGKILL)
keeps_any_number_of_fixes()
copes_with_years_of_sittings()
notices_one_letter_far_back()
