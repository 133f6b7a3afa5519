// These tests, and those in scenarios/, run the real main on a simulated machine.
import server/scenarios { read_file, run_command }
import ./scenarios/assistant { is_refusal, set_clock }
import ./scenarios/record_file { run_on_record, saved }

pub fn with_tool(scene: fn()) { scenarios.run(main, autostart: false, scene) }

test "a command line that can't be used is refused before the test begins" with scenarios {
  (arguments, message) = each(
    ("1", "at least two bottles"),
    ("1 0.1 1.0", "the same strength"),
    ("1 0", "above 0"),
    ("1 -3", "above 0"),
    ("100.5 1", "at most 100"),
    ("1 nan", "number"),
    ("--rest=-1s", "a length of time"),
    ("0.7", "two"),
    ("0.7 0.07 0.70", "same"),
    ("0.7 0.07 0", "percentage"),
    ("--rest soon 0.7 0.07", "--rest"),
  )

  with_tool(() => {
    refused = run_command(arguments)
    expect refused.exit_code == 2 and refused.stdout == ""
    expect refused.stderr.contains(message)
  })
}

test "a command line that can't be used on a record makes no file, and changes none"
    with scenarios {
  (arguments, message) = each(
    ("--report r.txt 1 0.1", "bottles from the record"),
    ("--report new.txt", "no such file"),
    ("--record new.txt --report r.txt", "only one of"),
    ("--record new.txt --resume r.txt", "only one of"),
    ("--resume r.txt --report r.txt", "only one of"),
    ("--resume r.txt 1 0.1", "bottles from the record"),
    ("--resume new.txt", "no such file"),
    ("--record new.txt 1", "at least two bottles"),
  )

  with_tool(() => {
    expect is_refusal(run_on_record("sitting 2027-01-04 1 0.1", arguments, "a\n"), message)
    expect read_file("new.txt") is none
  })
}

test "a sitting gets the local date" with scenarios {
  (time_zone, date) = each(("UTC", "2027-01-04"), ("JST-9", "2027-01-05"))
  scenarios.run(main, autostart: false, settings: ["TZ={time_zone}"], () => {
    set_clock("2027-01-04T20:00:00Z")
    expect run_command("--record r.txt 1 0.1").exit_code == 1
    expect saved() == "sitting {date} 1 0.1\n"
  })
}

test "an unknown time zone makes no record" with scenarios {
  scenarios.run(main, autostart: false, settings: ["TZ=Nowhere/Special"], () => {
    expect is_refusal(run_command("--record r.txt"), "today's date")
    expect read_file("r.txt") is none
  })
}
