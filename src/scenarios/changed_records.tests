// Records that are damaged, or that something else changes during a test.
import io
import random
import server/scenarios { HostProcess, main_host, read_file, start_command, write_file }
import ../main { with_tool }
import ./assistant {
  answer, give_answers, instruction, is_refusal, reply_to, rest_prompt, screen, set_clock,
}
import ./record_file { opening, run_on_record, saved, steady }

test "a damaged record is refused" with scenarios {
  (contents, line) = each(
    ("# Hedione\nsitting 2027-01-04 1 0.1 0.01\n0.1 B B\n0.01 C C\n", "line 4"),
    ("sitting 2027-01-04 1 0.1\n1 A B\n1 C A\n1 C B\n1 B A\n\n1 A A\n", "line 7"),
    ("sitting 2027-01-04 1 0.1\n1 A\nsitting 2027-01-05 1 0.1", "line 2"),
    ("sitting 2027-01-04 1 0.1\n1 A B\n1 C A\n1 C B\n1 B A\nfix B\n", "line 6"),
    ("sitting 2024-02-29 1 0.1\nsitting 2026-02-29 1 0.1\n", "line 2"),
  )

  arguments = each("--report r.txt", "--resume r.txt", "--record r.txt 1 0.1 0.01")
  with_tool(() => {
    expect is_refusal(run_on_record(contents, arguments, "a\n"), line)
  })
}

test "an answer is refused after the record was saved by an editor, or removed" with scenarios {
  edited: Text? = each("# Hedione\n", none)
  with_tool(() => {
    sniff = start_command("--record r.txt")
    shown = screen(sniff)
    if edited is some(contents) {
      write_file("r.txt", contents)
    } else {
      scenarios.remove_file("r.txt")
    }

    give_answers(sniff, "+")
    expect sniff.wait_for_exit(1s) == 2 and sniff.stdout() == shown
    expect read_file("r.txt") == edited
  })
}

// Writes over part of the record, as an editor that saves in place does.
fn write_over(at: Int, text: Str) {
  main_host().run_function(() => io.open_to_write("r.txt").write_at(at, text))
}

// Types a line after the record was changed, which has to end the test and add nothing.
fn expect_refused_after_edit(sniff: HostProcess, line: Str) {
  edited = saved()
  expect reply_to(sniff, line) == "" and saved() == edited
  expect sniff.wait_for_exit(1s) == 2 and sniff.stderr().contains("r.txt")
}

test "an answer or a fix is refused after an edit that keeps the record's length" with scenarios {
  line = each("a", "fix a")
  with_tool(() => {
    set_clock("2027-01-04T12:00:00Z")
    sniff = start_command("--record r.txt 1 0.1 0.01")
    scented = answer(sniff, is_right: false).scented
    expect screen(sniff).contains("Round 2")
    write_over(saved().size - 2, scented)
    expect_refused_after_edit(sniff, line)
    expect saved() == "{opening}0.1 {scented} {scented}\n"

    resumed = start_command("--resume r.txt")
    expect screen(resumed).contains("Round 2") and instruction(resumed).1 == 0.1
  })
}

test "nothing is added to a record that was changed in any way, anywhere, at any point in a test"
    with scenarios {
  set_time_limit(120s)
  with_tool(() => {
    var rng = random.new(1)
    for _ in 0..100 {
      write_file("r.txt", "# a note\n".repeat([0, 1, 20_000][rng.below(3)]) + opening.trim_end())
      sniff = start_command(if rng.chance(0.5) { "--record r.txt" } else { "--resume r.txt" })
      rounds = rng.below(11)
      give_answers(sniff, steady[..rounds])
      is_resting = screen(sniff).ends_with(rest_prompt)

      contents = saved()
      at = rng.below(contents.size)
      match rng.below(5) {
        0 => main_host().run_function(() => io.open_to_write("r.txt").resize(at))
        1 => main_host()
          .run_function(() => io.save("r.txt", "{contents[..at]}!{contents[at + 1..]}"))
        2 => write_over(contents.size, "!")
        else => write_over(at, "!")
      }

      is_fix = is_resting or (rounds > 0 and rng.chance(0.5))
      expect_refused_after_edit(sniff, if is_fix { "fix a" } else { "a" })
    }
  })
}
