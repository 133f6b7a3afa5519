// What the assistant is told, and what the program makes of each reply.
import server/scenarios { run_command, start_command }
import ../main { with_tool }
import ./assistant { instruction, pick_prompt, reply_to, screen, sit_with_answers }

test "the assistant is told how to keep the test blind before the first round" with scenarios {
  with_tool(() => {
    (briefing, _) = screen(start_command("")).cut_text("Round 1:")
    expect briefing.contains("Keep this screen and the bottles out of the perfumer's sight.")
    expect briefing.contains("in the order A, B, C") and briefing.contains("Don't say whether")
  })
}

test "a reply that isn't a letter counts for nothing, and the round stays as it was"
    with scenarios {
  with_tool(() => {
    sniff = start_command("")
    (scented, _) = instruction(sniff)
    sniff.type_bytes(concat(["\nd\n1\nab\n", [0xff], "\n  {scented.lower_ascii()} \r\nQ\n"]))
    expect sniff.wait_for_exit(1s) == 1
    expect sniff.stdout().count("Type A, B or C") == 5 and sniff.stdout().count("Round 1:") == 1
    expect sniff.stdout().contains("stopped after 1 round.") and sniff.stdout().contains("1 of 1")
  })
}

test "a reply that only begins with a letter, or with q, counts for nothing" with scenarios {
  stray = each("aa", "b b", "c.", "qa", "quit")
  with_tool(() => {
    stopped = run_command("", input: "{stray}\n")
    expect stopped.stdout.count("Type A, B or C") == 1
    expect stopped.stdout.contains("stopped after 0 rounds")
  })
}

test "a reply that's only like a fix is asked again" with scenarios {
  stray = each("fix", "fixb", "fix d", "fix a b", "fix q")
  with_tool(() => {
    expect reply_to(sit_with_answers("", "+"), stray)
      == "Type A, B or C, or q to stop.\n{pick_prompt}"
  })
}

test "the end of the input stops the test, as q does" with scenarios {
  with_tool(() => {
    stopped = run_command("", input: each("", "q\n"))
    expect stopped.exit_code == 1 and stopped.stdout.ends_with("the test was stopped too soon.\n")
  })
}
