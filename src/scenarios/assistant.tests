// Helpers that play the assistant: what the screen says, and how to read it and type the picks.
import tasks
import time
import server/scenarios { CommandResult, HostProcess, start_command }

pub const pick_prompt = "Which did the perfumer pick? "
pub const rest_prompt = "Press Enter when the rest is over. "

pub const whole_briefing = """
  Keep this screen and the bottles out of the perfumer's sight.
  In each round, dip three fresh blotters to the same depth, and hand them over
  in the order A, B, C. The perfumer has to pick one, even if it's a guess.
  Don't say whether it was right, and leave half a minute between rounds.
  Type q to stop early.
  To correct the last pick, type fix and the letter, as in fix C.
  It takes about 30 rounds, and never more than 50.
  """

pub const gave_out =
  "Threshold not found: the nose seems to have given out. Test again another day.\n"

// Returns the two lines that give a sitting's threshold, with no line break at the end.
pub fn finding_lines(threshold: Str, range: Str) -> Text {
  "Threshold: {threshold} (smelled half of the time, not counting lucky guesses)\n"
    + "Plausible range: from {range} (about 9 chances in 10)"
}

// Waits until the program has answered the last line, and returns all that it has printed.
pub fn screen(sniff: HostProcess) -> Text {
  _ = tasks.sleep(100ms)
  sniff.stdout()
}

// Types a line, and returns what the program prints next.
pub fn reply_to(sniff: HostProcess, line: Str) -> Text {
  seen = screen(sniff).size
  sniff.type_text("{line}\n")
  screen(sniff)[seen..]
}

// Returns the latest round's scented letter, and the strength that it gets.
pub fn instruction(sniff: HostProcess) -> (Text, F64) {
  shown = screen(sniff)
  line = shown.lines().last_where(line => line.starts_with("Round ")) else panic("no round")
  letter = line.words().get(3) else panic("no letter")
  strength = (line.cut('(').1 else "").cut('%').0.to_float() else panic("no strength")
  (letter, strength)
}

// A round that has been answered. `plain` is one of the two letters that weren't scented.
pub data Answered { strength: F64, scented: Text, plain: Text, pick: Text }

// Returns the line that a record should get for the round.
pub fn Answered.line(self) -> Text { "{@strength} {@scented} {@pick}\n" }

// Answers the round on the screen. The pick is typed in lower case, which a record mustn't keep.
pub fn answer(sniff: HostProcess, is_right: Bool) -> Answered {
  (scented, strength) = instruction(sniff)
  plain: Text = if scented == "A" { "B" } else { "A" }
  pick = if is_right { scented } else { plain }
  sniff.type_text("{pick.lower_ascii()}\n")
  Answered { strength, scented, plain, pick }
}

// Gives answers such as "++-", where + is right and - is a miss, for as long as the test goes on.
pub fn give_answers(sniff: HostProcess, answers: Str) {
  for sign in answers.bytes {
    if screen(sniff).contains("The test is over") { break }
    _ = answer(sniff, is_right: sign == '+')
  }
}

// Starts a test that has no rests, and gives such answers.
pub fn sit_with_answers(arguments: Str, answers: Str) -> HostProcess {
  sniff = start_command("--rest 0s {arguments}")
  give_answers(sniff, answers)
  sniff
}

// Sits a whole test for a perfumer who is right down to this strength, and wrong below it.
pub fn sit(arguments: Str, weakest_smelled: F64) -> HostProcess {
  sniff = start_command("--rest 0s {arguments}")
  while not screen(sniff).contains("The test is over") {
    _ = answer(sniff, is_right: instruction(sniff).1 >= weakest_smelled)
  }

  sniff
}

// Fixes a round's pick, which has to be confirmed and lead to the next round at this strength.
pub fn expect_fix(sniff: HostProcess, round: Int, letter: Str, strength: F64) {
  shown = reply_to(sniff, "fix {letter}")
  expect shown.starts_with("Round {round}'s pick is now {letter}.\n\nRound {round + 1}: dip ")
  expect shown.ends_with(pick_prompt) and instruction(sniff).1 == strength
}

pub fn set_clock(moment: Str) {
  scenarios.move_clock((time.parse(moment) else panic("that's no time")) - Clock.now())
}

pub fn is_refusal(outcome: CommandResult, message: Str) -> Bool {
  outcome.exit_code == 2 and outcome.stdout == "" and outcome.stderr.contains(message)
}
