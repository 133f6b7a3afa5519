// Reads the assistant's replies.
import io
import ./blotter { Blotter }
import ./screen

pub type Reply = pick(Blotter) | fix(Blotter) | stop

// Asks until it gets a reply that it can use, so that a stray key never counts as a miss.
pub fn read_pick(edit input: io.Reader, can_fix: Bool) -> Reply {
  // The result is what the latest reply says.
  claim if succeeds {
    last ask returned reply and match result {
      :pick(pick) => reply is some(typed) and typed == pick.name
      :fix(pick) => reply is some(typed) and parse_fix(typed) == pick and can_fix
      :stop => reply is none
    }
  }

  loop {
    if read_reply(edit input, screen.pick_prompt, can_fix) is some(reply) { return reply }
    screen.show_pick_hint()
  }
}

// Returns none for any other line, such as an empty one. If there's no pick to fix, a fix is
// turned down here and the prompt is repeated, so the round or the rest goes on as it was.
pub fn read_reply(edit input: io.Reader, prompt: Str, can_fix: Bool) -> Reply? {
  // A fix is given just if one was typed and there's a pick to fix.
  claim if succeeds and result is some(:fix(pick)) { can_fix and was_fix_typed(pick) }
  claim if succeeds and can_fix {
    every parse_fix(_) returned parsed { parsed is not some(pick) or result == :fix(pick) }
  }

  loop {
    typed = ask(edit input, prompt) else return :stop
    if Blotter.from_name(typed) is some(pick) { return :pick(pick) }
    new_pick = try parse_fix(typed)
    if can_fix { return :fix(new_pick) }
    screen.show_no_pick_to_fix()
  }
}

pub spec fn was_fix_typed(pick: Blotter) -> Bool {
  last ask returned reply and reply is some(typed) and parse_fix(typed) == pick
}

// Returns the new pick in a reply such as "fix c".
fn parse_fix(reply: Str) -> Blotter? {
  ["fix", letter] = reply.words().list() else return none
  Blotter.from_name(letter)
}

// Returns the reply in lower case, or none for q or the end of the input.
fn ask(edit input: io.Reader, prompt: Str) -> Text? {
  // The reply is the one line that was read.
  claim io.Reader.read_line.calls.size <= 1
  claim if succeeds {
    last io.Reader.read_line returned line and match line {
      some(typed) => {
        reply = typed.trim().lower_ascii().utf8_lossy()
        if reply == "q" { result is none } else { result == reply }
      }
      none => result is none
    }
  }

  io.write_stdout(prompt)
  line = try input.read_line()
  reply = line.trim().lower_ascii().utf8_lossy()
  if reply == "q" { none } else { reply }
}
