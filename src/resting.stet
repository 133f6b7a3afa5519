// Says when the nose is due a rest, and times it.
import io
import ./blotter { Blotter }
import ./keyboard { read_reply }
import ./screen

const rounds_between_rests = 10

pub fn is_rest_due(rounds_played: Int, rested_after: Int) -> Bool {
  rounds_played > rested_after and rounds_played % rounds_between_rests == 0
}

pub type Rest { time: Duration, started: MonotonicTime }

// What ends a wait. After a fix, the same rest can be waited for again, and keeps its time.
pub type Event = rested | fix(Blotter) | stop

pub fn Rest.begin(time: Duration) -> Rest {
  started = Clock.monotonic()
  screen.show_rest(time)
  Rest { time, started }
}

// This waits for Enter and doesn't sleep, so that keys that are pressed during the rest can't be
// taken for the next round's pick.
pub fn Rest.wait(self, edit input: io.Reader, can_fix: Bool) -> Event {
  claim if succeeds and result is :fix(_) { can_fix }

  loop {
    match read_reply(edit input, screen.rest_prompt, can_fix) {
      some(:stop) => return :stop
      some(:fix(pick)) => return :fix(pick)
      some(:pick(_)) | none => {}
    }

    left = @time - (Clock.monotonic() - @started)
    if left <= 0s { return :rested }
    screen.show_time_left(left)
  }
}
