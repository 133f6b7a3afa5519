// Leads the assistant through the rounds.
import io
import ./blotter { Blotter }
import ./keyboard { Reply, read_pick, was_fix_typed }
import ./record { Round }
import ./recording { Recorder }
import ./resting { Rest, is_rest_due }
import ./row { Row }
import ./screen { show_round }
import ./staircase { Staircase }
import ./tally { max_rounds }
import ./trial { Trial }

// Plays rounds from where the staircase stands, until the test is over or the assistant stops it.
pub fn run_test(row: Row, rest_time: Duration, edit stairs: Staircase, edit recorder: Recorder?) {
  require stairs.tallies.size == row.strengths.size

  claim stairs.tallies.size == row.strengths.size
  claim never uses show_round except [play_round]

  // Each round takes up the staircase as the last pick or fix left it, and nothing else changes it.
  claim before play_round(played_row, played, _, _, _) {
    identical(played_row, row) and is_as_played(played, old stairs)
  }

  claim if succeeds { is_as_played(stairs, old stairs) }

  // A fix is for the last round that was answered in this run, if there is one, with the letter
  // that was just typed. A pick that ended the test stands.
  claim before fix_pick(fixed_row, played, trial, pick, _) {
    identical(fixed_row, row)
      and is_as_played(played, old stairs)
      and not played.is_over()
      and is_last_answered(trial)
      and was_fix_typed(pick)
  }

  // No fix is passed over.
  claim if succeeds {
    after play_round returned :fix(pick) { fix_pick(pick: pick) returned _ }
  }

  // The test goes on until it's over or the assistant stops it, and no further.
  claim before play_round(stairs: played) {
    not played.is_over() and play_round never returned :stop
  }

  claim if succeeds {
    stairs.is_over() or play_round returned :stop or rest returned false
  }

  claim old stairs.rounds + answered_rounds() <= 50

  // A nose that has given out gets no other round, and isn't kept waiting for one.
  claim before play_round(stairs: played) { played.lapses < 3 }
  claim before rest(stairs: played) { is_as_played(played, old stairs) and played.lapses < 3 }

  // No round is played until the nose has had a whole rest for every ten rounds before it. A
  // resumed test has only had the rests that came before its last answer.
  spec earlier_rests = max(old stairs.rounds - 1, 0) / 10
  claim before rest(time: time) { time == rest_time }
  claim before play_round(stairs: played) {
    earlier_rests + rest.calls.size == played.rounds / 10 and rest never returned false
  }

  // With a record, every round and fix is recorded, and nothing is shown after one that couldn't be
  // saved.
  claim before play_round(recorder: given) { (given is none) == (old recorder is none) }
  claim before fix_pick(recorder: given) { (given is none) == (old recorder is none) }
  claim before io.write_stdout(_) {
    Recorder.save never failed and Recorder.save_fix never failed
  }

  claim if succeeds {
    Recorder.save never failed and Recorder.save_fix never failed
  }

  var input = io.stdin()
  var latest: Trial? = none  // Only a pick that was typed in this run can be fixed.
  var rested_after = 0       // A round that's shown again mustn't bring its rest back.
  screen.show_briefing()
  while not stairs.is_over() {
    invariant is_as_played(stairs, old stairs) and is_last_answered(latest)
    invariant if latest is some(trial) { stairs.rounds == trial.start.rounds + 1 }
    invariant old stairs.rounds + answered_rounds() == stairs.rounds
      and play_round never returned :stop
    invariant 0 <= rested_after <= stairs.rounds
      and earlier_rests + rest.calls.size == max(stairs.rounds - 1, rested_after) / 10
      and rest never returned false

    if is_rest_due(stairs.rounds, rested_after) {
      if not rest(rest_time, row, edit stairs, latest, edit input, edit recorder) { return }
      rested_after = stairs.rounds
    }

    match play_round(row, edit stairs, edit latest, edit input, edit recorder) {
      :pick(_) => {}
      :fix(pick) => fix_pick(row, edit stairs, latest, pick, edit recorder)
      :stop => return
    }
  }
}

spec fn answered_rounds() -> Int {
  play_round.calls.count(call => call.result is some(:pick(_)))
}

spec fn is_as_played(stairs: Staircase, start: Staircase) -> Bool {
  if Trial.score never called {
    stairs == start
  } else {
    last Trial.score returned latest and stairs == latest
  }
}

spec fn is_last_answered(trial: Trial?) -> Bool {
  if Trial.score never called {
    trial is none
  } else {
    last Trial.score(latest, _, _) returned _ and trial == latest
  }
}

// Has a whole rest, and takes any fixes during it. Returns false if the assistant stops the test,
// or a fix ends it.
fn rest(
  time: Duration,
  row: Row,
  edit stairs: Staircase,
  latest: Trial?,
  edit input: io.Reader,
  edit recorder: Recorder?,
) -> Bool {
  require stairs.tallies.size == row.strengths.size and not stairs.is_over()

  // A rest only ends once the clock has moved on by all of its time.
  claim if succeeds and result and time > 0s {
    last Clock.monotonic returned now
      and any Clock.monotonic() returned start { now - start >= time }
  }

  claim if succeeds and not result { stairs.is_over() or last keyboard.ask returned none }

  // Only a fix of the latest round changes the staircase. One that ends the test ends the rest.
  claim stairs.tallies.size == row.strengths.size and (recorder is none) == (old recorder is none)
  claim if succeeds {
    is_as_fixed(stairs, old stairs, latest) and Recorder.save_fix never failed
  }

  claim if succeeds and result { not stairs.is_over() }

  // No fix is passed over.
  claim if succeeds and latest is not none {
    after keyboard.parse_fix returned some(pick) { fix_pick(pick: pick) returned _ }
  }

  if time == 0s { return true }

  pause = Rest.begin(time)
  loop {
    invariant is_as_fixed(stairs, old stairs, latest) and not stairs.is_over()

    match pause.wait(edit input, can_fix: latest is not none) {
      :rested => return true
      :fix(pick) => fix_pick(row, edit stairs, latest, pick, edit recorder)
      :stop => return false
    }

    if stairs.is_over() { return false }
  }
}

spec fn is_as_fixed(stairs: Staircase, start: Staircase, latest: Trial?) -> Bool {
  is_as_played(stairs, start)
    and (Trial.score never called
      or (is_last_answered(latest)
        and latest is some(trial)
        and stairs.rounds == trial.start.rounds + 1))
}

// Draws and shows a round. If the reply is a pick, the round counts, and becomes the latest.
fn play_round(
  row: Row,
  edit stairs: Staircase,
  edit latest: Trial?,
  edit input: io.Reader,
  edit recorder: Recorder?,
) -> Reply {
  require stairs.tallies.size == row.strengths.size and stairs.rounds < max_rounds

  claim stairs.tallies.size == row.strengths.size

  // The scented blotter is this round's one draw of three, and nothing else has a say in it.
  claim Random.below.calls.size <= 1 and show_round.calls.size <= 1
  claim before show_round(_, _, _, scented) {
    last Random.below(choices) returned drawn and choices == 3 and Int(scented) == drawn
  }

  // An answer counts for the bottle that was shown, and is right just when the pick that was
  // entered is the blotter that was shown.
  claim before Staircase.count_answer(counted, counted_row, is_right) {
    last show_round(number, shown_row, bottle, scented) returned _
      and counted == old stairs
      and number == counted.rounds + 1
      and identical(shown_row, row)
      and identical(counted_row, row)
      and bottle == counted.bottle
      and last read_pick returned entered
      and entered is :pick(pick)
      and is_right == (pick == scented)
  }

  // The pick is asked for after the round is shown, and a pick that's entered counts once.
  claim before read_pick(_, _) { show_round returned _ and read_pick never called }
  claim if succeeds {
    Staircase.count_answer.calls.size == (if result is :pick(_) { 1 } else { 0 })
      and last read_pick returned entered
      and result == entered
  }

  // Nothing else changes the staircase, or writes to the screen.
  claim if succeeds {
    if result is :pick(_) {
      last Staircase.count_answer(counted, _, _) returned _ and stairs == counted
    } else {
      stairs == old stairs
    }
  }

  claim never uses Stdout except [show_round, read_pick]

  // A round only becomes the one to fix once it's answered, and is kept just as it was shown.
  claim if succeeds {
    if result is :pick(_) {
      last show_round(_, _, _, scented) returned _
        and last Trial.score(answered, _, _) returned scored
        and answered == Trial { start: old stairs, scented }
        and latest == answered
        and stairs == scored
    } else {
      latest == old latest and Trial.score never called
    }
  }

  // With a record, an answer only counts once it's saved, just as it was shown and entered. Nothing
  // is shown in between.
  claim (recorder is none) == (old recorder is none) and Recorder.save.calls.size <= 1
  claim before Staircase.count_answer(_, _, _) { old recorder is none or Recorder.save returned _ }
  claim before Recorder.save(_, round) {
    last show_round(_, _, bottle, scented) returned _
      and last read_pick returned entered
      and row.strengths.get(bottle) == round.strength
      and round.scented == scented
      and entered == :pick(round.pick)
  }

  claim before io.write_stdout(_) { read_pick never returned _ }

  // Whatever the bottles' numbers, a miss is followed by more of the material if the row has a
  // stronger bottle, and only a second right answer in a row is followed by less.
  claim if succeeds {
    (smelled, next) = (row.strengths[old stairs.bottle], row.strengths[stairs.bottle])
    if Staircase.count_answer(is_right: false) called {
      next > smelled or every strength in row.strengths { strength <= next }
    } else {
      next == smelled or (next < smelled and result is :pick(_) and old stairs.streak > 0)
    }
  }

  // Evening out the blotters or avoiding repeats would look more random, but would give them away.
  scented = Blotter.all[Random.below(3)]
  show_round(stairs.rounds + 1, row, stairs.bottle, scented)
  reply = read_pick(edit input, can_fix: latest is not none)
  :pick(pick) = reply else return reply
  if edit recorder is some(saver) {
    saver.save(Round { strength: row.strengths[stairs.bottle], scented, pick })
  }

  trial = Trial { start: stairs, scented }
  stairs = trial.score(row, pick)
  latest = trial
  reply
}

// Puts this pick in the place of the latest round's.
fn fix_pick(
  row: Row,
  edit stairs: Staircase,
  latest: Trial?,
  pick: Blotter,
  edit recorder: Recorder?,
) {
  require latest is not none

  // The staircase is what this pick would have led to, whatever was typed before.
  claim if succeeds and latest is some(trial) {
    last Trial.score(trial, row, pick) returned scored and stairs == scored
  }

  // With a record, the fix is saved once, before it counts or anything is shown.
  claim (recorder is none) == (old recorder is none) and Recorder.save_fix.calls.size <= 1
  claim before Trial.score {
    old recorder is none or Recorder.save_fix(_, pick) returned _
  }

  claim before io.write_stdout(_) { Trial.score returned _ }

  trial = latest else panic("the keyboard only gives a fix if there's a pick")
  if edit recorder is some(saver) { saver.save_fix(pick) }
  stairs = trial.score(row, pick)
  screen.show_fix(stairs.rounds, pick)
}
