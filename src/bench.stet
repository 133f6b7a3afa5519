// Leads the assistant through the rounds.
import io
import ./blotter { Blotter }
import ./keyboard { Reply, read_pick, was_fix_typed }
import ./recording { Recorder }
import ./resting { Rest, is_rest_due }
import ./screen { show_round }
import ./sitting { Round, Sitting }
import ./staircase { Staircase }
import ./tally { max_rounds }

pub type Bench { pub readonly sitting: Sitting, pub readonly recorder: Recorder?, input: io.Reader }

pub fn Bench.new(take sitting: Sitting, take recorder: Recorder?) -> Bench {
  sitting.settle()  // Only a pick that's typed in this run can be fixed.
  Bench { sitting, recorder, input: io.stdin() }
}

// Plays rounds from where the sitting stands, until the test is over or the assistant stops it.
pub fn Bench.run_test(edit self, rest_time: Duration) {
  proved require not @sitting.can_fix()

  spec start = old @sitting
  claim identical(@sitting.row, start.row)
  claim never uses show_round except [Bench.play_round]

  // Each round takes up the sitting as the last pick or fix left it, and nothing else changes it.
  claim before Bench.play_round(bench) { is_as_played(bench.sitting, start) }
  claim if succeeds { is_as_played(@sitting, start) }

  // A fix is for the last round that was answered in this run, with the letter that was just typed.
  // A pick that ended the test stands.
  claim before Bench.fix_pick(bench, pick) {
    is_as_played(bench.sitting, start)
      and Sitting.answer called
      and not bench.sitting.stairs.is_over()
      and was_fix_typed(pick)
  }

  // No fix is passed over.
  claim if succeeds {
    after Bench.play_round returned :fix(pick) { Bench.fix_pick(pick: pick) returned _ }
  }

  // The test goes on until it's over or the assistant stops it, and no further.
  claim before Bench.play_round(bench) {
    not bench.sitting.stairs.is_over() and Bench.play_round never returned :stop
  }

  claim if succeeds {
    @sitting.stairs.is_over() or Bench.play_round returned :stop or Bench.rest returned false
  }

  claim start.stairs.rounds + answered_rounds() <= 50

  // A nose that has given out gets no other round, and isn't kept waiting for one.
  claim before Bench.play_round(bench) { bench.sitting.stairs.lapses < 3 }
  claim before Bench.rest(bench) {
    is_as_played(bench.sitting, start) and bench.sitting.stairs.lapses < 3
  }

  // No round is played until the nose has had a whole rest for every ten rounds before it. A
  // resumed test has only had the rests that came before its last answer.
  spec earlier_rests = max(start.stairs.rounds - 1, 0) / 10
  claim before Bench.rest(time: time) { time == rest_time }
  claim before Bench.play_round(bench) {
    earlier_rests + Bench.rest.calls.size == bench.sitting.stairs.rounds / 10
      and Bench.rest never returned false
  }

  // With a record, every round and fix is recorded, and nothing is shown after one that couldn't be
  // saved.
  claim before Bench.play_round(bench) { (bench.recorder is none) == (old @recorder is none) }
  claim before Bench.fix_pick(bench) { (bench.recorder is none) == (old @recorder is none) }
  claim before io.write_stdout(_) {
    Recorder.save never failed and Recorder.save_fix never failed
  }

  claim if succeeds {
    Recorder.save never failed and Recorder.save_fix never failed
  }

  var rested_after = 0  // A round that's shown again mustn't bring its rest back.
  screen.show_briefing()
  while not @sitting.stairs.is_over() {
    invariant is_as_played(@sitting, start)
    invariant start.stairs.rounds + answered_rounds() == @sitting.stairs.rounds
      and Bench.play_round never returned :stop
    invariant 0 <= rested_after <= @sitting.stairs.rounds
      and earlier_rests + Bench.rest.calls.size
        == max(@sitting.stairs.rounds - 1, rested_after) / 10
      and Bench.rest never returned false

    if is_rest_due(@sitting.stairs.rounds, rested_after) {
      if not @rest(rest_time) { return }
      rested_after = @sitting.stairs.rounds
    }

    match @play_round() {
      :pick(_) => {}
      :fix(pick) => @fix_pick(pick)
      :stop => return
    }
  }
}

spec fn answered_rounds() -> Int {
  Bench.play_round.calls.count(call => call.result is some(:pick(_)))
}

// The sitting is as the latest pick or fix left it, since a fix answers its round again.
spec fn is_as_played(sitting: Sitting, start: Sitting) -> Bool {
  identical(sitting.row, start.row)
    and if Sitting.answer never called {
      identical(sitting, start)
    } else {
      last Sitting.answer(answered, _) returned _ and identical(sitting, answered)
    }
}

// Has a whole rest, and takes any fixes during it. Returns false if the assistant stops the test,
// or a fix ends it.
fn Bench.rest(edit self, time: Duration) -> Bool {
  require not @sitting.stairs.is_over()

  // A rest only ends once the clock has moved on by all of its time.
  claim if succeeds and result and time > 0s {
    last Clock.monotonic returned now
      and any Clock.monotonic() returned start { now - start >= time }
  }

  claim if succeeds and not result { @sitting.stairs.is_over() or last keyboard.ask returned none }

  // Only a fix of the last round changes the sitting. One that ends the test ends the rest.
  claim identical(@sitting.row, old @sitting.row) and (@recorder is none) == (old @recorder is none)
  claim if succeeds {
    is_as_fixed(@sitting, old @sitting) and Recorder.save_fix never failed
  }

  claim if succeeds and result { not @sitting.stairs.is_over() }

  // No fix is passed over, if there's a pick to fix.
  claim if succeeds and (old @sitting).can_fix() {
    after keyboard.parse_fix returned some(pick) { Bench.fix_pick(pick: pick) returned _ }
  }

  if time == 0s { return true }

  pause = Rest.begin(time)
  loop {
    invariant is_as_fixed(@sitting, old @sitting) and not @sitting.stairs.is_over()

    match pause.wait(edit @input, @sitting.can_fix()) {
      :rested => return true
      :fix(pick) => @fix_pick(pick)
      :stop => return false
    }

    if @sitting.stairs.is_over() { return false }
  }
}

// All that may have changed is the last round's pick, and only if that could be fixed.
spec fn is_as_fixed(sitting: Sitting, start: Sitting) -> Bool {
  is_as_played(sitting, start)
    and sitting.stairs.rounds == start.stairs.rounds
    and sitting.before_last == start.before_last
    and (start.can_fix() or Sitting.answer never called)
}

// Draws and shows a round. If the reply is a pick, the round counts.
fn Bench.play_round(edit self) -> Reply {
  require @sitting.stairs.rounds < max_rounds

  spec start = old @sitting
  claim identical(@sitting.row, start.row)

  // The scented blotter is this round's one draw of three, and nothing else has a say in it.
  claim Random.below.calls.size <= 1 and show_round.calls.size <= 1
  claim before show_round(_, _, _, scented) {
    last Random.below(choices) returned drawn and choices == 3 and Int(scented) == drawn
  }

  // An answer counts for the bottle and the blotter that were shown, with the pick that was
  // entered.
  claim before Sitting.answer(answered, round) {
    last show_round(number, row, bottle, scented) returned _
      and identical(answered, start)
      and number == start.stairs.rounds + 1
      and identical(row, start.row)
      and bottle == start.stairs.bottle
      and round.scented == scented
      and last read_pick returned entered
      and entered == :pick(round.pick)
  }

  // The pick is asked for after the round is shown, and a pick that's entered counts once.
  claim before read_pick(_, _) { show_round returned _ and read_pick never called }
  claim if succeeds {
    Sitting.answer.calls.size == (if result is :pick(_) { 1 } else { 0 })
      and last read_pick returned entered
      and result == entered
  }

  // Nothing else changes the sitting, or writes to the screen.
  claim if succeeds { is_as_played(@sitting, start) }
  claim never uses Stdout except [show_round, read_pick]

  // With a record, an answer only counts once it's saved, just as it was shown and entered. Nothing
  // is shown in between.
  claim (@recorder is none) == (old @recorder is none) and Recorder.save.calls.size <= 1
  claim before Sitting.answer(_, _) { old @recorder is none or Recorder.save returned _ }
  claim before Recorder.save(_, strength, round) {
    last show_round(_, _, bottle, scented) returned _
      and last read_pick returned entered
      and start.row.strengths.get(bottle) == strength
      and round.scented == scented
      and entered == :pick(round.pick)
  }

  claim before io.write_stdout(_) { read_pick never returned _ }

  // Whatever the bottles' numbers, a miss is followed by more of the material if the row has a
  // stronger bottle, and only a second right answer in a row is followed by less.
  claim if succeeds {
    strengths = start.row.strengths
    (smelled, next) = (strengths[start.stairs.bottle], strengths[@sitting.stairs.bottle])
    if Staircase.count_answer(is_right: false) called {
      next > smelled or every strength in strengths { strength <= next }
    } else {
      next == smelled or (next < smelled and result is :pick(_) and start.stairs.streak > 0)
    }
  }

  // Evening out the blotters or avoiding repeats would look more random, but would give them away.
  scented = Blotter.all[Random.below(3)]
  show_round(@sitting.stairs.rounds + 1, @sitting.row, @sitting.stairs.bottle, scented)
  reply = read_pick(edit @input, @sitting.can_fix())
  :pick(pick) = reply else return reply
  round = Round { scented, pick }
  if edit @recorder is some(saver) { saver.save(@sitting.next_strength(), round) }
  @sitting.answer(round)
  reply
}

// Puts this pick in the place of the last round's.
fn Bench.fix_pick(edit self, pick: Blotter) {
  proved require @sitting.can_fix()

  // The sitting is fixed with this pick, and nothing else changes it.
  claim before Sitting.fix(fixed, new_pick) { identical(fixed, old @sitting) and new_pick == pick }
  claim if succeeds {
    last Sitting.fix(fixed, _) returned _ and identical(@sitting, fixed)
  }

  // With a record, the fix is saved once, before it counts or anything is shown.
  claim (@recorder is none) == (old @recorder is none) and Recorder.save_fix.calls.size <= 1
  claim before Sitting.fix {
    old @recorder is none or Recorder.save_fix(_, pick) returned _
  }

  claim before io.write_stdout(_) { Sitting.fix returned _ }

  if edit @recorder is some(saver) { saver.save_fix(pick) }
  @sitting.fix(pick)
  screen.show_fix(@sitting.stairs.rounds, pick)
}
