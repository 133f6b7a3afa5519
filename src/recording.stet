// Adds a test to its record as it goes.
import io
import system
import zone
import ./blotter { Blotter }
import ./record { Entry }
import ./row { Row, Strength }
import ./sitting { Round, Sitting }

// Other tests are kept out of the record until this is dropped. `contents` is what the record holds
// if nothing else has changed it.
pub type Recorder { log: io.Appender, contents: List<u8> }

pub table Refusal | message: LogLine {
  in_use          | "another test is using that record"
  no_sitting      | "that record has no sitting to resume"
  over            | "the last sitting in that record is over"
}

// Starts a sitting at the end of a record, which is created if need be.
pub fn begin(path: Path, row: Row) -> Recorder {
  claim before Recorder.add_line(_, _) {
    record.parse returned _ and Recorder.add_line never called
  }

  // This comes first, so that an unknown time zone leaves no new file behind.
  today = zone.local(system.time_zone()).to_local(Clock.now()).date
  var (recorder, _) = open(path)
  recorder.add_line(record.sitting_line(today, row))
  recorder
}

// Takes up a record's last sitting. Returns it with its number, which counts from 1.
pub fn resume(path: Path) -> (Recorder, Int, Sitting) {
  claim never uses io.Appender.add
  claim if succeeds {
    (_, number, sitting) = result
    last record.parse returned entries
      and number == entries.size
      and entries.last() is some(latest)
      and identical(sitting, latest.sitting)
      and not sitting.stairs.is_over()
  }

  if io.stat(path) is none { fail io.error(path, :missing) }  // Opening it would create it.
  var (recorder, entries) = open(path)
  sitting = entries.last()?.sitting else fail Refusal.no_sitting
  if sitting.stairs.is_over() { fail Refusal.over }

  // A test that was killed while it saved may have left an answer that's not yet on the disk.
  recorder.log.sync()
  (recorder, entries.size, sitting)
}

// Takes the record before it reads it, so that no other test can add to it in between.
fn open(path: Path) -> (Recorder, List<Entry>) {
  log = io.open_appender(path, wait: 0s) catch io.Error { reason: :busy, .. } {
    fail Refusal.in_use
  }

  contents = log.file.read_all()
  entries = record.parse(contents)
  (Recorder { log, contents }, entries)
}

pub fn Recorder.save(edit self, strength: Strength, round: Round) {
  claim Recorder.add_line.calls.size <= 1
  claim if succeeds {
    last Recorder.add_line(_, line) returned _ and line == record.round_line(strength, round)
  }

  @add_line(record.round_line(strength, round))
}

// The round's own line stays as it is, since nothing that's in a record may be changed.
pub fn Recorder.save_fix(edit self, pick: Blotter) {
  claim Recorder.add_line.calls.size <= 1
  claim if succeeds {
    last Recorder.add_line(_, line) returned _ and line == record.fix_line(pick)
  }

  @add_line(record.fix_line(pick))
}

// If this fails, the appender takes back what it wrote, so that half a line can't damage the
// record.
fn Recorder.add_line(edit self, line: Str) {
  // The line is added on a line of its own, and the whole record is then on the disk.
  spec start = if (old @contents).is_empty() or (old @contents).ends_with("\n") { "" } else { "\n" }
  spec added = "{start}{line}\n".bytes
  claim if succeeds {
    @log.added == old @log.added + added and @contents == old @contents + added
  }

  claim if succeeds {
    io.Appender.sync returned _ and @log.synced_size == @log.size
  }

  // Nothing is added unless the record has just been read, and is as this test left it.
  claim before io.Appender.add(_, _) {
    last io.File.read_all returned found and found == old @contents
  }

  // An edit can keep a file's size and its times, so every byte is compared. The appender notices
  // a file that was moved or replaced.
  if @log.file.read_all() != @contents { fail @log.file.error(:changed) }

  is_at_line_start = @contents.is_empty() or @contents.ends_with("\n")
  addition = if is_at_line_start { "{line}\n" } else { "\n{line}\n" }
  @log.add(addition)
  @log.sync()
  @contents.extend(addition)
}
