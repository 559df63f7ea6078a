// Separates late files from missing ones.
import ./rhythm { Rhythm }
import ./run { Run, has_file }
import ./span { Second, Span }

// How long a device keeps a file after its period ends, in seconds. The most is ten years.
pub type Retention = Int where 1 <= it <= 315_360_000

// How long after its period ends a device's file may still come by itself, in seconds. The most is
// a week.
pub type Grace = Int where 1 <= it <= 604_800

pub type Status =
  | received
  | received_late
  | pending  // It isn't due yet.
  | late     // It's overdue, but may well come by itself.
  | missing  // It has to be fetched, and the device still has it.
  | lost     // The device has overwritten it.
  | excused  // It was never made, since work had the device switched off.

// The ages at which a file that hasn't come changes its status, in seconds from its period's end.
pub data Deadlines { late: Size, missing: Size, lost: Retention } where late <= missing < lost

// A file is late a quarter of a period after its usual time, and missing a whole period after that,
// or once its device's grace is over if that's later.
pub fn Deadlines.of(rhythm: Rhythm, retention: Retention, grace: Grace?) -> Deadlines {
  // Whatever was learned or granted, operators have the last quarter of a file's life to recover
  // it.
  claim result.lost == retention and 4 * (result.lost - result.missing) >= retention

  // Unless that's at stake, a file that keeps its usual time raises no alarm, and one that's only a
  // period behind, or still within its grace, isn't missing.
  claim if 4 * (rhythm.delay + 2 * rhythm.period) <= 3 * retention {
    result.late > rhythm.delay
      and result.missing == max(result.late + rhythm.period, min(grace else 0, retention * 3 / 4))
  }

  overdue = rhythm.delay + rhythm.period.ceil_div(4)
  missing = min(max(overdue + rhythm.period, grace else 0), retention * 3 / 4)
  Deadlines { late: min(overdue, missing), missing, lost: retention }
}

// Returns the status of a file that hasn't come, and whose period ends at `end`.
pub fn Deadlines.status(self, end: Second, now: Second) -> Status {
  claim (result is :pending) == (now < end + @late)
  claim (result is :late) == (end + @late <= now < end + @missing)
  claim (result is :missing) == (end + @missing <= now < end + @lost)
  claim (result is :lost) == (end + @lost <= now)

  // A period that's still running is never held against a device.
  claim if now < end { result is :pending }

  age = now - end
  if age >= @lost { return :lost }
  if age >= @missing { return :missing }
  if age >= @late { :late } else { :pending }
}

// Returns the files of a run that are pending or late.
pub fn Deadlines.awaited_files(self, run: Run, now: Second) -> Run? {
  claim every file: Span {
    has_file(result, file) == (has_file(run, file) and @status(file.end, now) is :pending | :late)
  }

  run.ending_after(now - @missing)
}

// Returns the files of a run that are missing or lost.
pub fn Deadlines.failed_files(self, run: Run, now: Second) -> Run? {
  claim every file: Span {
    has_file(result, file) == (has_file(run, file) and @status(file.end, now) is :missing | :lost)
  }

  run.ending_by(now - @missing)
}

// Returns the files of a run that are missing, and so can still be recovered.
pub fn Deadlines.missing_files(self, run: Run, now: Second) -> Run? {
  claim every file: Span {
    has_file(result, file) == (has_file(run, file) and @status(file.end, now) is :missing)
  }

  (try @failed_files(run, now)).ending_after(now - @lost)
}
