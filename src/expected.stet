// The status of a file that hasn't come, as the saved rows decide it. Each report is proved against
// this one definition, so that no two of them can disagree about a file.
import ./fetching { is_saved }
import ./run { DueRun, Run, has_file }
import ./schedule { is_excused }
import ./span { Length, Second, Span, end_of_time }
import ./state { Device, GapRow, State }
import ./status { Status }
import ./tiling { has_no_file, is_tiled }

// Whether one of the device's gaps expects just these files.
pub spec fn is_expected(state: State, id: Text, run: Run) -> Bool {
  state.gaps.row((id, run.span.start)) == GapRow { end: run.span.end, period: run.file_length }
}

pub spec fn has_status(state: State, id: Text, file: Span, now: Second, status: Status) -> Bool {
  if is_excused(state.schedule, id, file) {
    status is :excused and any by_age: Status { has_status_by_age(state, id, file, now, by_age) }
  } else {
    has_status_by_age(state, id, file, now, status)
  }
}

pub spec fn has_failed(state: State, id: Text, file: Span, now: Second) -> Bool {
  has_status(state, id, file, now, :missing) or has_status(state, id, file, now, :lost)
}

// The status that a file has unless work excuses it.
pub spec fn has_status_by_age(
  state: State,
  id: Text,
  file: Span,
  now: Second,
  status: Status,
) -> Bool {
  state.devices.row(id) is some(device)
    and device.connection is not none
    and device.habits is not none
    and any run: Run {
      is_expected(state, id, run)
        and has_file(run, file)
        and device.deadlines(run.file_length).status(file.end, now) == status
    }
}

// The status that a file would have if an operator hadn't sent it.
pub spec fn would_have_status(
  state: State,
  id: Text,
  file: Span,
  now: Second,
  status: Status,
) -> Bool {
  state.devices.row(id) is some(device)
    and device.connection is not none
    and device.habits is not none
    and any due: DueRun {
      is_saved(state.fetched, id, due)
        and has_file(due.files, file)
        and device.deadlines(due.expected_period).status(file.end, now) == status
    }
}

// No time has two statuses. Expected files don't overlap one another, or a file that came.
pub proof fn has_at_most_one_status(
  state: State,
  id: Text,
  now: Second,
  file: Span,
  status: Status,
  other: Span,
  other_status: Status,
) {
  require is_tiled(state), has_status(state, id, file, now, status)

  claim has_no_file(state, id, file)
  claim if has_status(state, id, other, now, other_status) and other.overlaps(file) {
    other == file and other_status == status
  }

  prove every by_age: Status {
    every other_by_age: Status {
      if has_status_by_age(state, id, file, now, by_age)
          and has_status_by_age(state, id, other, now, other_by_age)
          and other.overlaps(file) {
        other == file and other_by_age == by_age
      }
    }
  } by {
    has_one_status_by_age(state, id, now, file, by_age, other, other_by_age)
  }
}

proof fn has_one_status_by_age(
  state: State,
  id: Text,
  now: Second,
  file: Span,
  status: Status,
  other: Span,
  other_status: Status,
) {
  require is_tiled(state), has_status_by_age(state, id, file, now, status)

  claim if has_status_by_age(state, id, other, now, other_status) and other.overlaps(file) {
    other == file and other_status == status
  }
}

// Once a device has sent a file, each later second is in a file that came or in one with a status.
pub proof fn has_at_least_one_status(
  state: State,
  id: Text,
  now: Second,
  sent: Int,
  second: Second,
) {
  require is_tiled(state), state.devices.row(id)?.connection is not none
  require state.uploads.row((id, sent)) is not none, sent <= second < end_of_time

  claim (any start: Int {
    state.uploads.row((id, start)) is some(file) and start <= second < file.end
  })
    or any file: Span {
      file.start <= second < file.end
        and any status: Status { has_status(state, id, file, now, status) }
    }

  prove every start: Int {
    if state.gaps.row((id, start)) is some(gap) and start <= second < gap.end {
      any file: Span {
        file.start <= second < file.end
          and any status: Status { has_status(state, id, file, now, status) }
      }
    }
  } by {
    if state.gaps.row((id, start)) is some(gap)
        and gap.period is some(period)
        and state.devices.row(id) is some(device) {
      run = Run { span: Span { start, end: gap.end }, file_length: period }
      first = second - (second - start) % period
      file = Span { start: first, end: min(first + period, gap.end) }
      prove is_expected(state, id, run) and has_file(run, file)
    }
  }
}

// Compares a file's status with the one that it would have if its device had no grace.
pub proof fn grace_only_puts_off_missing(device: Device, period: Length, end: Second, now: Second) {
  require device.habits is not none

  spec status = device.deadlines(period).status(end, now)
  spec without = Device { ..device, grace: none }.deadlines(period).status(end, now)
  spec is_in_grace = device.grace is some(grace) and now < end + grace
  spec is_running_out = now >= end + device.retention * 3 / 4
  claim status
    == if without is :missing and is_in_grace and not is_running_out { :late } else { without }

  // No file is missing or lost sooner, or pending for any longer or shorter.
  claim if status is :missing | :lost { without == status }
  claim (status is :pending) == (without is :pending)

  // None is overwritten without having been missing.
  claim if now == end + device.retention - 1 { status is :missing }
}
