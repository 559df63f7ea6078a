// Sorts the files that a device hasn't sent into those that are overdue and those that are awaited.
import ./fetching { is_fetched, is_saved }
import ./gap { Gap, are_in_order }
import ./pieces { times_in_runs }
import ./run { DueRun, Run, has_file }
import ./senders { has_file_at, is_valid }
import ./span { Second, Span }
import ./state { Device, GapRow, State }
import ./survey_terms { has_failed_by_age, is_inside, would_have_failed }
import ./tiling { is_tiled }

// An overdue file is missing or lost, or would be if it hadn't been fetched.
pub data Verdicts { overdue: List<Run> = [], awaited: List<Run> = [] }

pub fn judge_gaps(state: State, id: Str, device: Device, gaps: [Gap], now: Second) -> Verdicts {
  proved require state.devices.row(id) == device
  proved require every it in gaps {
    state.gaps.row((id, it.span.start)) == GapRow { end: it.span.end, period: it.period }
  }

  claim every file: Span {
    if times_in_runs(result.overdue, file) > 0 { has_failed_by_age(state, id, file, now) }
  }

  claim if are_in_order(gaps) {
    every file: Span { times_in_runs(result.overdue, file) <= 1 }
  }

  claim if is_tiled(state) {
    every file: Span {
      if is_inside(file, result.awaited) { not has_failed_by_age(state, id, file, now) }
    }
  }

  claim every gap in gaps {
    if gap.due() is some(due) { is_judged(device, due, result, now) }
  }

  judge(device, gaps.filter_map(it => it.due()), now)
}

pub fn judge_fetched(
  state: State,
  id: Str,
  device: Device,
  runs: [DueRun],
  now: Second,
) -> Verdicts {
  proved require state.devices.row(id) == device
  proved require every it in runs { is_saved(state.fetched, id, it) }

  claim every file: Span {
    if times_in_runs(result.overdue, file) > 0 { would_have_failed(state, id, file, now) }
  }

  claim every file: Span {
    if is_valid(state) and is_inside(file, result.awaited) {
      not has_failed_by_age(state, id, file, now)
    }
  } by {
    prove is_fetched(state.fetched, id, file.start)
    prove has_file_at(state, id, file.start)
  }

  claim every it in runs { is_judged(device, it, result, now) }

  judge(device, runs, now)
}

fn judge(device: Device, runs: [DueRun], now: Second) -> Verdicts {
  claim has_only_right_verdicts(device, runs, result, now)
  claim every it in runs { is_judged(device, it, result, now) }
  claim if follow_one_another(runs) {
    every file: Span { times_in_runs(result.overdue, file) <= 1 }
  }

  var verdicts = Verdicts {}
  if device.is_retired() { return verdicts }  // Nothing is expected of it.

  for done, due in runs {
    invariant has_only_right_verdicts(device, runs, verdicts, now)
    invariant every it in runs[..done] { is_judged(device, it, verdicts, now) }
    invariant if follow_one_another(runs) {
      every file: Span {
        times_in_runs(verdicts.overdue, file) <= 1 and every later in runs[done..] {
          if later.files.span.contains(file) { times_in_runs(verdicts.overdue, file) == 0 }
        }
      }
    }

    deadlines = device.deadlines(due.expected_period)
    if deadlines.awaited_files(due.files, now) is some(files) { verdicts.awaited.push(files) }
    if deadlines.failed_files(due.files, now) is some(files) { verdicts.overdue.push(files) }
  }

  verdicts
}

// Whether the file is one of the run's, and is overdue.
spec fn is_overdue(device: Device, due: DueRun, file: Span, now: Second) -> Bool {
  has_file(due.files, file)
    and device.habits is not none
    and not device.is_retired()
    and device.deadlines(due.expected_period).status(file.end, now) is :missing | :lost
}

// Whether each of the run's files is in the right list.
pub spec fn is_judged(device: Device, due: DueRun, verdicts: Verdicts, now: Second) -> Bool {
  every file: Span {
    if is_overdue(device, due, file, now) {
      times_in_runs(verdicts.overdue, file) > 0
    } else if has_file(due.files, file) and device.habits is not none and not device.is_retired() {
      is_inside(file, verdicts.awaited)
    }
  }
}

// Whether the lists have nothing but the runs' files, and none of those in the wrong one.
spec fn has_only_right_verdicts(
  device: Device,
  runs: [DueRun],
  verdicts: Verdicts,
  now: Second,
) -> Bool {
  (every files in verdicts.overdue {
    any due in runs {
      every file: Span {
        if has_file(files, file) { is_overdue(device, due, file, now) }
      }
    }
  })
    and every files in verdicts.awaited {
      any due in runs {
        due.files.span.contains(files.span) and every file: Span {
          if files.span.contains(file) { not is_overdue(device, due, file, now) }
        }
      }
    }
}

spec fn follow_one_another(runs: [DueRun]) -> Bool {
  every j in 0..runs.size {
    every i in 0..j { runs[i].files.span.end <= runs[j].files.span.start }
  }
}
