// Sets aside the files that planned work covers, before suspects are picked for the others.
import ./blame { Evidence, FailedRun, Incident }
import ./blame_terms { spans_its_files, times_in_failed_runs, times_reported }
import ./cover { Part, Plan, are_by_start, covers, excuses, has_fate, sort_out, times_in_parts }
import ./pieces { times_in_runs }
import ./run { Run, has_file }
import ./schedule { are_by_id, is_booked }
import ./span { Second, Span, end_of_time }
import ./span_lists { extent }
import ./state { State }
import ./tree { Tree, is_behind, is_behind_both }
import ./work_terms {
  Site, all_bear_on, are_last_ends, has_all_that_cover, is_first_to_cover, is_set_aside, site_of,
  times_held_up,
}

// Takes the covered files out of the devices' overdue ones, and returns an incident for each piece
// of work that holds up any, in the order of their ids. `ids` has the id of each of `devices`.
// Files that have no bearing on the window may be dropped.
pub fn take_covered(
  state: State,
  tree: Tree,
  ids: [Text],
  edit devices: List<Evidence>,
  window: Span,
) -> List<Incident> {
  require ids.size == devices.size

  claim devices.size == (old devices).size
  claim every at, it in devices { it.sender == (old devices)[at].sender }
  claim every it in result { it.suspect is :work(_) and spans_its_files(it) }

  claim if is_booked(state.schedule) {
    every at, whole in old devices {
      is_set_aside(state, tree, site_of(state, ids[at], whole), whole, devices[at], window)
    }
  }

  claim if is_booked(state.schedule) {
    every at, whole in old devices {
      every file: Span {
        if file.overlaps(window) {
          times_reported(result, at, file)
            == times_held_up(state, tree, site_of(state, ids[at], whole), whole, file)
        }
      }
    }
  }

  claim if is_booked(state.schedule) {
    every it in result {
      every at, whole in old devices {
        every file: Span {
          if it.suspect is :work(work) and times_in_failed_runs(it.runs, at, file) > 0 {
            is_first_to_cover(state, tree, site_of(state, ids[at], whole), work, file)
          }
        }
      }
    }
  }

  last_ends = tree.nodes.map(node => state.schedule.last_end_on(node.id))
  prove if is_booked(state.schedule) { are_last_ends(state.schedule, tree, last_ends) }

  var held = List<Held>()
  for done, id in ids {
    invariant devices.size == (old devices).size
    invariant every at in done..devices.size { devices[at] == (old devices)[at] }
    invariant every at, it in devices { it.sender == (old devices)[at].sender }
    invariant every it in held { it.run.device < done }
    invariant if is_booked(state.schedule) {
      every at in 0..done {
        whole = (old devices)[at]
        is_set_aside(state, tree, site_of(state, ids[at], whole), whole, devices[at], window)
      }
    }

    invariant if is_booked(state.schedule) {
      every at in 0..done {
        whole = (old devices)[at]
        is_held_up(state, tree, site_of(state, ids[at], whole), whole, at, held, window)
      }
    }

    if devices[done].failed.is_empty() and devices[done].fetched.is_empty() { continue }

    (near, found) = follow_silences(state, tree, last_ends, id, done, devices[done], window)
    devices[done] = near
    held.append(found)
  }

  group_by_work(held)
}

// Missing or lost files, and the id of the work that they're put down to.
data Held { work: Text, run: FailedRun }

// Applies work to one device that has overdue files. Its silence may have lasted for years, so
// that's only followed as far from the window as it has to be.
fn follow_silences(
  state: State,
  tree: Tree,
  last_ends: [Second?],
  id: Str,
  device: Size,
  whole: Evidence,
  window: Span,
) -> (Evidence, List<Held>) {
  spec site = site_of(state, id, whole)
  claim result.0.sender == whole.sender and every it in result.1 { it.run.device == device }
  claim if is_booked(state.schedule) and are_last_ends(state.schedule, tree, last_ends) {
    is_set_aside(state, tree, site, whole, result.0, window)
      and is_held_up(state, tree, site, whole, device, result.1, window)
  }

  delay = (state.devices.get(id) else panic("it was surveyed")).delay()
  prove delay == site.delay

  var margin: Size = whole.overdue()[0].file_length
  loop {
    near = whole.during(window.widened(margin))
    plans = find_plans(state, tree, last_ends, id, near, delay)
    (rest, held) = set_aside(near, device, plans, delay)
    if is_far_enough(whole, rest, window, margin) { return (rest, held) }
    margin *= 4
  }
}

// Whether the files beyond the margin can't change who's blamed in the window. That's so on a side
// that has an uncovered file outside the window, since any outage that reaches from the window to
// those files already has the device as silent.
fn is_far_enough(whole: Evidence, near: Evidence, window: Span, margin: Size) -> Bool {
  reach = window.widened(margin)
  (overdue, uncovered) = (whole.overdue(), near.overdue())
  has_start = overdue.all(it => it.span.start >= reach.start)
    or uncovered.any(it => it.span.start + it.file_length <= window.start)
  has_end = overdue.all(it => it.span.end <= reach.end)
    or uncovered.any(it => it.span.end - it.file_length >= window.end)
  has_start and has_end
}

// Returns the work that may cover any of a device's overdue files.
fn find_plans(
  state: State,
  tree: Tree,
  last_ends: [Second?],
  id: Str,
  evidence: Evidence,
  delay: Second,
) -> List<Plan> {
  spec site = Site { device: id, home: evidence.sender.connection, delay }
  claim are_by_start(result) and are_by_id(result)
  claim if is_booked(state.schedule) and are_last_ends(state.schedule, tree, last_ends) {
    all_bear_on(state, tree, site, result) and every file: Span {
      if times_in_runs(evidence.failed, file) > 0 or times_in_runs(evidence.fetched, file) > 0 {
        has_all_that_cover(state, tree, site, file, result)
      }
    }
  }

  overdue = extent(evidence.overdue(), it => it.span) else return []
  until_due = Span { start: overdue.start, end: min(overdue.end + delay + 1, end_of_time) }
  path = busy_path(tree, last_ends, evidence.sender.connection, overdue.start)
  state.schedule.plans_for(id, path, until_due)
}

// Returns the ids of the connections from `home` up to its root that have work after a time.
fn busy_path(tree: Tree, last_ends: [Second?], home: Size, after: Second) -> List<Text> {
  claim every id in result {
    any top, node in tree.nodes { node.id == id and is_behind(tree, home, top) }
  }

  claim every top, node in tree.nodes {
    if is_behind(tree, home, top) and last_ends.get(top) is some(some(end)) and end > after {
      any id in result { id == node.id }
    }
  }

  var ids = List<Text>(), next: Size? = home
  while next is some(at) {
    invariant if next is some(above) { is_behind(tree, home, above) }
    invariant every top, node in tree.nodes {
      if is_behind(tree, home, top) and last_ends.get(top) is some(some(end)) and end > after {
        (any id in ids { id == node.id }) or (next is some(above) and is_behind(tree, above, top))
      }
    }

    node = tree.nodes[at]
    if last_ends[at] is some(end) and end > after { ids.push(node.id) }
    proof is_behind_both(tree, home, at, node.parent else at)
    next = node.parent
  }

  ids
}

// Returns the evidence with its covered files set aside, and those of them that are held up.
fn set_aside(
  evidence: Evidence,
  device: Size,
  plans: [Plan],
  delay: Second,
) -> (Evidence, List<Held>) {
  claim result.0.sender == evidence.sender and result.0.awaited == evidence.awaited
  claim every it in result.1 { it.run.device == device }
  claim if are_by_start(plans) {
    every file: Span {
      (failed, fetched) =
        (times_in_runs(evidence.failed, file), times_in_runs(evidence.fetched, file))
      if any it in plans { covers(it, delay, file) } {
        times_in_runs(result.0.failed, file) == 0
          and times_in_runs(result.0.fetched, file) == 0
          and times_in_runs(result.0.covered, file) >= failed + fetched
          and times_held(result.1, device, file)
            == if any it in plans { excuses(it, file) } { 0 } else { failed }
      } else {
        times_in_runs(result.0.failed, file) == failed
          and times_in_runs(result.0.fetched, file) == fetched
          and times_in_runs(result.0.covered, file) == 0
          and times_held(result.1, device, file) == 0
      }
    }
  }

  claim if are_by_start(plans) {
    every it in result.1 {
      every file: Span {
        if has_file(it.run.files, file) {
          times_in_runs(evidence.failed, file) > 0 and any at, plan in plans {
            plan.id == it.work and has_fate(plans, delay, file, :held(at))
          }
        }
      }
    }
  }

  failed = sort_out_all(evidence.failed, plans, delay)
  fetched = sort_out_all(evidence.fetched, plans, delay)

  // These aren't due either way, but they can be in the middle of a silence if a period changed.
  awaited = sort_out_all(evidence.awaited, plans, delay)
  prove every file: Span {
    if are_by_start(plans) {
      is_counted(failed, plans, delay, file)
        and is_counted(fetched, plans, delay, file)
        and is_counted(awaited, plans, delay, file)
    }
  } by {
    // Each file of a part has that part's fate, so the parts can be counted by their fates.
    count_fates(failed, plans, delay, file)
    count_fates(fetched, plans, delay, file)
    count_fates(awaited, plans, delay, file)
  }

  covered = covered_files(failed) + covered_files(fetched) + covered_files(awaited)
  rest = Evidence {
    ..evidence,
    failed: uncovered_files(failed),
    fetched: uncovered_files(fetched),
    covered,
  }

  (rest, held_files(failed, device, plans))
}

fn sort_out_all(runs: [Run], plans: [Plan], delay: Second) -> List<Part> {
  claim every file: Span { times_in_parts(result, file) == times_in_runs(runs, file) }
  claim if are_by_start(plans) {
    every it in result { has_its_fate(it, plans, delay) }
  }

  var parts = List<Part>()
  for run in runs { parts.append(sort_out(run, plans, delay)) }

  parts
}

fn uncovered_files(parts: [Part]) -> List<Run> {
  claim every file: Span {
    times_in_runs(result, file)
      == parts.count(it => it.fate is :uncovered and has_file(it.files, file))
  }

  parts.filter(it => it.fate is :uncovered).map(it => it.files)
}

fn covered_files(parts: [Part]) -> List<Run> {
  claim every file: Span {
    times_in_runs(result, file)
        + parts.count(it => it.fate is :uncovered and has_file(it.files, file))
      == times_in_parts(parts, file)
  }

  parts.filter(it => it.fate is not :uncovered).map(it => it.files)
}

fn held_files(parts: [Part], device: Size, plans: [Plan]) -> List<Held> {
  claim every file: Span {
    times_held(result, device, file)
      == parts.count(it => it.fate is :held(_) and has_file(it.files, file))
  }

  claim every it in result {
    it.run.device == device and any part in parts {
      part.files == it.run.files and part.fate is :held(at) and plans.get(at)?.id == it.work
    }
  }

  var held = List<Held>()
  for part in parts {
    if part.fate is :held(at) {
      held.push(Held { work: plans[at].id, run: FailedRun { device, files: part.files } })
    }
  }

  held
}

fn group_by_work(held: [Held]) -> List<Incident> {
  claim every it in result { it.suspect is :work(_) and spans_its_files(it) }
  claim every it in result { comes_from(it, held) }
  claim every device: Int {
    every file: Span {
      times_reported(result, device, file) == times_held(held, device, file)
    }
  }

  sorted = held.sorted_by(it => it.work[..])
  var incidents = List<Incident>(), gathered = List<FailedRun>()
  for done, it in sorted {
    invariant every device: Int {
      every file: Span {
        times_reported(incidents, device, file) + times_in_failed_runs(gathered, device, file)
          == times_held(sorted[..done], device, file)
      }
    }

    invariant every run in gathered {
      done < sorted.size and any from in held { from.run == run and from.work == sorted[done].work }
    }

    gathered.push(it.run)
    if sorted.get(done + 1)?.work != it.work {
      incidents.push(Incident.of(:work(it.work), replace(edit gathered, [])))
    }
  }

  incidents
}

spec fn times_held(held: [Held], device: Int, file: Span) -> Int {
  held.count(it => it.run.device == device and has_file(it.run.files, file))
}

spec fn has_its_fate(part: Part, plans: [Plan], delay: Int) -> Bool {
  every file: Span {
    if has_file(part.files, file) { has_fate(plans, delay, file, part.fate) }
  }
}

// Whether the parts that have a file are all uncovered, all held or neither, as its fate requires.
spec fn is_counted(parts: [Part], plans: [Plan], delay: Int, file: Span) -> Bool {
  is_covered_here = any it in plans { covers(it, delay, file) }
  is_held = is_covered_here and every it in plans { not excuses(it, file) }
  parts.count(it => it.fate is :uncovered and has_file(it.files, file))
      == (if is_covered_here { 0 } else { times_in_parts(parts, file) })
    and parts.count(it => it.fate is :held(_) and has_file(it.files, file))
      == if is_held { times_in_parts(parts, file) } else { 0 }
}

proof fn count_fates(parts: [Part], plans: [Plan], delay: Second, file: Span) {
  require every it in parts { has_its_fate(it, plans, delay) }

  claim is_counted(parts, plans, delay, file)
}

spec fn comes_from(incident: Incident, held: [Held]) -> Bool {
  every run in incident.runs {
    any it in held {
      it.run == run and incident.suspect is :work(id) and id == it.work
    }
  }
}

// Whether the list has the device's held-up files in the window, each under the right work.
spec fn is_held_up(
  state: State,
  tree: Tree,
  site: Site,
  whole: Evidence,
  device: Int,
  held: [Held],
  window: Span,
) -> Bool {
  every file: Span {
    (if file.overlaps(window) {
      times_held(held, device, file) == times_held_up(state, tree, site, whole, file)
    })
      and every it in held {
        if it.run.device == device and has_file(it.run.files, file) {
          is_first_to_cover(state, tree, site, it.work, file)
        }
      }
  }
}
