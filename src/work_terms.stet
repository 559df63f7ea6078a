// Which work covers a file, as the saved rows decide it. The claims about incidents are written in
// these terms.
import ./blame { Evidence }
import ./cover { Plan }
import ./pieces { times_in_runs }
import ./schedule { Schedule, is_excused, is_named }
import ./span { Second, Span }
import ./state { State }
import ./tree { Tree, is_behind }

// A device, its connection as a position in the tree, and its usual delay.
pub spec data Site { device: Text, home: Int, delay: Int }

pub spec fn site_of(state: State, id: Text, evidence: Evidence) -> Site {
  site_at(state, id, evidence.sender.connection)
}

// A device that has never sent a file has no delay, and none of its files are expected.
pub spec fn site_at(state: State, id: Text, home: Int) -> Site {
  Site { device: id, home, delay: state.devices.row(id)?.habits?.rhythm().delay else 0 }
}

// Whether the work names the device, or the device is behind its connection.
pub spec fn bears_on(state: State, tree: Tree, site: Site, id: Text) -> Bool {
  work = state.schedule.work.row(id) else return false
  is_named(work, site.device) or any top, node in tree.nodes {
    work.connection == node.id and is_behind(tree, site.home, top)
  }
}

pub spec fn is_covered_by(state: State, tree: Tree, site: Site, id: Text, file: Span) -> Bool {
  work = state.schedule.work.row(id) else return false
  falls_due_during = work.span.start <= file.end + site.delay < work.span.end
  (falls_due_during and bears_on(state, tree, site, id))
    or (is_named(work, site.device) and work.span.overlaps(file))
}

pub spec fn is_covered(state: State, tree: Tree, site: Site, file: Span) -> Bool {
  any id: Text { is_covered_by(state, tree, site, id, file) }
}

// Whether it has the earliest start of the work that covers the file, and then the lowest id.
pub spec fn is_first_to_cover(state: State, tree: Tree, site: Site, id: Text, file: Span) -> Bool {
  work = state.schedule.work.row(id) else return false
  is_covered_by(state, tree, site, id, file) and every other: Text {
    if state.schedule.work.row(other) is some(it)
        and is_covered_by(state, tree, site, other, file) {
      work.span.start < it.span.start or (work.span.start == it.span.start and id <= other)
    }
  }
}

// How many times work's incidents should list a file.
pub spec fn times_held_up(
  state: State,
  tree: Tree,
  site: Site,
  whole: Evidence,
  file: Span,
) -> Int {
  is_held =
    is_covered(state, tree, site, file) and not is_excused(state.schedule, site.device, file)
  if is_held { times_in_runs(whole.failed, file) } else { 0 }
}

// Whether `rest` has no covered file as overdue, and is otherwise the same within the window.
pub spec fn is_set_aside(
  state: State,
  tree: Tree,
  site: Site,
  whole: Evidence,
  rest: Evidence,
  window: Span,
) -> Bool {
  rest.awaited == whole.awaited and every file: Span {
    (failed, fetched) = (times_in_runs(whole.failed, file), times_in_runs(whole.fetched, file))
    (still_failed, still_fetched) =
      (times_in_runs(rest.failed, file), times_in_runs(rest.fetched, file))
    if is_covered(state, tree, site, file) {
      still_failed == 0
        and still_fetched == 0
        and if file.overlaps(window) { times_in_runs(rest.covered, file) >= failed + fetched }
    } else {
      times_in_runs(rest.covered, file) <= times_in_runs(whole.covered, file)
        and if file.overlaps(window) {
          still_failed == failed and still_fetched == fetched
        } else {
          still_failed <= failed and still_fetched <= fetched
        }
    }
  }
}

// Whether each plan is recorded work that bears on the device.
pub spec fn all_bear_on(state: State, tree: Tree, site: Site, plans: [Plan]) -> Bool {
  every it in plans {
    state.schedule.work.row(it.id) is some(work)
      and work.span == it.span
      and it.is_off == is_named(work, site.device)
      and bears_on(state, tree, site, it.id)
  }
}

pub spec fn has_all_that_cover(
  state: State,
  tree: Tree,
  site: Site,
  file: Span,
  plans: [Plan],
) -> Bool {
  every id: Text {
    if is_covered_by(state, tree, site, id, file) {
      any it in plans { it.id == id }
    }
  }
}

// Whether no work on a connection ends later than the list says.
pub spec fn are_last_ends(schedule: Schedule, tree: Tree, last_ends: [Second?]) -> Bool {
  last_ends.size == tree.nodes.size and every at, node in tree.nodes {
    every id: Text {
      if schedule.work.row(id) is some(it) and it.connection == node.id {
        last_ends[at] is some(last) and it.span.end <= last
      }
    }
  }
}
