// Sets aside the files that planned work covers, before suspects are picked for the others.
import ./blame { Evidence, Incident, Silence }
import ./cover { Plan, sort_out }
import ./run { Run, extent_of }
import ./span { Second, Span, end_of_time }
import ./state { State }
import ./tree { Tree }

// Takes the covered files out of the devices' overdue ones, and returns an incident for each piece
// of work that holds up any, in the order of their ids. `ids` has the id of each of `devices`.
// Files that have no bearing on the window may be dropped.
pub fn take_covered(
  state: State,
  tree: Tree,
  ids: [Text],
  edit devices: List<Evidence>,
  window: Span,
) -> List<Incident> {
  last_ends = tree.nodes.map(node => state.schedule.last_end_on(node.id))
  var held = List<Held>()
  for at, id in ids {
    whole = devices[at]
    first = whole.failed.first() else whole.fetched.first() else continue
    delay = (state.devices.get(id) else panic("it was surveyed")).delay()

    // A silence may have lasted for years, so it's only followed as far as it has to be.
    var margin: Size = first.period
    loop {
      var near = whole.during(window.widened(margin))
      var found = List<Held>()
      if extent_of(near.overdue()) is some(extent) {
        until_due = Span { start: extent.start, end: min(extent.end + delay + 1, end_of_time) }
        path = busy_path(tree, last_ends, whole.sender.connection, extent.start)
        found = set_aside(edit near, at, state.schedule.plans_for(id, path, until_due), delay)
      }

      if is_far_enough(whole, near, window, margin) {
        devices[at] = near
        held.append(found)
        break
      }

      margin *= 4
    }
  }

  group_by_work(held)
}

// Whether the files beyond the margin can't change who's blamed in the window. That's so on a side
// that has an uncovered file outside the window, since any outage that reaches from the window to
// those files already has the device as silent.
fn is_far_enough(whole: Evidence, near: Evidence, window: Span, margin: Size) -> Bool {
  reach = window.widened(margin)
  (overdue, uncovered) = (whole.overdue(), near.overdue())
  has_start = overdue.all(it => it.span.start >= reach.start)
    or uncovered.any(it => it.span.start + it.period <= window.start)
  has_end = overdue.all(it => it.span.end <= reach.end)
    or uncovered.any(it => it.span.end - it.period >= window.end)
  has_start and has_end
}

// Returns the ids of the connections from `home` up to its root that have work after a time.
fn busy_path(tree: Tree, last_ends: [Second?], home: Size, after: Second) -> List<Text> {
  var ids = List<Text>(), next: Size? = home
  while next is some(at) {
    if last_ends[at] is some(end) and end > after { ids.push(tree.nodes[at].id) }
    next = tree.nodes[at].parent
  }

  ids
}

// Missing or lost files, and the id of the work that they're put down to.
data Held { work: Text, silence: Silence }

fn set_aside(edit evidence: Evidence, device: Size, plans: [Plan], delay: Second) -> List<Held> {
  var held = List<Held>()
  for run in replace(edit evidence.failed, []) {
    for part in sort_out(run, plans, delay) {
      files = part.files
      if part.fate is :uncovered {
        evidence.failed.push(files)
      } else {
        evidence.covered.push(files)
      }

      if part.fate is :held(at) {
        held.push(Held { work: plans[at].id, silence: Silence { device, files } })
      }
    }
  }

  for run in replace(edit evidence.fetched, []) {
    for part in sort_out(run, plans, delay) {
      files = part.files
      if part.fate is :uncovered {
        evidence.fetched.push(files)
      } else {
        evidence.covered.push(files)
      }
    }
  }

  // These aren't due either way, but they can be in the middle of a silence if a period changed.
  for run in evidence.awaited {
    for part in sort_out(run, plans, delay) {
      if part.fate is not :uncovered { evidence.covered.push(part.files) }
    }
  }

  held
}

fn group_by_work(held: [Held]) -> List<Incident> {
  var incidents = List<Incident>()
  for it in held.sorted_by(it => it.work[..]) {
    span = it.silence.files.span
    if edit incidents.last() is some(last) and last.suspect == :work(it.work) {
      last.span = Span {
        start: min(last.span.start, span.start),
        end: max(last.span.end, span.end),
      }

      last.silences.push(it.silence)
    } else {
      incidents.push(Incident { suspect: :work(it.work), span, silences: [it.silence] })
    }
  }

  incidents
}
