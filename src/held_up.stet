// Sets aside the files that planned work covers, before suspects are picked for the others.
import ./blame { Evidence, Incident, Silence }
import ./cover { Plan, sort_out }
import ./run { Run, extent_of }
import ./span { Second, Span, end_of_time }
import ./state { State }
import ./tree { Tree }

// Takes the covered files out of the devices' overdue ones, and returns an incident for each piece
// of work that holds up any, in the order of their ids. `ids` has the id of each of `devices`.
pub fn take_covered(
  state: State,
  tree: Tree,
  ids: [Text],
  edit devices: List<Evidence>,
) -> List<Incident> {
  var held = List<Held>()
  for at, id in ids {
    extent = extent_of(devices[at].overdue()) else continue
    delay = (state.devices.get(id) else panic("it was surveyed")).delay()
    until_due = Span { start: extent.start, end: min(extent.end + delay + 1, end_of_time) }
    plans = state.schedule.plans_for(id, path(tree, devices[at].sender.connection), until_due)
    held.append(set_aside(edit devices[at], at, plans, delay))
  }

  group_by_work(held)
}

// Returns the ids of the connections from this one up to its root.
fn path(tree: Tree, home: Size) -> List<Text> {
  var ids = List<Text>(), next: Size? = home
  while next is some(at) {
    ids.push(tree.nodes[at].id)
    next = tree.nodes[at].parent
  }

  ids
}

// Missing or lost files, and the id of the work that they're put down to.
data Held { work: Text, silence: Silence }

fn set_aside(edit evidence: Evidence, device: Size, plans: [Plan], delay: Second) -> List<Held> {
  var held = List<Held>()
  for run in replace(edit evidence.failed, []) {
    for part in sort_out(run, plans, delay) {
      files = part.files
      if part.fate is :uncovered {
        evidence.failed.push(files)
      } else {
        evidence.covered.push(files)
      }

      if part.fate is :held(at) {
        held.push(Held { work: plans[at].id, silence: Silence { device, files } })
      }
    }
  }

  for run in replace(edit evidence.fetched, []) {
    for part in sort_out(run, plans, delay) {
      files = part.files
      if part.fate is :uncovered {
        evidence.fetched.push(files)
      } else {
        evidence.covered.push(files)
      }
    }
  }

  // These aren't due either way, but they can be in the middle of a silence if a period changed.
  for run in evidence.awaited {
    for part in sort_out(run, plans, delay) {
      if part.fate is not :uncovered { evidence.covered.push(part.files) }
    }
  }

  held
}

fn group_by_work(held: [Held]) -> List<Incident> {
  var incidents = List<Incident>()
  for it in held.sorted_by(it => it.work[..]) {
    span = it.silence.files.span
    if edit incidents.last() is some(last) and last.suspect == :work(it.work) {
      last.span = Span {
        start: min(last.span.start, span.start),
        end: max(last.span.end, span.end),
      }

      last.silences.push(it.silence)
    } else {
      incidents.push(Incident { suspect: :work(it.work), span, silences: [it.silence] })
    }
  }

  incidents
}
