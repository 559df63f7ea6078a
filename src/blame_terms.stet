// The terms that the claims about blame are written in.
import ./blame { Evidence, FailedRun, Incident }
import ./pieces { times_in_runs }
import ./run { has_file }
import ./span { Span }
import ./span_lists { is_within }
import ./tree { Tree, is_behind }

// If the incident blames a connection, every device behind it is silent for all of that time.
pub spec fn had_no_uploads(tree: Tree, devices: [Evidence], incident: Incident) -> Bool {
  if incident.suspect is :connection(blamed) {
    blamed < tree.nodes.size and every it in devices {
      if is_behind(tree, it.sender.connection, blamed) {
        is_within(incident.span, it.sender.silences)
      }
    }
  }
}

// If the incident blames a connection, no file has ever come through it for any of that time.
pub spec fn was_never_cleared(uncleared: [List<Span>], incident: Incident) -> Bool {
  if incident.suspect is :connection(blamed) {
    blamed < uncleared.size and is_within(incident.span, uncleared[blamed])
  }
}

pub spec fn spans_its_files(incident: Incident) -> Bool {
  every it in incident.runs { incident.span.contains(it.files.span) }
}

// Whether the suspect is the silent device itself, or a connection that each of them is behind.
pub spec fn is_on_their_way(tree: Tree, devices: [Evidence], incident: Incident) -> Bool {
  every it in incident.runs {
    it.device < devices.size and match incident.suspect {
      :connection(blamed) => is_behind(tree, devices[it.device].sender.connection, blamed)
      :device(own) => it.device == own
      :work(_) => false
    }
  }
}

// How many times the incidents list one of a device's files.
pub spec fn times_reported(incidents: [Incident], device: Int, file: Span) -> Int {
  incidents.sum(incident => times_in_failed_runs(incident.runs, device, file))
}

pub spec fn times_in_failed_runs(runs: [FailedRun], device: Int, file: Span) -> Int {
  runs.count(it => it.device == device and has_file(it.files, file))
}

// Two devices with a file each, and a stretch of time that holds both files.
pub data Pair { device: Size, file: Span, other: Size, other_file: Span, stretch: Span }
  where device != other and stretch.contains(file) and stretch.contains(other_file)

// The other device's file counts even if it has been fetched.
pub spec fn have_failed(devices: [Evidence], pair: Pair) -> Bool {
  first = devices.get(pair.device) else return false
  second = devices.get(pair.other) else return false
  times_in_runs(first.failed, pair.file) > 0
    and (times_in_runs(second.failed, pair.other_file) > 0
      or times_in_runs(second.fetched, pair.other_file) > 0)
}

// Whether a device has files in the span that are awaited or covered, and none that's overdue.
pub spec fn is_not_due(device: Evidence, span: Span) -> Bool {
  ((any it in device.awaited { it.span.overlaps(span) })
      or (any it in device.covered { it.span.overlaps(span) }))
    and (every it in device.failed { not it.span.overlaps(span) })
    and (every it in device.fetched { not it.span.overlaps(span) })
}

// Whether the connection `top` explains both of a pair's files.
pub spec fn explains(
  tree: Tree,
  devices: [Evidence],
  uncleared: [List<Span>],
  top: Int,
  pair: Pair,
) -> Bool {
  first = devices.get(pair.device) else return false
  second = devices.get(pair.other) else return false
  never_cleared = uncleared.get(top) else return false
  are_behind =
    is_behind(tree, first.sender.connection, top) and is_behind(tree, second.sender.connection, top)
  none_was_heard = every it in devices {
    if is_behind(tree, it.sender.connection, top) { is_within(pair.stretch, it.sender.silences) }
  }

  none_is_awaited = every it in devices {
    if is_behind(tree, it.sender.connection, top) {
      every span: Span {
        if span.contains(pair.stretch) and is_within(span, it.sender.silences) {
          not is_not_due(it, span)
        }
      }
    }
  }

  share_a_branch = any branch in 0..tree.nodes.size {
    tree.nodes[branch].parent == top
      and is_behind(tree, first.sender.connection, branch)
      and is_behind(tree, second.sender.connection, branch)
  }

  have_failed(devices, pair)
    and are_behind
    and none_was_heard
    and is_within(pair.stretch, never_cleared)
    and (none_is_awaited or not share_a_branch)
}

pub spec fn is_blamed_on(incidents: [Incident], connection: Int, device: Int, file: Span) -> Bool {
  any it in incidents {
    it.suspect is :connection(blamed)
      and blamed == connection
      and times_in_failed_runs(it.runs, device, file) > 0
  }
}

pub proof fn blame_adds_up(earlier: [Incident], later: [Incident]) {
  claim every connection: Int {
    every device: Int {
      every file: Span {
        if is_blamed_on(earlier, connection, device, file)
            or is_blamed_on(later, connection, device, file) {
          is_blamed_on(earlier + later, connection, device, file)
        }
      }
    }
  }
}
