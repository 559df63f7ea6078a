// Gathers from the saved rows all that blame is decided on.
import ./blame { Evidence }
import ./clearing { is_its_uncleared_time }
import ./fetching
import ./quiet { Sender }
import ./run { Run }
import ./senders { is_valid }
import ./silence { hold_its_silent_time, silences_are_whole }
import ./span { Second, Span }
import ./span_lists { joined }
import ./state { Device, State }
import ./survey_terms {
  describes, has_all_fetched, has_its_awaited_files, has_its_failed_files, has_its_fetched_files,
  has_its_silences, is_awaited, is_inside, is_saved_tree, would_be_awaited,
}
import ./tree { Tree }
import ./verdicts { judge_fetched, judge_gaps }

// `ids` has the id of each of `devices`, and `uncleared` has a list for each of the tree's nodes.
pub data Survey {
  tree: Tree,
  ids: List<Text>,
  devices: List<Evidence>,
  uncleared: List<List<Span>>,
}

// Only the silences that reach the window are read, but each of those is taken whole.
pub fn Survey.of(state: State, window: Span, now: Second) -> Survey {
  claim is_saved_tree(state, result.tree)
  claim result.ids.size == result.devices.size

  // It has every device whose files clear a connection, and is right about each.
  claim every id: Text {
    if state.devices.row(id)?.last_connection() is not none { result.ids.has(id) }
  }

  claim every j in 0..result.ids.size {
    every i in 0..j { result.ids[i] != result.ids[j] }
  }

  claim if is_valid(state) {
    every at, id in result.ids {
      describes(state, result.tree, id, result.devices[at], window, now)
    }
  }

  claim result.uncleared.size == result.tree.nodes.size
  claim if is_valid(state) {
    every at, node in result.tree.nodes {
      is_its_uncleared_time(state.cleared, node.id, result.uncleared[at], window)
    }
  }

  tree = state.tree()
  var ids = List<Text>(), devices = List<Evidence>()
  for row in state.devices.all() {
    invariant ids.size == devices.size
    invariant every id in ids { not _rest.rows_left().has(id) }
    invariant every j in 0..ids.size {
      every i in 0..j { ids[i] != ids[j] }
    }

    invariant every id: Text {
      if state.devices.row(id)?.last_connection() is not none {
        _rest.rows_left().has(id) or ids.has(id)
      }
    }

    invariant if is_valid(state) {
      every at, id in ids { describes(state, tree, id, devices[at], window, now) }
    }

    (id, device) = (row.key(), row.value())
    if device.last_connection() is none { continue }

    devices.push(evidence(state, tree, id, device, window, now))
    ids.push(id)
  }

  uncleared = tree.nodes.map(node => clearing.uncleared_during(state.cleared, node.id, window))
  Survey { tree, ids, devices, uncleared }
}

fn evidence(
  state: State,
  tree: Tree,
  id: Str,
  device: Device,
  window: Span,
  now: Second,
) -> Evidence {
  proved require state.devices.row(id) == device

  claim if is_valid(state) { describes(state, tree, id, result, window, now) }

  connection = tree.position(device.last_connection() else panic("the device has a connection"))
    else panic("a device's connection is in the tree")

  reach = silence.widen(state, id, window)
  gaps = state.gaps_during(id, reach)
  fetched_runs = fetching.runs_from(state.fetched, id, reach)
  prove if is_valid(state) { has_all_fetched(state, id, fetched_runs, reach) }

  silences = joined(gaps.map(gap => gap.span) + fetched_runs.map(due => due.files.span))
  prove if is_valid(state) { hold_its_silent_time(state, id, silences, reach) }
  prove if is_valid(state) { has_its_silences(state, id, silences, window) } by {
    silences_are_whole(state, id, silences, reach)
  }

  absent = judge_gaps(state, id, device, gaps, now)
  fetched = judge_fetched(state, id, device, fetched_runs, now)
  prove if is_valid(state) { has_its_failed_files(state, id, absent.overdue, window, now) }
  prove if is_valid(state) {
    has_its_fetched_files(state, id, fetched.overdue, window, now)
  }

  // A file that's awaited is in one list or the other, by whether it has been fetched.
  prove every file: Span {
    if is_valid(state) and file.overlaps(window) {
      (if is_awaited(state, id, file, now) { is_inside(file, absent.awaited) })
        and if would_be_awaited(state, id, file, now) { is_inside(file, fetched.awaited) }
    }
  }

  awaited = merged(absent.awaited, fetched.awaited)
  prove if is_valid(state) { has_its_awaited_files(state, id, awaited, window, now) }

  Evidence {
    sender: Sender { connection, silences },
    failed: absent.overdue,
    awaited,
    fetched: fetched.overdue,
  }
}

fn merged(left: [Run], right: [Run]) -> List<Run> {
  claim every file: Span {
    is_inside(file, result) == (is_inside(file, left) or is_inside(file, right))
  }

  (left + right).sorted_by(it => it.span.start)
}
