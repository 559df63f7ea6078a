// Gathers from the saved rows all that blame is decided on.
import ./blame { Evidence }
import ./clearing { is_its_uncleared_time }
import ./expected { has_status_by_age, would_have_status }
import ./fetching { is_fetched, is_saved }
import ./pieces { times_in_runs }
import ./quiet { Sender }
import ./run { DueRun, Run, has_file }
import ./senders { has_file_at, is_valid, sent_nothing }
import ./silence { hold_its_silent_time, silences_are_whole }
import ./span { Second, Span }
import ./span_lists { is_in_order, is_within, joined }
import ./state { Device, State }
import ./tiling { is_tiled }
import ./tree { Connection, Tree, is_node_for }

// `ids` has the id of each of `devices`, and `uncleared` has a list for each of the tree's nodes.
pub data Survey {
  tree: Tree,
  ids: List<Text>,
  devices: List<Evidence>,
  uncleared: List<List<Span>>,
}

// Only the silences that reach the window are read, but each of those is taken whole.
pub fn Survey.of(state: State, window: Span, now: Second) -> Survey {
  claim is_saved_tree(state, result.tree)
  claim result.ids.size == result.devices.size

  // It has every device whose files clear a connection, and is right about each.
  claim every id: Text {
    if state.devices.row(id)?.last_connection() is not none { result.ids.has(id) }
  }

  claim every j in 0..result.ids.size {
    every i in 0..j { result.ids[i] != result.ids[j] }
  }

  claim if is_valid(state) {
    every at, id in result.ids {
      describes(state, result.tree, id, result.devices[at], window, now)
    }
  }

  claim result.uncleared.size == result.tree.nodes.size
  claim if is_valid(state) {
    every at, node in result.tree.nodes {
      is_its_uncleared_time(state.cleared, node.id, result.uncleared[at], window)
    }
  }

  tree = state.tree()
  var ids = List<Text>(), devices = List<Evidence>()
  for row in state.devices.all() {
    invariant ids.size == devices.size
    invariant every id in ids { not _rest.rows_left().has(id) }
    invariant every j in 0..ids.size {
      every i in 0..j { ids[i] != ids[j] }
    }

    invariant every id: Text {
      if state.devices.row(id)?.last_connection() is not none {
        _rest.rows_left().has(id) or ids.has(id)
      }
    }

    invariant if is_valid(state) {
      every at, id in ids { describes(state, tree, id, devices[at], window, now) }
    }

    (id, device) = (row.key(), row.value())
    if device.last_connection() is none { continue }

    devices.push(evidence(state, tree, id, device, window, now))
    ids.push(id)
  }

  uncleared = tree.nodes.map(node => clearing.uncleared_during(state.cleared, node.id, window))
  Survey { tree, ids, devices, uncleared }
}

fn evidence(
  state: State,
  tree: Tree,
  id: Str,
  device: Device,
  window: Span,
  now: Second,
) -> Evidence {
  proved require state.devices.row(id) == device

  claim if is_valid(state) { describes(state, tree, id, result, window, now) }

  connection = tree.position(device.last_connection() else panic("the device has a connection"))
    else panic("a device's connection is in the tree")

  reach = silence.widen(state, id, window)
  gaps = state.gaps_during(id, reach)
  var failed = List<Run>(), awaited = List<Run>()
  for done, gap in gaps {
    invariant if is_tiled(state) {
      every file: Span {
        times_in_runs(failed, file) <= 1 and every later in gaps[done..] {
          if later.span.contains(file) { times_in_runs(failed, file) == 0 }
        }
      }
    }

    invariant every files in failed {
      every file: Span {
        if has_file(files, file) { has_failed_by_age(state, id, file, now) }
      }
    }

    invariant if is_tiled(state) {
      every files in awaited {
        every file: Span {
          if files.span.contains(file) { not has_failed_by_age(state, id, file, now) }
        }
      }
    }

    invariant every earlier in gaps[..done] {
      every file: Span {
        if earlier.expected() is some(run)
            and has_file(run, file)
            and device.habits is not none
            and not device.is_retired() {
          if device.deadlines(run.file_length).status(file.end, now) is :missing | :lost {
            times_in_runs(failed, file) > 0
          } else {
            is_inside(file, awaited)
          }
        }
      }
    }

    if device.is_retired() { continue }  // Nothing is expected of it.

    run = gap.expected() else continue
    deadlines = device.deadlines(run.file_length)
    if deadlines.awaited_files(run, now) is some(files) { awaited.push(files) }
    if deadlines.failed_files(run, now) is some(files) { failed.push(files) }
  }

  fetched_runs = fetching.runs_from(state.fetched, id, reach)
  prove if is_valid(state) { has_all_fetched(state, id, fetched_runs, reach) }
  (fetched, fetched_early) = judge_fetched(state, id, device, fetched_runs, now)
  silences = joined(gaps.map(gap => gap.span) + fetched_runs.map(due => due.files.span))
  prove if is_valid(state) { hold_its_silent_time(state, id, silences, reach) }
  prove if is_valid(state) { has_its_silences(state, id, silences, window) } by {
    silences_are_whole(state, id, silences, reach)
  }

  prove if is_valid(state) { has_its_failed_files(state, id, failed, window, now) }
  prove if is_valid(state) { has_its_fetched_files(state, id, fetched, window, now) }
  prove every file: Span {
    if is_valid(state) and is_inside(file, fetched_early) {
      not has_failed_by_age(state, id, file, now)
    }
  } by {
    prove is_fetched(state.fetched, id, file.start)
    prove has_file_at(state, id, file.start)
  }

  prove every file: Span {
    is_inside(file, awaited + fetched_early)
      == (is_inside(file, awaited) or is_inside(file, fetched_early))
  }

  prove every file: Span {
    if is_valid(state)
        and file.overlaps(window)
        and (has_status_by_age(state, id, file, now, :pending)
          or has_status_by_age(state, id, file, now, :late)) {
      is_inside(file, awaited)
    }
  }

  prove every file: Span {
    if is_valid(state)
        and file.overlaps(window)
        and (would_have_status(state, id, file, now, :pending)
          or would_have_status(state, id, file, now, :late)) {
      is_inside(file, fetched_early)
    }
  }

  prove if is_valid(state) {
    has_its_awaited_files(state, id, awaited + fetched_early, window, now)
  }

  all_awaited = in_order(awaited + fetched_early)

  Evidence { sender: Sender { connection, silences }, failed, awaited: all_awaited, fetched }
}

fn in_order(runs: [Run]) -> List<Run> {
  claim every file: Span { is_inside(file, result) == is_inside(file, runs) }

  runs.sorted_by(it => it.span.start)
}

// Returns the files that would be missing or lost by now, and those that wouldn't.
fn judge_fetched(
  state: State,
  id: Str,
  device: Device,
  fetched_runs: [DueRun],
  now: Second,
) -> (List<Run>, List<Run>) {
  proved require state.devices.row(id) == device
  proved require every it in fetched_runs { is_saved(state.fetched, id, it) }

  claim every files in result.0 {
    every file: Span {
      if has_file(files, file) { would_have_failed(state, id, file, now) }
    }
  }

  claim every files in result.1 {
    any it in fetched_runs { it.files.span.contains(files.span) }
  }

  claim every it in fetched_runs { is_judged(device, it, result.0, result.1, now) }

  var overdue = List<Run>(), awaited = List<Run>()
  if device.is_retired() { return (overdue, awaited) }

  for done, due in fetched_runs {
    invariant every files in awaited {
      any it in fetched_runs { it.files.span.contains(files.span) }
    }

    invariant every it in fetched_runs[..done] { is_judged(device, it, overdue, awaited, now) }

    deadlines = device.deadlines(due.expected_period)
    if deadlines.awaited_files(due.files, now) is some(files) { awaited.push(files) }
    if deadlines.failed_files(due.files, now) is some(files) { overdue.push(files) }
  }

  (overdue, awaited)
}

spec fn is_judged(
  device: Device,
  due: DueRun,
  overdue: [Run],
  awaited: [Run],
  now: Second,
) -> Bool {
  every file: Span {
    if has_file(due.files, file) and device.habits is not none and not device.is_retired() {
      if device.deadlines(due.expected_period).status(file.end, now) is :missing | :lost {
        times_in_runs(overdue, file) > 0
      } else {
        is_inside(file, awaited)
      }
    }
  }
}

pub spec fn is_inside(file: Span, runs: [Run]) -> Bool {
  any it in runs { it.span.contains(file) }
}

spec fn has_all_fetched(state: State, id: Text, fetched_runs: [DueRun], reach: Span) -> Bool {
  every start: Int {
    if state.fetched.row((id, start)) is some(row) and start < reach.end and reach.start < row.end {
      any it in fetched_runs { it.files.span.start == start }
    }
  }
}

// Whether each of the tree's nodes has the parent that's saved for it.
pub spec fn is_saved_tree(state: State, tree: Tree) -> Bool {
  every at, node in tree.nodes {
    state.connections.row(node.id) is some(link)
      and is_node_for(tree, at, Connection { id: node.id, parent: link.parent })
  }
}

pub spec fn describes(
  state: State,
  tree: Tree,
  id: Text,
  it: Evidence,
  window: Span,
  now: Second,
) -> Bool {
  it.sender.connection < tree.nodes.size
    and state.devices.row(id)?.last_connection() == tree.nodes[it.sender.connection].id
    and has_its_silences(state, id, it.sender.silences, window)
    and has_its_failed_files(state, id, it.failed, window, now)
    and has_its_fetched_files(state, id, it.fetched, window, now)
    and has_its_awaited_files(state, id, it.awaited, window, now)
    and it.covered.is_empty()
}

pub spec fn has_its_silences(state: State, id: Text, silences: [Span], window: Span) -> Bool {
  is_in_order(silences) and every span: Span {
    if is_within(span, silences) {
      sent_nothing(state, id, span)
    } else {
      not (span.overlaps(window) and sent_nothing(state, id, span))
    }
  }
}

pub spec fn has_its_failed_files(
  state: State,
  id: Text,
  failed: [Run],
  window: Span,
  now: Second,
) -> Bool {
  every file: Span {
    if times_in_runs(failed, file) > 0 {
      times_in_runs(failed, file) == 1 and has_failed_by_age(state, id, file, now)
    } else {
      not (file.overlaps(window) and has_failed_by_age(state, id, file, now))
    }
  }
}

pub spec fn has_its_fetched_files(
  state: State,
  id: Text,
  fetched: [Run],
  window: Span,
  now: Second,
) -> Bool {
  every file: Span {
    if times_in_runs(fetched, file) > 0 {
      would_have_failed(state, id, file, now)
    } else {
      not (file.overlaps(window) and would_have_failed(state, id, file, now))
    }
  }
}

pub spec fn has_its_awaited_files(
  state: State,
  id: Text,
  awaited: [Run],
  window: Span,
  now: Second,
) -> Bool {
  every file: Span {
    if is_inside(file, awaited) {
      not has_failed_by_age(state, id, file, now)
    } else {
      not (file.overlaps(window) and is_awaited(state, id, file, now))
    }
  }
}

pub spec fn has_failed_by_age(state: State, id: Text, file: Span, now: Second) -> Bool {
  has_status_by_age(state, id, file, now, :missing)
    or has_status_by_age(state, id, file, now, :lost)
}

pub spec fn would_have_failed(state: State, id: Text, file: Span, now: Second) -> Bool {
  would_have_status(state, id, file, now, :missing)
    or would_have_status(state, id, file, now, :lost)
}

pub spec fn is_awaited(state: State, id: Text, file: Span, now: Second) -> Bool {
  has_status_by_age(state, id, file, now, :pending)
    or has_status_by_age(state, id, file, now, :late)
    or would_have_status(state, id, file, now, :pending)
    or would_have_status(state, id, file, now, :late)
}
