// The terms that the claims about a survey are written in.
import ./blame { Evidence }
import ./expected { has_status_by_age, would_have_status }
import ./pieces { times_in_runs }
import ./run { DueRun, Run }
import ./senders { sent_nothing }
import ./span { Second, Span }
import ./span_lists { is_in_order, is_within }
import ./state { State }
import ./tree { Connection, Tree, is_node_for }

// Whether each of the tree's nodes has the parent that's saved for it.
pub spec fn is_saved_tree(state: State, tree: Tree) -> Bool {
  every at, node in tree.nodes {
    state.connections.row(node.id) is some(link)
      and is_node_for(tree, at, Connection { id: node.id, parent: link.parent })
  }
}

pub spec fn describes(
  state: State,
  tree: Tree,
  id: Text,
  it: Evidence,
  window: Span,
  now: Second,
) -> Bool {
  it.sender.connection < tree.nodes.size
    and state.devices.row(id)?.last_connection() == tree.nodes[it.sender.connection].id
    and has_its_silences(state, id, it.sender.silences, window)
    and has_its_failed_files(state, id, it.failed, window, now)
    and has_its_fetched_files(state, id, it.fetched, window, now)
    and has_its_awaited_files(state, id, it.awaited, window, now)
    and it.covered.is_empty()
}

pub spec fn has_its_silences(state: State, id: Text, silences: [Span], window: Span) -> Bool {
  is_in_order(silences) and every span: Span {
    if is_within(span, silences) {
      sent_nothing(state, id, span)
    } else {
      not (span.overlaps(window) and sent_nothing(state, id, span))
    }
  }
}

pub spec fn has_its_failed_files(
  state: State,
  id: Text,
  failed: [Run],
  window: Span,
  now: Second,
) -> Bool {
  every file: Span {
    if times_in_runs(failed, file) > 0 {
      times_in_runs(failed, file) == 1 and has_failed_by_age(state, id, file, now)
    } else {
      not (file.overlaps(window) and has_failed_by_age(state, id, file, now))
    }
  }
}

pub spec fn has_its_fetched_files(
  state: State,
  id: Text,
  fetched: [Run],
  window: Span,
  now: Second,
) -> Bool {
  every file: Span {
    if times_in_runs(fetched, file) > 0 {
      would_have_failed(state, id, file, now)
    } else {
      not (file.overlaps(window) and would_have_failed(state, id, file, now))
    }
  }
}

pub spec fn has_its_awaited_files(
  state: State,
  id: Text,
  awaited: [Run],
  window: Span,
  now: Second,
) -> Bool {
  every file: Span {
    if is_inside(file, awaited) {
      not has_failed_by_age(state, id, file, now)
    } else {
      not (file.overlaps(window)
        and (is_awaited(state, id, file, now) or would_be_awaited(state, id, file, now)))
    }
  }
}

pub spec fn has_failed_by_age(state: State, id: Text, file: Span, now: Second) -> Bool {
  has_status_by_age(state, id, file, now, :missing)
    or has_status_by_age(state, id, file, now, :lost)
}

pub spec fn would_have_failed(state: State, id: Text, file: Span, now: Second) -> Bool {
  would_have_status(state, id, file, now, :missing)
    or would_have_status(state, id, file, now, :lost)
}

pub spec fn is_awaited(state: State, id: Text, file: Span, now: Second) -> Bool {
  has_status_by_age(state, id, file, now, :pending)
    or has_status_by_age(state, id, file, now, :late)
}

pub spec fn would_be_awaited(state: State, id: Text, file: Span, now: Second) -> Bool {
  would_have_status(state, id, file, now, :pending)
    or would_have_status(state, id, file, now, :late)
}

pub spec fn is_inside(file: Span, runs: [Run]) -> Bool {
  any it in runs { it.span.contains(file) }
}

pub spec fn has_all_fetched(state: State, id: Text, runs: [DueRun], reach: Span) -> Bool {
  every start: Int {
    if state.fetched.row((id, start)) is some(row) and start < reach.end and reach.start < row.end {
      any it in runs { it.files.span.start == start }
    }
  }
}
