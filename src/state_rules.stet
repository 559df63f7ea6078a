// The rules that every change to the stored data has to pass, by subject. `State.rules` runs them
// all, and a change that breaks one saves nothing.
import server/saved_state { Tx }
import ./access { caller_id, operator_role }
import ./clearing { is_cleared, stretches_around }
import ./fetching { run_at }
import ./gap { all_time }
import ./span { Span, end_of_time, span_of }
import ./state { Device, State, Upload }

fn is_operator(tx: Tx) -> Bool { tx.role >= operator_role }

// Who may change what.
pub fn guard_access(before: State, after: State, edit tx: Tx) {
  if is_operator(tx) { return }

  sends_its_own = after.uploads.all_changes(before.uploads, ((device, _), _, _) => {
    tx.user_id == caller_id(device)
  })

  tx.guard_rule("only a device or an operator adds its files", sends_its_own)

  claims_its_own = after.fetched.all_changes(before.fetched, ((device, _), _, _) => {
    tx.user_id == caller_id(device)
  })

  tx.guard_rule("only a device makes a fetched file its own", claims_its_own)

  keeps_network = after.connections.all_changes(before.connections, (_, _, _) => false)
    and after.devices.all_changes(before.devices, (_, was, now) => {
      was.map(settings) == now.map(settings)
    })

  tx.guard_rule("only an operator changes the network or a key", keeps_network)

  keeps_work = after.schedule.work.all_changes(before.schedule.work, (_, _, _) => false)
  tx.guard_rule("only an operator changes work", keeps_work)
}

// What operators decide, as against what's learned.
fn settings(device: Device) -> Device { Device { ..device, habits: none } }

// What becomes of a device that leaves the network.
pub fn guard_devices(before: State, after: State, edit tx: Tx) {
  none_removed = after.devices.all_changes(before.devices, (_, _, device) => device is not none)
  tx.guard_rule("a device is retired, and never removed", none_removed)

  places_are_kept = after.devices.all_changes(before.devices, (_, was, now) => {
    last = was?.last_connection() else return true
    now?.connection is not none or now?.retired_from == last or not after.connections.has(last)
  })

  tx.guard_rule("a retired device keeps its last connection, while that's listed", places_are_kept)
}

// Only a file's copy on the disk may be replaced, by one with the same bytes.
pub fn guard_files(before: State, after: State, edit tx: Tx) {
  files_are_fixed = after.uploads.all_changes(before.uploads, (_, old_file, new_file) => {
    was = old_file else return true
    now = new_file else return false
    now == Upload { ..was, content: now.content }
      and now.content.sha256 == was.content.sha256
      and now.content.blob.size == was.content.blob.size
  })

  kept_files = tx.keeps_rule("a file is never changed or removed", files_are_fixed)
  proved require kept_files
}

// Each second of a device's time is in exactly one file or gap.
pub fn guard_tiling(before: State, after: State, edit tx: Tx) {
  files_are_apart = after.uploads.all_changes(before.uploads, ((device, start), _, upload) => {
    period = span_of(start, (upload else return true).end)
    after.uploads_during(device, period, limit: 2).size == 1
      and after.gaps_during(device, period).is_empty()
  })

  gaps_are_apart = after.gaps.all_changes(before.gaps, ((device, start), _, gap) => {
    span = span_of(start, (gap else return true).end)
    after.gaps_during(device, span).size == 1
      and after.uploads_during(device, span, limit: 1).is_empty()
  })

  tx.guard_rule("a device's files and gaps never overlap", files_are_apart and gaps_are_apart)

  // Files stay, so a hole can only open when a device is added or a gap changes.
  new_devices_are_whole = after.devices.all_changes(before.devices, (id, old_device, _) => {
    old_device is not none or leaves_no_hole(after, id, all_time.span)
  })

  old_gaps_are_replaced = after.gaps.all_changes(before.gaps, ((device, start), old_gap, _) => {
    leaves_no_hole(after, device, span_of(start, (old_gap else return true).end))
  })

  no_time_is_lost = new_devices_are_whole and old_gaps_are_replaced
  tx.guard_rule("a device's files and gaps cover all of time", no_time_is_lost)
}

// Whether a device's files and gaps follow one another from the start of a span to its end.
fn leaves_no_hole(state: State, device: Str, span: Span) -> Bool {
  var at = span.start
  while at < span.end {
    key = (copy device, at)
    end = state.gaps.get(key)?.end else state.uploads.get(key)?.end else return false
    if end <= at { return false }
    at = end
  }

  true
}

// Which files a gap expects.
pub fn guard_periods(before: State, after: State, edit tx: Tx) {
  files_are_expected = after.gaps.all_changes(before.gaps, ((_, start), _, gap) => {
    ((gap else return true).period is none) == (start == 0)
  })

  tx.guard_rule("files are expected in every gap but the one before the first", files_are_expected)

  periods_are_kept = after.gaps.all_changes(before.gaps, (_, old_gap, new_gap) => {
    (was, now) = (old_gap else return true, new_gap else return true)
    if was.end == end_of_time {
      (now.period else 0) >= (was.period else 0)
    } else {
      now.period == was.period
    }
  })

  kept_periods = tx.keeps_rule(
    "a gap's period never gets shorter, and is fixed once it has ended",
    periods_are_kept,
  )
  proved require kept_periods
}

// The time that a connection is cleared for only grows, and is kept in the fewest rows.
pub fn guard_clearances(before: State, after: State, edit tx: Tx) {
  cleared = after.cleared
  stays_cleared = cleared.all_changes(before.cleared, ((connection, start), was, _) => {
    is_cleared(cleared, connection, span_of(start, (was else return true).end))
  })

  tx.guard_rule("a connection that's cleared stays cleared", stays_cleared)

  clearances_are_apart = cleared.all_changes(before.cleared, ((connection, start), _, row) => {
    span = span_of(start, (row else return true).end)
    stretches_around(cleared, connection, span).count(it => it.meets(span)) == 1
  })

  tx.guard_rule("a connection's clearances never meet", clearances_are_apart)
}

// What follows from who sent a file.
pub fn guard_senders(before: State, after: State, edit tx: Tx) {
  senders_are_known = after.uploads.all_changes(before.uploads, ((device, start), was, _) => {
    was_heard = was is not none and run_at(before.fetched, device, start) is none
    (run_at(after.fetched, device, start) is not none) == (is_operator(tx) and not was_heard)
  })

  tx.guard_rule(
    "a file is marked as fetched just if only operators have sent it",
    senders_are_known,
  )

  if is_operator(tx) {
    clears_nothing = after.cleared.all_changes(before.cleared, (_, _, _) => false)
    tx.guard_rule("an operator never clears a connection", clears_nothing)
  } else {
    clears_path = after.uploads.all_changes(before.uploads, ((device, start), _, upload) => {
      period = span_of(start, (upload else return true).end)
      after.path(device).all(connection => is_cleared(after.cleared, connection, period))
    })

    tx.guard_rule("a device's new file clears the connections that it came through", clears_path)
  }
}
