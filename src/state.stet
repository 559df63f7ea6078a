// The stored data, and the rules that every change to it has to pass.
import error
import server/attachments
import server/saved_state { Tx }
import server/store
import ./access { caller_id, operator_role }
import ./clearing {
  Clearances, are_apart, has_clearance, is_cleared, is_uncleared, keeps_clearances,
  stretches_around,
}
import ./fetching { FetchedRows, run_at }
import ./gap { Gap, all_time, are_in_order }
import ./name { Name }
import ./rhythm { Habits, Rhythm }
import ./rows { beginning_in, last_before }
import ./schedule { Schedule, is_booked }
import ./senders { ancestor, is_on_path, is_valid }
import ./span { Length, Second, Span, end_of_time, span_of }
import ./status { Deadlines, Grace, Retention }
import ./tiling { is_tiled }
import ./tree { Connection, Tree }

pub data Link { parent: Name? }

pub data Device {
  // This is none once the device has left the network. Its row stays, in case it comes back.
  connection: Name?,
  retention: Retention,
  grace: Grace? = none,
  key_hash: Text? = none,
  habits: Habits? = none,  // none until its first file

  // The lowest of the connections that a retired device was behind which is still in the network.
  retired_from: Name? = none,
}

pub data DeviceIndexes { key_hash: store.Index<Text> }

DeviceIndexes is store.Indexes<Text, Device> {
  fn add_keys(edit self, _id: Text, device: Device) {
    if device.key_hash is some(hash) { @key_hash.add_unique(hash) }
  }
}

pub fn Device.is_retired(self) -> Bool { @connection is none }

// The device's files clear this connection and those above it, even once it's retired.
pub fn Device.last_connection(self) -> Name? { @connection else @retired_from }

// What operators decide, as against what's learned.
fn Device.settings(self) -> Device { Device { ..self, habits: none } }

// Returns the deadlines for this device's files of the given length.
pub fn Device.deadlines(self, period: Length) -> Deadlines {
  claim result.lost == @retention and 4 * (result.lost - result.missing) >= @retention

  Deadlines.of(Rhythm { period, delay: @delay() }, @retention, @grace)
}

pub fn Device.delay(self) -> Second {
  (@habits else panic("nothing is expected of a device before its first file")).rhythm().delay
}

// A file that came. Its period begins at the time in its key.
pub data Upload { end: Second, arrived: Second, was_late: Bool, content: attachments.File }

pub fn Upload.has_bytes_of(self, content: attachments.File) -> Bool {
  @content.sha256 == content.sha256 and @content.blob.size == content.blob.size
}

// A Gap, which begins at the time in its key.
pub data GapRow { end: Second, period: Length? }

pub type State {
  pub connections: store.Table<Text, Link> = store.Table(),
  pub devices: store.Table<Text, Device, store.InMemory, DeviceIndexes> = store.Table(),
  pub uploads: store.Table<(Text, Int), Upload, store.OnDisk> = store.Table(),  // by device, start

  // The time that `uploads` doesn't cover, with the same keys. Reports on the whole network read
  // only this, so their cost goes by the number of gaps and not by the number of files.
  pub gaps: store.Table<(Text, Int), GapRow> = store.Table(),

  // Which of `uploads` only an operator has sent. All the others are their devices' own.
  pub fetched: FetchedRows = store.Table(),

  // The time that files have come through each connection for, including those that were removed.
  pub cleared: Clearances = store.Table(),
  pub has_cleared_old_files: Bool = false,

  pub schedule: Schedule = Schedule(),
}

pub State is store.Tables

pub const database = saved_state.Database<State>.new()

pub fn State.list_connections(self) -> List<Connection> {
  claim every it in result { @connections.row(it.id) == Link { parent: it.parent } }

  // allow(slow-guard): an id is at most 200 bytes
  @connections.all().map(row => Connection { id: row.key(), parent: row.value().parent })
}

pub fn State.tree(self) -> Tree {
  Tree.of(@list_connections()) catch _ { panic("only a tree is saved") }
}

// Returns the connections that a device is behind, from its own up to the root.
pub fn State.path(self, device: Str) -> List<Name> {
  claim every connection in result { is_on_path(self, device, connection) }
  claim every connection: Text {
    if is_on_path(self, device, connection) {
      any it in result { it == connection }
    }
  }

  var path = List<Name>(), next = @devices.get(device)?.last_connection()
  spec first = next
  while next is some(connection) {
    invariant ancestor(@connections, first, path.size) == next
    invariant every levels, it in path { ancestor(@connections, first, levels) == it }

    path.push(connection)
    next = (@connections.get(connection) else panic("a path stays in the tree")).parent
  }

  prove every levels: Int {
    if levels >= path.size { ancestor(@connections, first, levels) is none }
  }

  path
}

// Records that a file for this period came through the connections that its device is behind now.
pub fn State.clear_path(edit self, device: Str, period: Span) {
  claim if are_apart(old @cleared) {
    are_apart(@cleared) and keeps_clearances(old @cleared, @cleared)
  }

  claim if are_apart(old @cleared) {
    every id: Text {
      if is_on_path(old self, device, id) { has_clearance(@cleared, id, period) }
    }
  }

  claim every id: Text {
    every span: Span {
      if is_uncleared(old @cleared, id, span)
          and not (span.overlaps(period) and is_on_path(old self, device, id)) {
        is_uncleared(@cleared, id, span)
      }
    }
  }

  path = @path(device)
  for done, connection in path {
    invariant if are_apart(old @cleared) {
      are_apart(@cleared)
        and keeps_clearances(old @cleared, @cleared)
        and every it in path[..done] { has_clearance(@cleared, it, period) }
    }

    clearing.clear(edit @cleared, connection, period)
  }
}

// Fails with 404 unless the device is in the network.
pub fn State.active_device(self, id: Str) -> Device {
  device = error.found(@devices.get(id))
  if device.is_retired() { fail error.not_found() }
  device
}

pub fn State.device_with_key(self, hash: Str) -> Text? {
  (id, device) = try @devices.find(it => it.key_hash, hash)
  if device.is_retired() { none } else { id }
}

// Returns the file that covers exactly this period.
pub fn State.upload_for(self, device: Str, period: Span) -> Upload? {
  upload = try @uploads.get((device, period.start))
  if upload.end == period.end { upload } else { none }
}

// Returns a device's first `limit` files that overlap the window, in order, with their periods.
pub fn State.uploads_during(self, device: Str, window: Span, limit: Size) -> List<(Span, Upload)> {
  earlier = @uploads.all().under(device).before((device, window.start)).reversed().limit(1)
  inside = @uploads.all().from((device, window.start)).before((device, window.end)).limit(limit)
  var found = (earlier.to_list() + inside.to_list()).map(
    (((_, start), upload)) => (span_of(start, upload.end), upload)
  )
  found.retain(((period, _)) => period.overlaps(window))
  found.truncate(limit)
  found
}

// Returns a device's gaps that overlap the window, in order and whole.
pub fn State.gaps_during(self, device: Str, window: Span) -> List<Gap> {
  claim every gap in result {
    @gaps.row((device, gap.span.start)) == GapRow { end: gap.span.end, period: gap.period }
  }

  claim if is_tiled(self) { are_in_order(result) }

  // None is left out.
  claim if is_tiled(self) {
    every start: Int {
      if @gaps.row((device, start)) is some(row) and start < window.end and window.start < row.end {
        any gap in result { gap.span.start == start }
      }
    }
  }

  var rows = beginning_in(@gaps, device, window)
  if last_before(@gaps, device, window.start) is some(earlier) { rows.insert(0, earlier) }
  prove every j in 0..rows.size {
    every i in 0..j { rows[i].0 < rows[j].0 }
  }

  gaps = rows.map(((start, row)) => Gap { span: span_of(start, row.end), period: row.period })
  prove every gap in gaps {
    @gaps.row((device, gap.span.start)) == GapRow { end: gap.span.end, period: gap.period }
  }

  prove if is_tiled(self) { are_in_order(gaps) }
  gaps.filter(gap => gap.span.overlaps(window))
}

// Returns the start of a span, up to the end of the first `count` gaps that begin inside it.
pub fn State.first_gaps(self, device: Str, span: Span, count: Size) -> Span {
  claim result.start == span.start

  for at, row in @gaps.all().from((device, span.start)).before((device, span.end)) {
    if at + 1 == count { return Span { ..span, end: min(row.value().end, span.end) } }
  }

  span
}

pub fn State.add_gap(edit self, device: Str, gap: Gap) {
  @gaps.insert((device, gap.span.start), GapRow { end: gap.span.end, period: gap.period })
}

// Whether a device's files and gaps follow one another from the start of a span to its end.
fn State.leaves_no_hole(self, device: Str, span: Span) -> Bool {
  var at = span.start
  while at < span.end {
    key = (copy device, at)
    end = @gaps.get(key)?.end else @uploads.get(key)?.end else return false
    if end <= at { return false }
    at = end
  }

  true
}

pub State is saved_state.Stored {
  keeps_files = true

  // A key can be replaced, or its device retired, while an upload is on its way.
  fn check_caller(self, user: saved_state.AppUser, _now: Moment) {
    hash = user.key_hash else return
    if @device_with_key(hash) is none { fail error.new(401, code: "key_revoked") }
  }

  fn rules(before: State, after: State, edit tx: Tx) {
    // A new table won't compile until it's listed here.
    State {
      connections,
      devices,
      uploads,
      gaps,
      fetched,
      cleared,
      has_cleared_old_files: _,
      schedule: planned,
    } = after

    is_operator = tx.role >= operator_role
    may_send = is_operator or uploads.all_changes(before.uploads, ((device, _), _, _) => {
      tx.user_id == caller_id(device)
    })

    tx.guard_rule("only a device or an operator adds its files", may_send)

    may_claim = is_operator or fetched.all_changes(before.fetched, ((device, _), _, _) => {
      tx.user_id == caller_id(device)
    })

    tx.guard_rule("only a device makes a fetched file its own", may_claim)

    may_manage = is_operator
      or (connections.all_changes(before.connections, (_, _, _) => false)
        and devices.all_changes(
          before.devices,
          (_, was, now) => was?.settings() == now?.settings(),
        ))

    tx.guard_rule("only an operator changes the network or a key", may_manage)

    may_plan = is_operator or planned.work.all_changes(before.schedule.work, (_, _, _) => false)
    tx.guard_rule("only an operator changes work", may_plan)

    none_removed = devices.all_changes(before.devices, (_, _, device) => device is not none)
    tx.guard_rule("a device is retired, and never removed", none_removed)

    places_are_kept = devices.all_changes(before.devices, (_, was, now) => {
      last = was?.last_connection() else return true
      now?.connection is not none or now?.retired_from == last or not connections.has(last)
    })

    tx.guard_rule(
      "a retired device keeps its last connection, while that's listed",
      places_are_kept,
    )

    // Only the copy on the disk may be replaced, by one with the same bytes.
    files_are_fixed = uploads.all_changes(before.uploads, (_, old_file, new_file) => {
      was = old_file else return true
      now = new_file else return false
      now == Upload { ..was, content: now.content }
        and now.content.sha256 == was.content.sha256
        and now.content.blob.size == was.content.blob.size
    })

    kept_files = tx.keeps_rule("a file is never changed or removed", files_are_fixed)
    proved require kept_files

    files_are_apart = uploads.all_changes(before.uploads, ((device, start), _, upload) => {
      period = span_of(start, (upload else return true).end)
      after.uploads_during(device, period, limit: 2).size == 1
        and after.gaps_during(device, period).is_empty()
    })

    gaps_are_apart = gaps.all_changes(before.gaps, ((device, start), _, gap) => {
      span = span_of(start, (gap else return true).end)
      after.gaps_during(device, span).size == 1
        and after.uploads_during(device, span, limit: 1).is_empty()
    })

    tx.guard_rule("a device's files and gaps never overlap", files_are_apart and gaps_are_apart)

    // Files stay, so time can only go uncovered when a device is added or a gap changes.
    new_devices_are_whole = devices.all_changes(before.devices, (id, old_device, _) => {
      old_device is not none or after.leaves_no_hole(id, all_time.span)
    })

    old_gaps_are_replaced = gaps.all_changes(before.gaps, ((device, start), old_gap, _) => {
      after.leaves_no_hole(device, span_of(start, (old_gap else return true).end))
    })

    no_time_is_lost = new_devices_are_whole and old_gaps_are_replaced
    tx.guard_rule("a device's files and gaps cover all of time", no_time_is_lost)

    files_are_expected = gaps.all_changes(before.gaps, ((_, start), _, gap) => {
      ((gap else return true).period is none) == (start == 0)
    })

    tx.guard_rule(
      "files are expected in every gap but the one before the first",
      files_are_expected,
    )

    periods_are_kept = gaps.all_changes(before.gaps, (_, old_gap, new_gap) => {
      (was, now) = (old_gap else return true, new_gap else return true)
      if was.end == end_of_time {
        (now.period else 0) >= (was.period else 0)
      } else {
        now.period == was.period
      }
    })

    kept_periods = tx.keeps_rule(
      "a gap's period never gets shorter, and is fixed once it has ended",
      periods_are_kept,
    )
    proved require kept_periods

    stays_cleared = cleared.all_changes(before.cleared, ((connection, start), was, _) => {
      is_cleared(cleared, connection, span_of(start, (was else return true).end))
    })

    tx.guard_rule("a connection that's cleared stays cleared", stays_cleared)

    clearances_are_apart = cleared.all_changes(before.cleared, ((connection, start), _, row) => {
      span = span_of(start, (row else return true).end)
      stretches_around(cleared, connection, span).count(it => it.meets(span)) == 1
    })

    tx.guard_rule("a connection's clearances never meet", clearances_are_apart)

    senders_are_known = uploads.all_changes(before.uploads, ((device, start), was, _) => {
      was_heard = was is not none and run_at(before.fetched, device, start) is none
      (run_at(fetched, device, start) is not none) == (is_operator and not was_heard)
    })

    tx.guard_rule(
      "a file is marked as fetched just if only operators have sent it",
      senders_are_known,
    )

    if is_operator {
      clears_nothing = cleared.all_changes(before.cleared, (_, _, _) => false)
      tx.guard_rule("an operator never clears a connection", clears_nothing)
    } else {
      clears_path = uploads.all_changes(before.uploads, ((device, start), _, upload) => {
        period = span_of(start, (upload else return true).end)
        after.path(device).all(connection => is_cleared(cleared, connection, period))
      })

      tx.guard_rule("a device's new file clears the connections that it came through", clears_path)
    }

    // It's also proved, for every route, that files and gaps cover all of time and never overlap,
    // that a connection stays cleared, and that work can be found by the names that it lists.
    if not tx.skips_proof {
      proved require if is_tiled(before) { is_tiled(after) }
      proved require if is_valid(before) { is_valid(after) }
      proved require if is_valid(before) { keeps_clearances(before.cleared, after.cleared) }
      proved require if is_booked(before.schedule) { is_booked(after.schedule) }
    }
  }
}
