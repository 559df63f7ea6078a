// The stored data. state_rules.stet has the rules that every change to it has to pass.
import error
import server/attachments
import server/saved_state { Tx }
import server/store
import ./clearing { Clearances, are_apart, has_clearance, is_uncleared, keeps_clearances }
import ./fetching { FetchedRows }
import ./gap { Gap, are_in_order }
import ./name { Name }
import ./rhythm { Habits, Rhythm }
import ./rows { beginning_in, last_before }
import ./schedule { Schedule, is_booked }
import ./senders { ancestor, is_on_path, is_valid }
import ./span { Length, Second, Span, span_of }
import ./state_rules
import ./status { Deadlines, Grace, Retention }
import ./tiling { is_tiled }
import ./tree { Connection, Tree }

pub data Link { parent: Name? }

pub data Device {
  // This is none once the device has left the network. Its row stays, in case it comes back.
  connection: Name?,
  retention: Retention,
  grace: Grace? = none,
  key_hash: Text? = none,
  habits: Habits? = none,  // none until its first file

  // The lowest of the connections that a retired device was behind which is still in the network.
  retired_from: Name? = none,
}

pub data DeviceIndexes { key_hash: store.Index<Text> }

DeviceIndexes is store.Indexes<Text, Device> {
  fn add_keys(edit self, _id: Text, device: Device) {
    if device.key_hash is some(hash) { @key_hash.add_unique(hash) }
  }
}

pub fn Device.is_retired(self) -> Bool { @connection is none }

// The device's files clear this connection and those above it, even once it's retired.
pub fn Device.last_connection(self) -> Name? { @connection else @retired_from }

// Returns the deadlines for this device's files of the given length.
pub fn Device.deadlines(self, period: Length) -> Deadlines {
  claim result.lost == @retention and 4 * (result.lost - result.missing) >= @retention

  Deadlines.of(Rhythm { period, delay: @delay() }, @retention, @grace)
}

pub fn Device.delay(self) -> Second {
  (@habits else panic("nothing is expected of a device before its first file")).rhythm().delay
}

// A file that came. Its period begins at the time in its key.
pub data Upload { end: Second, arrived: Second, was_late: Bool, content: attachments.File }

pub fn Upload.has_bytes_of(self, content: attachments.File) -> Bool {
  @content.sha256 == content.sha256 and @content.blob.size == content.blob.size
}

// A Gap, which begins at the time in its key.
pub data GapRow { end: Second, period: Length? }

pub type State {
  pub connections: store.Table<Text, Link> = store.Table(),
  pub devices: store.Table<Text, Device, store.InMemory, DeviceIndexes> = store.Table(),
  pub uploads: store.Table<(Text, Int), Upload, store.OnDisk> = store.Table(),  // by device, start

  // The time that `uploads` doesn't cover, with the same keys. Reports on the whole network read
  // only this, so their cost goes by the number of gaps and not by the number of files.
  pub gaps: store.Table<(Text, Int), GapRow> = store.Table(),

  // Which of `uploads` only an operator has sent. All the others are their devices' own.
  pub fetched: FetchedRows = store.Table(),

  // The time that files have come through each connection for, including those that were removed.
  pub cleared: Clearances = store.Table(),
  pub has_cleared_old_files: Bool = false,

  pub schedule: Schedule = Schedule(),
}

pub State is store.Tables

pub const database = saved_state.Database<State>.new()

pub fn State.list_connections(self) -> List<Connection> {
  claim every it in result { @connections.row(it.id) == Link { parent: it.parent } }

  // allow(slow-guard): an id is at most 200 bytes
  @connections.all().map(row => Connection { id: row.key(), parent: row.value().parent })
}

pub fn State.tree(self) -> Tree {
  Tree.of(@list_connections()) catch _ { panic("only a tree is saved") }
}

// Returns the connections that a device is behind, from its own up to the root.
pub fn State.path(self, device: Str) -> List<Name> {
  claim every connection in result { is_on_path(self, device, connection) }
  claim every connection: Text {
    if is_on_path(self, device, connection) {
      any it in result { it == connection }
    }
  }

  var path = List<Name>(), next = @devices.get(device)?.last_connection()
  spec first = next
  while next is some(connection) {
    invariant ancestor(@connections, first, path.size) == next
    invariant every levels, it in path { ancestor(@connections, first, levels) == it }

    path.push(connection)
    next = (@connections.get(connection) else panic("a path stays in the tree")).parent
  }

  prove every levels: Int {
    if levels >= path.size { ancestor(@connections, first, levels) is none }
  }

  path
}

// Records that a file for this period came through the connections that its device is behind now.
pub fn State.clear_path(edit self, device: Str, period: Span) {
  claim if are_apart(old @cleared) {
    are_apart(@cleared) and keeps_clearances(old @cleared, @cleared)
  }

  claim if are_apart(old @cleared) {
    every id: Text {
      if is_on_path(old self, device, id) { has_clearance(@cleared, id, period) }
    }
  }

  claim every id: Text {
    every span: Span {
      if is_uncleared(old @cleared, id, span)
          and not (span.overlaps(period) and is_on_path(old self, device, id)) {
        is_uncleared(@cleared, id, span)
      }
    }
  }

  path = @path(device)
  for done, connection in path {
    invariant if are_apart(old @cleared) {
      are_apart(@cleared)
        and keeps_clearances(old @cleared, @cleared)
        and every it in path[..done] { has_clearance(@cleared, it, period) }
    }

    clearing.clear(edit @cleared, connection, period)
  }
}

// Fails with 404 unless the device is in the network.
pub fn State.active_device(self, id: Str) -> Device {
  device = error.found(@devices.get(id))
  if device.is_retired() { fail error.not_found() }
  device
}

pub fn State.device_with_key(self, hash: Str) -> Text? {
  (id, device) = try @devices.find(it => it.key_hash, hash)
  if device.is_retired() { none } else { id }
}

// Returns the file that covers exactly this period.
pub fn State.upload_for(self, device: Str, period: Span) -> Upload? {
  upload = try @uploads.get((device, period.start))
  if upload.end == period.end { upload } else { none }
}

// Returns a device's first `limit` files that overlap the window, in order, with their periods.
pub fn State.uploads_during(self, device: Str, window: Span, limit: Size) -> List<(Span, Upload)> {
  earlier = @uploads.all().under(device).before((device, window.start)).reversed().limit(1)
  inside = @uploads.all().from((device, window.start)).before((device, window.end)).limit(limit)
  var found = (earlier.to_list() + inside.to_list()).map(
    (((_, start), upload)) => (span_of(start, upload.end), upload)
  )
  found.retain(((period, _)) => period.overlaps(window))
  found.truncate(limit)
  found
}

// Returns a device's gaps that overlap the window, in order and whole.
pub fn State.gaps_during(self, device: Str, window: Span) -> List<Gap> {
  claim every gap in result {
    @gaps.row((device, gap.span.start)) == GapRow { end: gap.span.end, period: gap.period }
  }

  claim if is_tiled(self) { are_in_order(result) }

  // None is left out.
  claim if is_tiled(self) {
    every start: Int {
      if @gaps.row((device, start)) is some(row) and start < window.end and window.start < row.end {
        any gap in result { gap.span.start == start }
      }
    }
  }

  var rows = beginning_in(@gaps, device, window)
  if last_before(@gaps, device, window.start) is some(earlier) { rows.insert(0, earlier) }
  prove every j in 0..rows.size {
    every i in 0..j { rows[i].0 < rows[j].0 }
  }

  gaps = rows.map(((start, row)) => Gap { span: span_of(start, row.end), period: row.period })
  prove every gap in gaps {
    @gaps.row((device, gap.span.start)) == GapRow { end: gap.span.end, period: gap.period }
  }

  prove if is_tiled(self) { are_in_order(gaps) }
  gaps.filter(gap => gap.span.overlaps(window))
}

// Returns the start of a span, up to the end of the first `count` gaps that begin inside it.
pub fn State.first_gaps(self, device: Str, span: Span, count: Size) -> Span {
  claim result.start == span.start

  for at, row in @gaps.all().from((device, span.start)).before((device, span.end)) {
    if at + 1 == count { return Span { ..span, end: min(row.value().end, span.end) } }
  }

  span
}

pub fn State.add_gap(edit self, device: Str, gap: Gap) {
  @gaps.insert((device, gap.span.start), GapRow { end: gap.span.end, period: gap.period })
}

pub State is saved_state.Stored {
  keeps_files = true

  // A key can be replaced, or its device retired, while an upload is on its way.
  fn check_caller(self, user: saved_state.AppUser, _now: Moment) {
    hash = user.key_hash else return
    if @device_with_key(hash) is none { fail error.new(401, code: "key_revoked") }
  }

  fn rules(before: State, after: State, edit tx: Tx) {
    // A new table won't compile until it's listed here, so that its rules aren't forgotten.
    State {
      connections: _,
      devices: _,
      uploads: _,
      gaps: _,
      fetched: _,
      cleared: _,
      has_cleared_old_files: _,
      schedule: _,
    } = after

    state_rules.guard_access(before, after, edit tx)
    state_rules.guard_devices(before, after, edit tx)
    state_rules.guard_files(before, after, edit tx)
    state_rules.guard_tiling(before, after, edit tx)
    state_rules.guard_periods(before, after, edit tx)
    state_rules.guard_clearances(before, after, edit tx)
    state_rules.guard_senders(before, after, edit tx)

    // It's also proved, for every route, that files and gaps cover all of time and never overlap,
    // that a connection stays cleared, and that work can be found by the names that it lists.
    if not tx.skips_proof {
      proved require if is_tiled(before) { is_tiled(after) }
      proved require if is_valid(before) { is_valid(after) }
      proved require if is_valid(before) { keeps_clearances(before.cleared, after.cleared) }
      proved require if is_booked(before.schedule) { is_booked(after.schedule) }
    }
  }
}
