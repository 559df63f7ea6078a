// Each test breaks a rule in `State.rules` on purpose, so that it's noticed if the rule is
// weakened.
import server/attachments
import ./clearing
import ./fetching
import ./name { Name }
import ./schedule
import ./span { Length, Second }
import ./state { GapRow, Link }

fn is_allowed(before: State, change: fn(edit State)) -> Bool {
  is_allowed_for("olga", operator_role, before, change)
}

fn is_allowed_for_a(before: State, change: fn(edit State)) -> Bool {
  is_allowed_for("device:a", 0, before, change)
}

fn is_allowed_for(who: Str, role: Int, before: State, change: fn(edit State)) -> Bool {
  var after = copy before, tx = saved_state.fake_tx(who, Moment.epoch(), role)
  change(edit after)
  saved_state.run_rules(before, after, edit tx)
  tx.broken_rule is none
}

fn listed_device() -> Device { Device { connection: "east", retention: 60 } }

test "a device is retired, and never removed" {
  var state = State {}
  state.devices.insert("a", listed_device())
  expect is_allowed(state, it => it.devices.put("a", Device { connection: none, retention: 60 }))
  expect not is_allowed(state, it => it.devices.remove("a"))
}

fn may_retire_from(connection: Name?) -> Bool {
  var state = State {}
  state.connections.insert("east", Link { parent: none })
  state.devices.insert("a", listed_device())
  retired = Device { ..listed_device(), connection: none, retired_from: connection }
  is_allowed(state, it => it.devices.put("a", retired))
}

test may_retire_from {
  "east" => true
  "west" => false
  none   => false
}

fn upload_until(end: Second, content: Str = "counters") -> Upload {
  Upload { end, arrived: end, was_late: false, content: attachments.fake_file(content) }
}

fn with_one_file() -> State {
  var state = State {}
  state.uploads.insert(("a", 100), upload_until(200))
  state
}

test "a file is never changed or removed" {
  changed = each(
    upload_until(200, "new"),
    upload_until(200, "cOunters"),
    Upload { ..upload_until(200), end: 199 },
    Upload { ..upload_until(200), arrived: 201 },
    Upload { ..upload_until(200), was_late: true },
  )

  expect not is_allowed_for_a(with_one_file(), it => it.uploads.put(("a", 100), changed))
  expect not is_allowed(with_one_file(), it => it.uploads.put(("a", 100), changed))
  expect not is_allowed_for_a(with_one_file(), it => it.uploads.remove(("a", 100)))
}

fn may_add(device: Str, start: Second, end: Second) -> Bool {
  is_allowed_for(
    caller_id(device),
    0,
    with_one_file(),
    it => it.uploads.insert((device, start), upload_until(end)),
  )
}

test may_add {
  "a", 0, 100   => true
  "a", 200, 300 => true
  "b", 100, 200 => true
  "a", 0, 101   => false
  "a", 199, 300 => false
}

fn may_add_gap(start: Second, end: Second) -> Bool {
  var state = with_one_file()
  state.gaps.insert(("a", 300), GapRow { end: 400, period: 100 })
  is_allowed(state, it => it.gaps.insert(("a", start), GapRow { end, period: 100 }))
}

test may_add_gap {
  200, 300 => true
  199, 300 => false
  200, 301 => false
}

test "a file can't be saved while its period is still in a gap" {
  var state = State {}
  state.add_gap("a", all_time)
  expect not is_allowed_for_a(state, it => it.uploads.insert(("a", 100), upload_until(200)))
}

fn may_add_device(gap_end: Second?) -> Bool {
  is_allowed(State {}, it => {
    it.devices.insert("a", listed_device())
    if gap_end is some(end) { it.gaps.insert(("a", 0), GapRow { end, period: none }) }
  })
}

test may_add_device {
  end_of_time     => true
  end_of_time - 1 => false
  none            => false
}

// Puts a file from 200 to 300 in a gap from 100 to 400, and leaves these gaps in its place.
fn may_fill_gap(left: [(Second, Second)]) -> Bool {
  var state = State {}
  state.gaps.insert(("a", 100), GapRow { end: 400, period: 100 })
  is_allowed_for_a(state, it => {
    it.gaps.remove(("a", 100))
    it.uploads.insert(("a", 200), upload_until(300))
    for (start, end) in left { it.gaps.insert(("a", start), GapRow { end, period: 100 }) }
  })
}

test may_fill_gap {
  [(100, 200), (300, 400)] => true
  [(100, 200)]             => false
  [(300, 400)]             => false
  [(101, 200), (300, 400)] => false
  [(100, 199), (300, 400)] => false
  [(100, 200), (301, 400)] => false
  [(100, 200), (300, 399)] => false
}

fn may_expect(start: Second, period: Length?) -> Bool {
  is_allowed(State {}, it => it.gaps.insert(("a", start), GapRow { end: 400, period }))
}

test may_expect {
  0, none   => true
  0, 100    => false
  100, none => false
  100, 100  => true
}

// Puts a file from 200 to `end` in a gap whose period is 50, and gives this period to what's left.
fn may_leave_period(end: Second, period: Length) -> Bool {
  var state = State {}
  state.gaps.insert(("a", 100), GapRow { end, period: 50 })
  is_allowed_for_a(state, it => {
    it.gaps.put(("a", 100), GapRow { end: 200, period })
    it.uploads.insert(("a", 200), upload_until(end))
  })
}

test may_leave_period {
  end_of_time, 49 => false
  end_of_time, 50 => true
  end_of_time, 51 => true
  300, 49         => false
  300, 50         => true
  300, 51         => false
}

fn may_send_for_a(who: Str) -> Bool {
  is_allowed_for(who, 0, State {}, it => it.uploads.insert(("a", 100), upload_until(200)))
}

test may_send_for_a {
  "device:a" => true
  "device:b" => false
  "a"        => false
  ""         => false
}

test "a device can't change the network or a key, even its own" {
  var state = State {}
  state.devices.insert("a", listed_device())
  changed = each(
    Device { ..listed_device(), connection: "west" },
    Device { ..listed_device(), retention: 61 },
    Device { ..listed_device(), grace: 30 },
    Device { ..listed_device(), key_hash: "00" },
  )

  expect is_allowed(state, it => it.devices.put("a", changed))
  expect not is_allowed_for("device:a", 0, state, it => it.devices.put("a", changed))
  expect not is_allowed_for("device:a", 0, state, it => it.connections.put("x", Link {
    parent: none,
  }))
}

// Replaces east's one clearance, from 100 to 200, with these.
fn may_leave_cleared(spans: [(Second, Second)]) -> Bool {
  var state = State {}
  state.cleared.insert(("east", 100), clearing.Clearance { end: 200 })
  is_allowed_for_a(state, it => {
    it.cleared.remove(("east", 100))
    for (start, end) in spans {
      it.cleared.insert(("east", start), clearing.Clearance { end })
    }
  })
}

test may_leave_cleared {
  [(50, 250)]              => true
  [(100, 200), (201, 300)] => true
  []                       => false
  [(101, 200)]             => false
  [(100, 199)]             => false
  [(100, 200), (200, 300)] => false
  [(50, 150), (100, 200)]  => false
}

// Has a device on the site, which is behind east, add a file and clear these connections for it.
fn may_send_clearing(connections: [Text]) -> Bool {
  var state = State {}
  state.connections.insert("east", Link { parent: none })
  state.connections.insert("site", Link { parent: "east" })
  state.devices.insert("a", Device { connection: "site", retention: 60 })
  is_allowed_for_a(state, it => {
    it.uploads.insert(("a", 100), upload_until(200))
    for id in connections {
      clearing.clear(edit it.cleared, id, Span { start: 100, end: 200 })
    }
  })
}

test may_send_clearing {
  ["site", "east"] => true
  ["site"]         => false
  ["east"]         => false
}

fn may_mark(who: Str, role: Int, is_marked: Bool) -> Bool {
  is_allowed_for(who, role, State {}, it => {
    it.uploads.insert(("a", 100), upload_until(200))
    if is_marked {
      fetching.add(edit it.fetched, "a", Span { start: 100, end: 200 }, 100)
    }
  })
}

test may_mark {
  "olga", operator_role, true  => true
  "olga", operator_role, false => false
  "device:a", 0, true          => false
  "device:a", 0, false         => true
}

test "only a device makes a fetched file its own, and an operator clears nothing" {
  var state = with_one_file()
  period = Span { start: 100, end: 200 }
  fetching.add(edit state.fetched, "a", period, 100)
  expect is_allowed_for_a(state, it => fetching.remove(edit it.fetched, "a", period))
  expect not is_allowed_for(
    "device:b",
    0,
    state,
    it => fetching.remove(edit it.fetched, "a", period),
  )
  expect not is_allowed(state, it => clearing.clear(edit it.cleared, "east", period))
}

test "only an operator records or deletes work" {
  span = Span { start: 100, end: 200 }
  work = schedule.Work { span, note: none, connection: none, devices: ["a"] }
  var state = State {}
  expect is_allowed(state, it => { _ = it.schedule.put("w", work) })
  expect not is_allowed_for_a(state, it => { _ = it.schedule.put("w", work) })

  _ = state.schedule.put("w", work)
  expect is_allowed(state, it => { _ = it.schedule.remove("w") })
  expect not is_allowed_for_a(state, it => { _ = it.schedule.remove("w") })
}
