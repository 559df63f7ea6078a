// Runs the first start on generated data, which an earlier first start may have left half done.
import random { Rng }
import server/saved_state
import ./clearing { is_cleared }
import ./gap { Gap }
import ./name { Name }
import ./span { Span }
import ./state { Device, Link }

const connection_count = 6
const device_count = 5
const slot_count = 300
const max_rows = 100

fn slot(number: Size) -> Span { Span { start: number * 10, end: number * 10 + 10 } }

// `heard` has each connection and slot for which a device behind it has a file.
data OldData { state: State = State {}, heard: Set<(Text, Size)> = Set() }

fn OldData.add_device(edit self, edit rng: Rng, id: Str, paths: [List<Name>]) {
  var path = paths[rng.below(paths.size)], device = Device { connection: path[0], retention: 60 }
  if rng.below(4) == 0 {
    if rng.below(3) == 0 { path = [] }
    device = Device {
      connection: none,
      retention: 60,
      retired_from: path.first().map(it => copy it),
    }
  }

  @state.devices.insert(id, device)
  skips_one_in = [1, 2, 2, 9, 1000][rng.below(5)]
  slots = List.filled_by(slot_count, at => at).filter(_ => rng.below(skips_one_in) > 0)
  for span in time_outside(slots.map(slot)) { @state.add_gap(id, Gap { span, period: 10 }) }

  was_begun = rng.below(3) == 0
  for at in slots {
    for connection in path { @heard.add((connection, at)) }
    if was_begun and rng.below(9) > 0 { @state.clear_path(id, slot(at)) }
  }
}

fn OldData.new(edit rng: Rng) -> OldData {
  var data = OldData {}, paths = List<List<Name>>()
  for at in 0..connection_count {
    above: List<Name> = if at == 0 or rng.below(9) == 0 {
      []
    } else {
      paths[max(at - 1 - rng.below(2), 0)]
    }

    id: Name = "c{at}"
    data.state.connections.insert(id, Link { parent: above.first().map(it => copy it) })
    paths.push([id] + above)
  }

  for at in 0..device_count { data.add_device(edit rng, "d{at}", paths) }

  data
}

fn check_change(edit state: State, batch: Batch) {
  before = copy state
  clear_batch(edit state, batch)
  var rows = 0, tx = saved_state.fake_tx("", Moment.epoch(), 0)
  _ = state.cleared.all_changes(before.cleared, (_, _, _) => {
    rows += 1
    true
  })

  expect rows <= max_rows
  saved_state.run_rules(before, state, edit tx)
  expect tx.broken_rule is none
}

test "on any data, the first start clears just its files' time, in small changes" (seed: u64) {
  var rng = random.new(seed)
  OldData { state: saved, heard } = OldData(edit rng)
  var state = saved

  // The first try is killed part of the way through.
  batches = plan(state, max_rows)
  for batch in batches.first_items(rng.below(batches.size + 1)) { check_change(edit state, batch) }
  for batch in plan(state, max_rows) { check_change(edit state, batch) }

  for connection in state.connections.all().keys() {
    for at in 0..=slot_count {
      expect is_cleared(state.cleared, connection, slot(at)) == heard.has((connection, at))
    }
  }
}
