// Lists one device's files, both those that came and those that were expected.
import json { Json }
import time { Timestamp }
import ./expected { has_status }
import ./run { has_file }
import ./schedule { is_booked }
import ./span { Second, Span, timestamp }
import ./state { Device, State, Upload }
import ./status { Status }

// The last two fields are only for a file that came.
pub data Entry is Json {
  start: Timestamp,
  end: Timestamp,
  status: Status,
  arrived_at: Timestamp? = none,
  bytes: Int? = none,
}

// Returns the first `limit` files that overlap the window, in order.
pub fn list(
  state: State,
  id: Str,
  device: Device,
  window: Span,
  now: Second,
  limit: Size,
) -> List<Entry> {
  proved require state.devices.row(id) == device

  var entries =
    state.uploads_during(id, window, limit).map(((span, it)) => received_entry(span, it))
  if not device.is_retired() {
    entries.append(absent_entries(state, id, device, window, now, limit))
  }

  entries.sort_by(entry => entry.start)
  entries.truncate(limit)
  entries
}

fn received_entry(period: Span, upload: Upload) -> Entry {
  Entry {
    start: timestamp(period.start),
    end: timestamp(period.end),
    status: if upload.was_late { :received_late } else { :received },
    arrived_at: timestamp(upload.arrived),
    bytes: upload.content.blob.size,
  }
}

// The files that haven't come, whatever their status is.
fn absent_entries(
  state: State,
  id: Str,
  device: Device,
  window: Span,
  now: Second,
  limit: Size,
) -> List<Entry> {
  proved require state.devices.row(id) == device and device.connection is not none

  claim if is_booked(state.schedule) {
    every entry in result { shows_its_status(state, id, entry, now) }
  }

  time_off = state.schedule.time_off(id, window)
  var entries = List<Entry>()
  for gap in state.gaps_during(id, window) {
    run = gap.expected() else continue
    deadlines = device.deadlines(run.file_length)
    var rest = run.overlapping(window)
    while entries.size < limit and rest is some(left) {
      invariant every it: Span {
        if has_file(rest, it) { has_file(run, it) and it.overlaps(window) }
      }

      file = left.first_file()
      is_excused = time_off.any(plan => plan.excuses(file))
      status: Status = if is_excused { :excused } else { deadlines.status(file.end, now) }
      entries.push(Entry { start: timestamp(file.start), end: timestamp(file.end), status })
      rest = left.without_first_file()
    }
  }

  entries
}

spec fn shows_its_status(state: State, id: Text, entry: Entry, now: Second) -> Bool {
  any file: Span {
    entry.start == timestamp(file.start)
      and entry.end == timestamp(file.end)
      and has_status(state, id, file, now, entry.status)
  }
}
