// The terms that the claims about an upload are written in. `before` and `after` are the stored
// data on each side of it.
import server/attachments
import ./clearing { has_clearance, is_uncleared, keeps_clearances }
import ./keeping { Delivery }
import ./senders { is_on_path, was_heard }
import ./span { Length, Second, Span }
import ./state { Device, State }
import ./tiling { has_no_file, is_tiled }

// However late it is, a file has room if its device is in the network and its period is free.
pub spec fn has_room_for(state: State, it: Delivery) -> Bool {
  is_tiled(state)
    and state.devices.row(it.device) is some(listed)
    and listed.connection is not none
    and has_no_file(state, it.device, it.period)
}

// Whenever it comes, a file is kept under its own period. It never relies on a copy that was stored
// before, which may have been damaged.
pub spec fn has_this_copy(state: State, it: Delivery, content: attachments.File) -> Bool {
  state.uploads.row((it.device, it.period.start)) is some(kept)
    and kept.end == it.period.end
    and identical(kept.content, content)
}

// No other period gets a file, or has its file changed.
pub spec fn leaves_other_files(before: State, after: State, it: Delivery) -> Bool {
  every key: (Text, Int) {
    key == (it.device, it.period.start)
      or identical(after.uploads.row(key), before.uploads.row(key))
  }
}

// A file that's older than the device's newest isn't taken for the current one.
pub spec fn learns_nothing_from_old_file(before: State, after: State, it: Delivery) -> Bool {
  if before.devices.row(it.device) is some(known)
      and known.habits is some(learned)
      and it.period.end <= learned.newest_end {
    after.devices.row(it.device) == known
  }
}

// Whether a new file was late is decided as if its device had no grace.
pub spec fn judges_lateness(before: State, after: State, it: Delivery) -> Bool {
  every start: Int {
    if before.gaps.row((it.device, start)) is some(gap)
        and start <= it.period.start < gap.end
        and before.devices.row(it.device) is some(known) {
      after.uploads.row((it.device, it.period.start))?.was_late
        == is_late_without_grace(known, gap.period, it.period, it.now)
    }
  }
}

// `expected` is the period of the gap that the file fills.
spec fn is_late_without_grace(device: Device, expected: Length?, file: Span, now: Second) -> Bool {
  length = Length.of(expected else file.end - file.start) else return false
  device.habits is not none
    and now >= file.end + Device { ..device, grace: none }.deadlines(length).late
}

// A device's upload clears every connection that it's behind, and what was cleared stays cleared.
pub spec fn clears_its_path(before: State, after: State, it: Delivery) -> Bool {
  keeps_clearances(before.cleared, after.cleared) and every id: Text {
    if it.is_from_device and is_on_path(before, it.device, id) {
      has_clearance(after.cleared, id, it.period)
    }
  }
}

pub spec fn clears_nothing_else(before: State, after: State, it: Delivery) -> Bool {
  every id: Text {
    every span: Span {
      if is_uncleared(before.cleared, id, span) and not is_uncleared(after.cleared, id, span) {
        it.is_from_device and span.overlaps(it.period) and is_on_path(before, it.device, id)
      }
    }
  }
}

// A file is its device's own once the device has sent it, and never before.
pub spec fn records_its_sender(before: State, after: State, it: Delivery) -> Bool {
  every id: Text {
    every second: Int {
      was_heard(after, id, second)
        == (was_heard(before, id, second)
          or (it.is_from_device and id == it.device and it.period.start <= second < it.period.end))
    }
  }
}
