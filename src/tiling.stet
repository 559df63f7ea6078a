// What the proofs know of the saved files and gaps. `State.rules` proves that every change keeps it
// true.
import ./span { Second, Span, end_of_time }
import ./state { State }

// Each second of a device's time is in exactly one tile, which is a file or a gap.
pub spec fn is_tiled(state: State) -> Bool {
  has_sound_tiles(state)
    and has_no_overlaps(state)
    and has_no_holes(state)
    and has_whole_gaps(state)
    and expects_files(state)
}

pub proof fn new_state_is_tiled() { claim is_tiled(State {}) }

// Where the tile that begins at `start` ends.
pub spec fn tile_end(state: State, device: Text, start: Int) -> Int? {
  if state.uploads.row((device, start)) is some(upload) { return upload.end }
  if state.gaps.row((device, start)) is some(gap) { return gap.end }
  none
}

// A tile belongs to a device, has some length, and isn't both a file and a gap.
pub spec fn has_sound_tiles(state: State) -> Bool {
  every device: Text {
    every start: Int {
      if tile_end(state, device, start) is some(end) {
        state.devices.row(device) is not none
          and 0 <= start < end
          and (state.uploads.row((device, start)) is none
            or state.gaps.row((device, start)) is none)
      }
    }
  }
}

pub spec fn has_no_overlaps(state: State) -> Bool {
  every device: Text {
    every start: Int {
      every later: Int {
        if tile_end(state, device, start) is some(end) and start < later < end {
          tile_end(state, device, later) is none
        }
      }
    }
  }
}

pub spec fn has_no_holes(state: State) -> Bool {
  every device: Text {
    every second: Second {
      if state.devices.row(device) is not none and second < end_of_time {
        any start: Int {
          tile_end(state, device, start) is some(end) and start <= second < end
        }
      }
    }
  }
}

// No gap begins where another ends, so the time between two files is all one gap.
pub spec fn has_whole_gaps(state: State) -> Bool {
  every device: Text {
    every start: Int {
      if state.gaps.row((device, start)) is some(gap) { state.gaps.row((device, gap.end)) is none }
    }
  }
}

// Files are expected in every gap but the one before the first, and there's a rhythm to judge them
// by.
pub spec fn expects_files(state: State) -> Bool {
  every device: Text {
    every start: Int {
      if start > 0 and state.gaps.row((device, start)) is some(gap) {
        gap.period is not none and state.devices.row(device)?.habits is not none
      }
    }
  }
}

// Whether the device has no file for any part of the span.
pub spec fn has_no_file(state: State, device: Text, span: Span) -> Bool {
  every start: Int {
    if state.uploads.row((device, start)) is some(file) {
      file.end <= span.start or span.end <= start
    }
  }
}

pub spec fn is_in_gap(state: State, device: Text, span: Span) -> Bool {
  any start: Int {
    state.gaps.row((device, start)) is some(gap) and start <= span.start and span.end <= gap.end
  }
}

// This is what lets the reports read gaps in place of files.
pub proof fn gaps_are_where_no_file_is(state: State, device: Text, span: Span) {
  require is_tiled(state), state.devices.row(device) is not none

  claim is_in_gap(state, device, span) == has_no_file(state, device, span)

  prove any start: Int {
    tile_end(state, device, start) is some(end) and start <= span.start < end
  }
}
