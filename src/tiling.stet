// What the proofs know of the saved files and gaps. `State.rules` proves that every change keeps it
// true.
import ./span { Second, end_of_time }
import ./state { State }

// Each second of a device's time is in exactly one tile, which is a file or a gap.
pub spec fn is_tiled(state: State) -> Bool {
  has_sound_tiles(state) and has_no_overlaps(state) and has_no_holes(state)
}

pub proof fn new_state_is_tiled() { claim is_tiled(State {}) }

// Where the tile that begins at `start` ends.
pub spec fn tile_end(state: State, device: Text, start: Int) -> Int? {
  if state.uploads.row((device, start)) is some(upload) { return upload.end }
  if state.gaps.row((device, start)) is some(gap) { return gap.end }
  none
}

// A tile belongs to a device, has some length, and isn't both a file and a gap.
pub spec fn has_sound_tiles(state: State) -> Bool {
  every device: Text {
    every start: Int {
      if tile_end(state, device, start) is some(end) {
        state.devices.row(device) is not none
          and 0 <= start < end
          and (state.uploads.row((device, start)) is none
            or state.gaps.row((device, start)) is none)
      }
    }
  }
}

pub spec fn has_no_overlaps(state: State) -> Bool {
  every device: Text {
    every start: Int {
      every later: Int {
        if tile_end(state, device, start) is some(end) and start < later < end {
          tile_end(state, device, later) is none
        }
      }
    }
  }
}

pub spec fn has_no_holes(state: State) -> Bool {
  every device: Text {
    every second: Second {
      if state.devices.row(device) is not none and second < end_of_time {
        any start: Int {
          tile_end(state, device, start) is some(end) and start <= second < end
        }
      }
    }
  }
}
