// What the proofs know of who sent the saved files, and of which way they came. `State.rules`
// proves that every change keeps it true.
import server/store
import ./clearing { are_apart }
import ./fetching { are_disjoint, has_none_in, is_fetched, is_undivided }
import ./name { Name }
import ./span { Span }
import ./state { Link, State }
import ./tiling { has_no_file, is_tiled }

pub spec fn is_valid(state: State) -> Bool {
  is_tiled(state) and are_apart(state.cleared) and fetched_rows_hold_files(state)
}

pub proof fn new_state_is_valid() { claim is_valid(State {}) }

// A row of fetched files is made of whole files that came.
pub spec fn fetched_rows_hold_files(state: State) -> Bool {
  are_disjoint(state.fetched) and fetches_only_files(state) and fetches_whole_files(state)
}

pub spec fn fetches_only_files(state: State) -> Bool {
  every device: Text {
    every second: Int {
      if is_fetched(state.fetched, device, second) { has_file_at(state, device, second) }
    }
  }
}

pub spec fn fetches_whole_files(state: State) -> Bool {
  every device: Text {
    every start: Int {
      if state.uploads.row((device, start)) is some(file) {
        is_undivided(state.fetched, device, start, file.end)
      }
    }
  }
}

pub proof fn none_fetched_without_files(state: State, device: Text, span: Span) {
  require fetched_rows_hold_files(state), has_no_file(state, device, span)

  claim has_none_in(state.fetched, device, span)

  prove every start: Int {
    if state.fetched.row((device, start)) is some(row) {
      row.end <= span.start or span.end <= start
    }
  } by {
    prove not has_file_at(state, device, max(start, span.start)) or span.end <= start
  }
}

pub spec fn has_file_at(state: State, device: Text, second: Int) -> Bool {
  any start: Int {
    state.uploads.row((device, start)) is some(file) and start <= second < file.end
  }
}

// Whether the device itself has sent a file for this second.
pub spec fn was_heard(state: State, device: Text, second: Int) -> Bool {
  has_file_at(state, device, second) and not is_fetched(state.fetched, device, second)
}

// Whether the device itself has sent no file for any part of the span.
pub spec fn sent_nothing(state: State, device: Text, span: Span) -> Bool {
  every second in span.start..span.end { not was_heard(state, device, second) }
}

// The connection that's so many levels above `first`.
pub spec fn ancestor(links: store.Table<Text, Link>, first: Name?, levels: Int) -> Text? {
  claim if result is some(id) { id.size <= 200 }
  decreases max(levels, 0)

  if levels <= 0 { return first }
  links.row(try ancestor(links, first, levels - 1))?.parent
}

// Whether the saved network puts the device behind the connection.
pub spec fn is_on_path(state: State, device: Text, connection: Text) -> Bool {
  first = state.devices.row(device)?.last_connection()
  any levels: Int {
    levels >= 0 and ancestor(state.connections, first, levels) == connection
  }
}
