// Earlier releases didn't record which way a file came, so the network that's there at the first
// start stands in for all the files that they stored.
import server/rules
import ./clearing { time_outside }
import ./gap { all_time }
import ./span { Span }
import ./state { State, database }

// A change has a size limit.
const rows_per_change = 100_000

// The work of one change.
type Batch = List<(Text, Span)>

// This has to finish before any request is served. If it's cut short, it's safe to run again.
pub fn clear_their_paths() {
  if database.state().has_cleared_old_files { return }

  for batch in plan(database.state(), rows_per_change) {
    database.change(rules.no_caller(), (state, _) => clear_batch(edit state, batch))
  }

  database.change(rules.no_caller(), (state, _) => state.has_cleared_old_files = true)
}

// Each span may write a row for every one of a hundred levels.
fn plan(state: State, max_rows: Size) -> List<Batch> {
  time_with_files(state).chunks(max_rows / 100).map(it => copy it)
}

fn clear_batch(edit state: State, batch: Batch) {
  for (device, span) in batch { state.clear_path(device, span) }
}

fn time_with_files(state: State) -> List<(Text, Span)> {
  state.devices.all().keys().flat_map(id => {
    gaps = state.gaps_during(id, all_time.span).map(gap => gap.span)
    time_outside(gaps).map(span => (copy id, span))
  })
}
