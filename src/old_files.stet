// Earlier releases didn't record which way a file came, so the network that's there at the first
// start stands in for all the files that they stored.
import server/rules
import ./clearing { time_outside }
import ./gap { all_time }
import ./span { Span }
import ./state { State, database }

// Each span may write a row for every one of a hundred levels, and a change has a size limit.
const spans_per_change = 1000

// This has to finish before any request is served. If it's cut short, it's safe to run again.
pub fn clear_their_paths() {
  if database.state().has_cleared_old_files { return }

  for batch in time_with_files(database.state()).chunks(spans_per_change) {
    database.change(rules.no_caller(), (state, _) => {
      for (device, span) in batch { state.clear_path(device, span) }
    })
  }

  database.change(rules.no_caller(), (state, _) => state.has_cleared_old_files = true)
}

fn time_with_files(state: State) -> List<(Text, Span)> {
  state.devices.all().keys().flat_map(id => {
    gaps = state.gaps_during(id, all_time.span).map(gap => gap.span)
    time_outside(gaps).map(span => (copy id, span))
  })
}
