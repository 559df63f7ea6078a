// Earlier releases didn't record which way a file came, so the network that's there at the first
// start stands in for all the files that they stored.
import server/rules
import ./clearing { uncleared_during }
import ./gap { all_time }
import ./name { Name }
import ./quiet { Sender, quiet_spans }
import ./span { Span }
import ./span_lists { intersection, time_outside }
import ./state { State, database }
import ./tree { Tree }

// A change has a size limit.
const rows_per_change = 10_000

// Time that a connection has to be cleared for, and isn't yet for any part of. So clearing it
// writes one row, and removes at most the one on each side.
data Hole { connection: Frozen<Name>, span: Span }

const rows_per_hole = 3

// The work of one change.
type Batch = List<Hole>

// This has to finish before any request is served. If it's cut short, it's safe to run again.
pub fn clear_their_paths() {
  if database.state().has_cleared_old_files { return }

  for batch in plan(database.state(), rows_per_change) {
    database.change(rules.no_caller(), (state, _) => clear_batch(edit state, batch))
  }

  database.change(rules.no_caller(), (state, _) => state.has_cleared_old_files = true)
}

fn plan(state: State, max_rows: Size) -> List<Batch> {
  tree = state.tree()
  var holes = List<Hole>()
  for at, quiet in quiet_spans(tree, senders(state, tree)) {
    connection = Frozen.of(tree.nodes[at].id)
    uncleared = uncleared_during(state.cleared, connection, all_time.span)
    for span in intersection(time_outside(quiet), uncleared) {
      holes.push(Hole { connection, span })
    }
  }

  holes.chunks(max_rows / rows_per_hole).map(it => copy it)
}

fn senders(state: State, tree: Tree) -> List<Sender> {
  state.devices.all().to_list().filter_map(((id, device)) => {
    home = try device.last_connection()
    Sender {
      connection: tree.position(home) else panic("a device's connection is in the tree"),
      silences: state.gaps_during(id, all_time.span).map(gap => gap.span),
    }
  })
}

fn clear_batch(edit state: State, batch: Batch) {
  for hole in batch {
    clearing.clear(edit state.cleared, hole.connection, hole.span)
  }
}
