// Generated histories in which periods, retentions and the tree all change.
import server/scenarios
import ./history { Play }
import ./history_checks { check_reports }
import ./scene { with_server }

with scenarios

test "the reports agree with a model while periods, retentions and the tree change" (seed: u64) {
  set_time_limit(300s)
  with_server(() => {
    var play = Play.new(seed)
    for step in 1..=30 {
      play.pass_time()
      if step % 3 == 0 { check_reports(edit play) }
      play.disturb()
    }
  })
}
