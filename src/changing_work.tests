// Generated histories in which work is recorded, changed and deleted.
import server/scenarios
import ./history { Play }
import ./history_checks { all_reports, check_blame_is_no_higher, check_reports, shown_suspects }
import ./replies { minutes, missing_files }
import ./scene { operator, with_server }

with scenarios

test "the reports agree with the model while work is recorded, changed and deleted" (seed: u64) {
  set_time_limit(300s)
  with_server(() => {
    var play = Play.new(seed)
    for step in 1..=24 {
      play.pass_time()
      play.change_work()
      if step % 3 == 0 { check_reports(edit play) }
      play.disturb()
    }
  })
}

// This looks only for the harm, and doesn't ask the model what work covers.
test "work hides no file that was made, moves no blame higher, and leaves no trace" (seed: u64) {
  set_time_limit(300s)
  with_server(() => {
    var play = Play.new(seed)
    play.take_steps(15)

    (reports, missing) = (all_reports(), missing_files())
    suspects = shown_suspects(play.model)
    for _ in 0..8 {
      play.change_work()
      shown = shown_suspects(play.model)
      check_blame_is_no_higher(play.model, suspects, shown)

      listed = missing_files()
      expect listed.all(it => missing.has(it) and shown.has((it.device, minutes(it.start))))
      for file in missing.filter(it => not listed.has(it)) {
        expect play.model.work.any((_, it) => {
          it.devices.any(at => "d{at}" == file.device)
            and it.start <= minutes(file.start)
            and minutes(file.end) <= it.end
        })
      }
    }

    for id, _ in play.model.work { expect operator().delete("/work/{id}").status() == 204 }
    expect all_reports() == reports
  })
}
