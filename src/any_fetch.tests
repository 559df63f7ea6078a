// Generated histories whose missing and lost files an operator then fetches, in any order.
import server/scenarios
import ./history { Play }
import ./history_checks { check_reports, shown_suspects }
import ./scene { with_server }

with scenarios

// This doesn't ask the model who's to blame.
fn check_fetching(seed: u64, work_changes: Int, grace_changes: Int = 0) {
  with_server(() => {
    var play = Play.new(seed)
    play.take_steps(15)

    for _ in 0..work_changes { play.change_work() }
    for _ in 0..grace_changes { play.change_graces() }

    var suspects = shown_suspects(play.model)
    for _ in 0..15 {
      (id, from) = play.rng.choice(suspects.keys()) else break
      at = play.model.devices.find_where(it => it.id == id) else panic("it's a device")
      file = play.model.devices[at].files(play.model.now).first_where(it => it.start == from)
        else panic("it's listed")
      period = play.model.devices[at].period()
      play.send(at, file.start, file.end, is_fetch: true)

      _ = suspects.swap_remove((id, from))
      shown = shown_suspects(play.model)
      if play.model.devices[at].period() == period { expect shown == suspects }
      suspects = shown
    }

    check_reports(edit play)
  })
}

test "fetching a missing or lost file changes no other file's suspect" (seed: u64) {
  set_time_limit(300s)
  check_fetching(seed, work_changes: 0)
}

test "fetching a file changes no other file's suspect under work either" (seed: u64) {
  set_time_limit(300s)
  check_fetching(seed, work_changes: 6)
}

test "fetching a file changes no other file's suspect under grace either" (seed: u64) {
  set_time_limit(300s)
  check_fetching(seed, work_changes: 2, grace_changes: 2)
}
