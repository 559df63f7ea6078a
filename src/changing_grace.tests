// Generated histories in which graces are given and taken away.
import random
import server/scenarios
import ./history { Play, device_count, earliest, graces }
import ./history_checks { all_reports, check_blame_is_no_higher, check_reports, shown_suspects }
import ./replies { ShownFile, file_page, missing_files }
import ./scene { minute, operator, with_server }

with scenarios

test "the reports agree with the model while graces are given and taken away" (seed: u64) {
  set_time_limit(300s)
  with_server(() => {
    var play = Play.new(seed)
    for step in 1..=24 {
      play.pass_time()
      if step % 2 == 0 { play.change_graces() }
      if step % 4 == 0 { play.change_work() }
      if step % 3 == 0 { check_reports(edit play) }
      play.disturb()
    }
  })
}

// Plays a history, with or without graces along the way, and returns the reports once they're gone.
// The graces have their own random numbers, so the rest of the history is the same either way.
fn reports_after(seed: u64, has_graces: Bool) -> List<Text> {
  var reports = List<Text>()
  with_server(() => {
    var play = Play.new(seed), rng = random.new(seed)
    for _ in 0..15 {
      for edit device in play.model.devices {
        device.grace = if has_graces { graces[rng.below(graces.size)] } else { none }
      }

      play.supply()
      play.pass_time()
      play.disturb()
    }

    // A retired device shows its last grace, so they're all listed again.
    for edit device in play.model.devices {
      device.grace = none
      device.is_retired = false
    }

    play.supply()
    reports = all_reports() + [operator().get("/network").body]
  })

  reports
}

test "once grace is taken away, the reports are those of a history that had none" (seed: u64) {
  set_time_limit(300s)
  expect reports_after(seed, has_graces: true) == reports_after(seed, has_graces: false)
}

fn all_files() -> List<ShownFile> {
  query = "limit=1000&from={minute(earliest)}"
  List.filled_by(device_count, at => "d{at}").flat_map(id => file_page(id, query).files)
}

// This looks only for the harm, and doesn't ask the model what grace does.
test "grace only turns missing files into late ones, and moves no blame higher" (seed: u64) {
  set_time_limit(300s)
  with_server(() => {
    var play = Play.new(seed)
    for step in 1..=15 {
      play.pass_time()
      if step % 5 == 0 { play.change_work() }
      play.disturb()
    }

    (files, missing) = (all_files(), missing_files())
    suspects = shown_suspects(play.model)
    for _ in 0..5 {
      play.change_graces()
      shown = all_files()
      expect shown.size == files.size
      for at, file in files {
        expect shown[at] == file
          or (file.status == "missing" and shown[at] == ShownFile { ..file, status: "late" })
      }

      listed = missing_files()
      expect listed == missing.filter(it => listed.has(it))
      expect listed.size == shown.count(it => it.status == "missing")
      check_blame_is_no_higher(play.model, suspects, shown_suspects(play.model))
    }
  })
}
