// What the tests check of the server's reports, once a history has been played.
import json { Json }
import ./history { Play, device_count, earliest }
import ./model { Device, File, MissingFile, Model }
import ./replies { all_incidents, file_page, minutes, read, recovery_page }
import ./scene { minute, operator, window }

data ShownRhythm is Json { period_seconds: Int?, delay_seconds: Int? }

fn check_device(device: Device, expected: [File]) {
  if not device.came.is_empty() {
    expect read<ShownRhythm>("/devices/{device.id}")
      == ShownRhythm { period_seconds: device.period() * 60, delay_seconds: device.delay() * 60 }
  }

  var files = List<File>(), next: Text? = minute(earliest)
  while next is some(from) {
    page = file_page(device.id, "limit=20&from={from}")
    for it in page.files {
      files.push(File { start: minutes(it.start), end: minutes(it.end), status: it.status })
    }

    next = page.next
  }

  expect files == expected
}

fn check_recovery(expected: [MissingFile]) {
  var files = List<MissingFile>(), next: Text? = ""
  while next is some(cursor) {
    page = recovery_page("limit=7&cursor={cursor}")
    expect page.total == expected.size
    for it in page.files {
      files.push(MissingFile {
        overwritten_at: minutes(it.overwritten_at),
        device: it.device,
        start: minutes(it.start),
        end: minutes(it.end),
      })
    }

    next = page.next
  }

  expect files == expected
}

// Each file's suspect, by its device and its start.
pub type Suspects = Map<(Text, Int), Text>

// It also checks that the report adds up.
fn suspects_during(model: Model, from: Int, to: Int) -> Suspects {
  incidents = all_incidents("limit=1000&{window(from, to)}")
  expect incidents.map(it => (it.suspect is :work(_), -it.devices, -minutes(it.end))).is_sorted()

  planned = incidents.filter_map(it => if it.suspect is :work(id) { copy id } else { none })
  expect Set.of(planned).size == planned.size

  var suspects = Map<(Text, Int), Text>()
  for incident in incidents {
    expect incident.files == incident.silences.sum(it => it.files)
    expect incident.devices == Set.of(incident.silences.map(it => copy it.device)).size
    expect incident.silences.map(it => minutes(it.start)).min() == minutes(incident.start)
    expect incident.silences.map(it => minutes(it.end)).max() == minutes(incident.end)
    for run in incident.silences {
      device = model.devices.first_where(it => it.id == run.device) else panic("it's a device")
      files =
        device.files(model.now).filter(it => it.overlaps(minutes(run.start), minutes(run.end)))
      expect files.size == run.files
      for file in files {
        expect suspects.put((copy device.id, file.start), incident.suspect.id()) is none
      }
    }
  }

  lone = incidents.filter_map(it => {
    :device(id) = it.suspect else return none
    (copy id, minutes(it.start), minutes(it.end))
  })

  expect lone.sorted() == model.lone_incidents(suspects)
  suspects
}

pub fn shown_suspects(model: Model) -> Suspects { suspects_during(model, earliest, model.now) }

fn check_incidents(model: Model, from: Int, to: Int) {
  expect suspects_during(model, from, to) == model.suspects(from, to)
}

// Compares each of the server's reports with the model's.
pub fn check_reports(edit play: Play) {
  for at, device in play.model.devices { check_device(device, play.model.files(at)) }
  check_recovery(play.model.recovery_list())
  check_incidents(play.model, earliest, play.model.now)
  to = play.model.now - play.rng.below(play.model.now)
  from = to - play.pick([1, 10, 45])
  check_incidents(play.model, from, to)
}

pub fn check_blame_is_no_higher(model: Model, earlier: Suspects, shown: Suspects) {
  for (id, from), suspect in shown {
    // From the lowest to the highest.
    at = model.devices.find_where(it => it.id == id) else panic("it's a device")
    ladder = [copy id] + model.path(at).map(it => "c{it}")
    before = earlier.get((id, from)) else panic("no more files are missing")
    if ladder.find(suspect) is some(rung) { expect ladder[rung..].has(before) }
  }
}

// Each of the reports, as it's sent.
pub fn all_reports() -> List<Text> {
  query = "limit=1000&from={minute(earliest)}"
  paths = List.filled_by(device_count, at => "/devices/d{at}/files?{query}")
    + ["/devices", "/incidents?{query}", "/recovery?limit=1000", "/work"]
  paths.map(path => operator().get(path).body)
}
