// The small network that many tests share. Hill and vale are under core, and the devices' files are
// for eight quarter-hours, the eighth of which has just ended. A file is written as its device and
// its period, as in "a3".
import server/scenarios { Reply, TestClient }
import ./replies { file_page, incident_page, minutes, missing_files }
import ./scene { fetch, new_device_client, plan, send, supply, window, with_server }

pub const connections = "core hill<core vale<core"
pub const two_on_each = "a<hill b<hill d<vale e<vale"
pub const d_alone = "a<hill b<hill d<vale"

// These give the minute of the scene.
pub fn start_of(period: Int) -> Int { end_of(period - 1) }
pub fn middle_of(period: Int) -> Int { end_of(period) - 7 }
pub fn end_of(period: Int) -> Int { (period - 8) * 15 }

// The query for a report on one period.
pub fn during(period: Int) -> Text { window(start_of(period), end_of(period)) }

pub fn send_period(device: TestClient, period: Int, content: Str = "counters") -> Reply {
  send(device, start_of(period), end_of(period), content)
}

pub fn fetch_period(device: Str, period: Int) -> Reply {
  fetch(device, start_of(period), end_of(period))
}

// Each device's client, by its id.
pub type Clients = Map<Text, TestClient>

// Supplies the network, and gives each device its key. None has sent anything yet.
pub fn with_network(devices: Str, tree: Str = connections, scene: fn(Clients)) {
  with_server(() => {
    expect supply(tree, devices).status() == 204
    ids = devices.words().map<Text>(it => it.cut('<').0)
    scene(Map.of(ids, id => (copy id, new_device_client(id))))
  })
}

// Each device sends its files from the period `first` on, except for those that are listed, as in
// "a3 a4".
pub fn with_skipped(
  skipped: Str,
  devices: Str = two_on_each,
  tree: Str = connections,
  first: Int = 1,
  scene: fn(Clients),
) {
  with_network(devices, tree, clients => {
    for period in first..=8 {
      for id, client in clients {
        if skipped.words().has("{id}{period}") { continue }
        expect send_period(client, period).status() == 201
      }
    }

    scene(clients)
  })
}

// Records work on the hill, during which the third and fourth files fall due.
pub fn splice() {
  expect plan("splice", "hill", middle_of(3), middle_of(5)).status() == 201
}

pub fn statuses(device: Str, first: Int, last: Int) -> Text {
  file_page(device, window(start_of(first), end_of(last))).files.map(it => it.status).join(" ")
}

fn period_ending(time: Str) -> Int {
  List.filled_by(9, it => it).first_where(it => end_of(it) == minutes(time))
    else panic("it's one of them")
}

pub fn to_recover() -> Text {
  missing_files().map(it => "{it.device}{period_ending(it.end)}").join(" ")
}

// Each incident as its suspect and its runs of files, as in "connection hill: a3-4 b3".
pub fn incidents(query: Str = "") -> List<Text> {
  incident_page(query).incidents.map(incident => {
    runs = incident.silences.map(run => {
      (first, last) = (period_ending(run.start) + 1, period_ending(run.end))
      "{run.device}{first}{if first == last { "" } else { "-{last}" }}"
    })

    "{incident.suspect.label()}: {runs.join(" ")}"
  })
}
