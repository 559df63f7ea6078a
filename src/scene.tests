// Helpers for the tests that run the real server on a simulated network, disk and clock.
import json
import server/scenarios { Reply, TestClient, as_user, kill, move_clock }
import ./main
import ./span { timestamp }

const operator_token = "an-operator-token-for-tests"

pub fn with_server(scene: fn()) {
  scenarios.run(main.main, settings: ["OPERATOR_TOKENS=olga:{operator_token}"], scene)
}

pub fn restart() {
  kill()
  scenarios.start([])
}

pub fn bearer(name: Str, token: Str) -> TestClient {
  as_user(name).with_header("authorization", "Bearer {token}")
}

pub fn operator() -> TestClient { bearer("olga", operator_token) }

// Issues a key to a device, and returns a client that has it.
pub fn new_device_client(id: Str) -> TestClient {
  bearer(id, operator().post("/devices/{id}/key", "").text_at("key"))
}

// Supplies a network. A connection is written as "id" or "id<parent", and a device as
// "id<connection". Each device keeps its files for `retention`. A device's grace follows it as
// JSON, as in "a<hill+60".
pub fn supply(connections: Str, devices: Str, retention: Duration = 24h) -> Reply {
  links = connections.words().map(word => match word.cut('<') {
    (id, some(parent)) => json.object().put("id", id).put("parent", parent).finish()
    (id, none) => json.object().put("id", id).finish()
  })

  listed = devices.words().map(word => {
    (place, grace) = word.cut('+')
    (id, connection) = place.cut('<')
    device = json.object()
      .put("id", id)
      .put("connection", connection else panic("a device has a connection"))
      .put("retention_seconds", retention.seconds())
      .finish()
    grace.map(it => device.trim_suffix("}") + `,"grace_seconds":` + it + "}") else device
  })

  body = `{"connections":[` + links.join(",") + `],"devices":[` + listed.join(",") + "]}"
  operator().put("/network", body)
}

// Scenes count time in minutes from when they begin, which is 09:00 on 2027-03-01.
pub const opening = 1_803_891_600

pub fn minute(minutes: Int, seconds: Int = 0) -> Text {
  "{timestamp(opening + minutes * 60 + seconds)}"
}

// Moves the clock to so many seconds after a minute. It can land some microseconds short of where
// it's sent, so it's sent a millisecond further.
pub fn move_clock_to(minutes: Int, seconds: Int = 0) {
  move_clock(Moment.from_seconds(opening + minutes * 60 + seconds) + 1ms - Clock.now())
}

// The query for a report on the time between two minutes.
pub fn window(from: Int, to: Int) -> Text { "from={minute(from)}&to={minute(to)}" }

pub fn file_path(device: Str, start: Int, end: Int) -> Text {
  "/devices/{device}/files/{minute(start)}/{minute(end)}"
}

// Has a device upload its file for the period between two minutes.
pub fn send(device: TestClient, start: Int, end: Int, content: Str = "counters") -> Reply {
  device.put(file_path(device.name, start, end), content, :text)
}

// Has an operator upload it instead.
pub fn fetch(device: Str, start: Int, end: Int) -> Reply {
  operator().put(file_path(device, start, end), "counters", :text)
}

// Records work between two minutes. Its target is a connection, or devices, as in "[a b]".
pub fn plan(id: Str, target: Str, start: Int, end: Int) -> Reply {
  times = json.object().put("start", minute(start)).put("end", minute(end))
  body = match target.strip_prefix("[") {
    some(devices) => times.put("devices", devices.trim_suffix("]").words().map<Text>(it => it))
    none => times.put("connection", target)
  }

  operator().put("/work/{id}", body.finish())
}
