// What the reports say of one small network while parts of it are under work.
import server/scenarios { Reply, TestClient }
import ./scene { minute, new_device_client, operator, plan, send, supply, with_server }

with scenarios

const connections = "core hill<core vale<core"

// The periods are eight quarter-hours, and the eighth has just ended.
fn end_of(period: Int) -> Int { (period - 8) * 15 }
fn middle_of(period: Int) -> Int { end_of(period) - 7 }

fn send_period(device: TestClient, period: Int) -> Reply {
  send(device, end_of(period - 1), end_of(period))
}

// Each device sends all eight files but those that are listed, as in "a3 a4". The scene is given
// the client of `a`.
fn with_skipped(skipped: Str, scene: fn(TestClient)) {
  with_server(() => {
    _ = supply(connections, "a<hill b<hill d<vale e<vale")
    devices = ["a", "b", "d", "e"].map(id => new_device_client(id))
    for period in 1..=8 {
      for device in devices {
        if skipped.words().has("{device.name}{period}") { continue }
        expect send_period(device, period).status() == 201
      }
    }

    scene(devices[0])
  })
}

fn upgrade() {
  expect plan("upgrade", "[a]", middle_of(3), middle_of(5)).status() == 201
}

fn statuses(device: Str, first: Int, last: Int) -> Text {
  window = "from={minute(end_of(first - 1))}&to={minute(end_of(last))}"
  reply = operator().get("/devices/{device}/files?{window}")
  List.filled_by(reply.int_at("files.size"), i => reply.text_at("files.{i}.status")).join(" ")
}

fn period_ending(time: Str) -> Int {
  List.filled_by(9, it => it).first_where(it => minute(end_of(it)) == time)
    else panic("it's one of them")
}

fn to_recover() -> Text {
  reply = operator().get("/recovery")
  List
    .filled_by(reply.int_at("total"), i => {
      "{reply.text_at("files.{i}.device")}{period_ending(reply.text_at("files.{i}.end"))}"
    })
    .join(" ")
}

test "a file that was never made is excused, and is taken as usual if it comes after all" {
  with_skipped("a3 a4 a5", a => {
    upgrade()
    expect statuses("a", 3, 5) == "missing excused missing" and to_recover() == "a3 a5"
    expect send_period(a, 4).status() == 201
    expect statuses("a", 3, 5) == "missing received_late missing"
  })
}

test "files are excused before they're due, and only for the device that's named" {
  with_skipped("", _ => {
    expect plan("next", "[a]", 0, 60).status() == 201
    expect statuses("a", 9, 13) == "excused excused excused excused pending"
    expect statuses("b", 9, 13) == "pending pending pending pending pending"
  })
}

test "a file is excused only while the work that holds it is recorded" {
  with_skipped("a4 b4", _ => {
    upgrade()
    expect to_recover() == "b4"
    expect plan("upgrade", "[b]", middle_of(3), middle_of(5)).status() == 200
    expect to_recover() == "a4"
    expect plan("upgrade", "hill", middle_of(3), middle_of(5)).status() == 200
    expect to_recover() == "a4 b4"
    expect plan("upgrade", "[a b]", end_of(4) - 31 * 24 * 60, end_of(4)).status() == 200
    expect to_recover() == ""
    expect plan("upgrade", "[a b]", end_of(3), end_of(3) + 31 * 24 * 60).status() == 200
    expect to_recover() == ""
    expect operator().delete("/work/upgrade").status() == 204
    expect to_recover() == "a4 b4"
  })
}

test "work applies again when its device comes back, and even to a file that would be lost" {
  with_skipped("a4", _ => {
    upgrade()
    _ = supply(connections, "b<hill")
    expect statuses("a", 4, 4) == ""
    _ = supply(connections, "a<vale", retention: 1m)
    expect statuses("a", 4, 4) == "excused"
  })
}
