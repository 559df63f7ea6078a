// What the reports say of one small network when some of its devices have a grace.
import server/scenarios { kill, move_clock, start }
import ./scene { minute, new_device_client, opening, operator, plan, send, supply, with_server }
import ./under_work {
  connections, end_of, fetch, incidents, send_period, splice, statuses, to_recover, with_skipped,
}

with scenarios

// Supplies the network again. The graces that are listed, as in "a+60 b+null", are the only ones.
fn grant(graces: Str, retention: Duration = 24h) {
  devices = ["a<hill", "b<hill", "d<vale", "e<vale"].map(device => {
    grace = graces.words().first_where(it => it[0] == device[0])
    "{device}{grace.map(it => it[1..]) else ""}"
  })

  expect supply(connections, devices.join(" "), retention).status() == 204
}

test "files are late until their grace is over, for as long as the network gives it" {
  with_skipped("a2 a3 a4 a5 a6", _ => {
    expect statuses("a", 2, 6) == "missing missing missing missing missing"
    before = operator().get("/recovery")
    grant("a+4000")
    for _ in 0..2 {
      expect statuses("a", 2, 6) == "missing missing late late late"
      expect to_recover() == "a2 a3" and incidents() == ["device a: a2-3"]
      listed = operator().get("/recovery")
      for i in 0..2 {
        expect listed.json_at("files.{i}") == before.json_at("files.{i}")
      }

      kill()
      start([])
    }

    grant("")
    expect statuses("a", 2, 6) == "missing missing missing missing missing"
    expect operator().get("/recovery").body == before.body
  })
}

test "a short grace makes no file missing sooner, and no grace keeps one pending" {
  with_skipped("a6 a7", _ => {
    expect statuses("a", 6, 9) == "missing late received pending"
    grant("a+60")
    expect statuses("a", 6, 9) == "missing late received pending"
    grant("a+7200")
    expect statuses("a", 6, 9) == "late late received pending"
  })
}

test "a file that comes within its grace raised no alarm, but was still late" {
  with_skipped("a4", a => {
    grant("a+7200")
    expect statuses("a", 4, 4) == "late" and incidents().is_empty() and to_recover() == ""
    expect send_period(a, 4).status() == 201
    expect statuses("a", 4, 4) == "received_late"
  })
}

test "a device within its grace doesn't make a failure shared" {
  with_skipped("a3 a4 b3 b4", _ => {
    grant("a+7200")
    expect incidents() == ["device b: b3-4"]
    grant("a+4000")
    expect incidents() == ["connection hill: a3 b3-4"]
  })
}

test "a branch within its grace isn't due yet, even once its files are fetched" {
  with_skipped("a3 a4 b3 b4 d3 d4 e3 e4", _ => {
    expect incidents() == ["connection core: a3-4 b3-4 d3-4 e3-4"]
    grant("d+7200 e+7200")
    expect incidents() == ["connection hill: a3-4 b3-4"]
    for (device, period) in [("d", 3), ("d", 4), ("e", 3), ("e", 4)] { fetch(device, period) }
    expect incidents() == ["connection hill: a3-4 b3-4"]
    grant("d+null e+null")
    expect incidents() == ["connection core: a3-4 b3-4"]
  })
}

test "a device is awaited in each of the outages that its grace holds" {
  with_skipped("a2 b2 d2 a4 b4 d4 a6 b6 d6 e2 e4 e6", _ => {
    for device in ["d", "e"] { fetch(device, 4) }
    grant("d+7200 e+7200")
    expect incidents()
      == ["connection hill: a6 b6", "connection hill: a4 b4", "connection hill: a2 b2"]
    grant("d+4000 e+4000")
    expect incidents()
      == ["connection core: a2 b2 d2 e2", "connection hill: a6 b6", "connection hill: a4 b4"]
  })
}

test "work covers and excuses the same files under a grace" {
  with_skipped("a3 a4", _ => {
    grant("a+4000")
    splice()
    expect incidents() == ["work splice: a3"] and statuses("a", 3, 4) == "missing late"
    expect plan("swap", "[a]", end_of(3), end_of(4)).status() == 201
    expect statuses("a", 3, 4) == "missing excused"
  })
}

// Moves the clock to just after a file's period has been over for this many seconds.
fn age(period: Int, seconds: Int) {
  move_clock(Moment.from_seconds(opening + end_of(period) * 60 + seconds) + 1ms - Clock.now())
}

test "a file is missing from the second that its grace is over" {
  with_skipped("a4", _ => {
    grant("a+4000")
    age(4, 3999)
    expect statuses("a", 4, 4) == "late" and to_recover() == "" and incidents().is_empty()
    age(4, 4000)
    expect statuses("a", 4, 4) == "missing" and to_recover() == "a4"
    expect incidents() == ["device a: a4"]
  })
}

test "however long its grace is, a file can be recovered for the last quarter of its life" {
  with_skipped("a4", _ => {
    grant("a+{each(4201, 5599, 5600, 604_800)}", retention: 5600s)
    expect statuses("a", 4, 4) == "late" and to_recover() == ""
    for seconds in [4200, 5599] {
      age(4, seconds)
      expect statuses("a", 4, 4) == "missing"
      expect operator().get("/recovery").text_at("files.0.end") == minute(end_of(4))
    }

    age(4, 5600)
    expect statuses("a", 4, 4) == "lost"
  })
}
