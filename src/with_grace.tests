// What the reports say of hill and vale when some of their devices have a grace.
import ./hill_and_vale {
  connections, end_of, fetch_period, incidents, send_period, splice, statuses, to_recover,
  two_on_each, with_skipped,
}
import server/scenarios
import ./replies { incident_sizes }
import ./scene { minute, move_clock_to, operator, plan, restart, supply }

with scenarios

// Supplies the network again. The graces that are listed, as in "a+60 b+null", are the only ones.
fn grant(graces: Str, retention: Duration = 24h) {
  devices = two_on_each.words().map(device => {
    grace = graces.words().first_where(it => it[0] == device[0])
    "{device}{grace.map(it => it[1..]) else ""}"
  })

  expect supply(connections, devices.join(" "), retention).status() == 204
}

test "files are late until their grace is over, for as long as the network gives it" {
  with_skipped("a2 a3 a4 a5 a6", _ => {
    expect statuses("a", 2, 6) == "missing missing missing missing missing"
    before = operator().get("/recovery")
    grant("a+4000")
    for _ in 0..2 {
      expect statuses("a", 2, 6) == "missing missing late late late"
      expect to_recover() == "a2 a3" and incidents() == ["device a: a2-3"]
      listed = operator().get("/recovery")
      for i in 0..2 {
        expect listed.json_at("files.{i}") == before.json_at("files.{i}")
      }

      restart()
    }

    grant("")
    expect statuses("a", 2, 6) == "missing missing missing missing missing"
    expect operator().get("/recovery").body == before.body
  })
}

test "a short grace makes no file missing sooner, and no grace keeps one pending" {
  with_skipped("a6 a7", _ => {
    expect statuses("a", 6, 9) == "missing late received pending"
    grant("a+60")
    expect statuses("a", 6, 9) == "missing late received pending"
    grant("a+7200")
    expect statuses("a", 6, 9) == "late late received pending"
  })
}

test "a file that comes within its grace raised no alarm, but was still late" {
  with_skipped("a4", clients => {
    grant("a+7200")
    expect statuses("a", 4, 4) == "late" and incidents().is_empty() and to_recover() == ""
    expect send_period(clients["a"], 4).status() == 201
    expect statuses("a", 4, 4) == "received_late"
  })
}

test "a device within its grace doesn't make a failure shared" {
  with_skipped("a3 a4 b3 b4", _ => {
    grant("a+7200")
    expect incidents() == ["device b: b3-4"]
    grant("a+4000")
    expect incidents() == ["connection hill: a3 b3-4"]
  })
}

test "a branch within its grace isn't due yet, even once its files are fetched" {
  with_skipped("a3 a4 b3 b4 d3 d4 e3 e4", _ => {
    expect incidents() == ["connection core: a3-4 b3-4 d3-4 e3-4"]
    grant("d+7200 e+7200")
    expect incidents() == ["connection hill: a3-4 b3-4"]
    for (device, period) in [("d", 3), ("d", 4), ("e", 3), ("e", 4)] {
      expect fetch_period(device, period).status() == 201
    }

    expect incidents() == ["connection hill: a3-4 b3-4"]
    grant("d+null e+null")
    expect incidents() == ["connection core: a3-4 b3-4"]
  })
}

test "a device is awaited in each of the outages that its grace holds" {
  with_skipped("a2 b2 d2 a4 b4 d4 a6 b6 d6 e2 e4 e6", _ => {
    for device in ["d", "e"] { expect fetch_period(device, 4).status() == 201 }
    grant("d+7200 e+7200")
    expect incidents()
      == ["connection hill: a6 b6", "connection hill: a4 b4", "connection hill: a2 b2"]
    grant("d+4000 e+4000")
    expect incidents()
      == ["connection core: a2 b2 d2 e2", "connection hill: a6 b6", "connection hill: a4 b4"]
  })
}

test "a device is still awaited when the first of the files that its grace holds is fetched" {
  with_skipped("a3 a4 b3 b4 d2 d3 d4", "a<hill b<hill d<vale+7200", _ => {
    expect fetch_period("d", 2).status() == 201
    expect incident_sizes() == [("connection hill", 4, 2)]
  })
}

test "work covers and excuses the same files under a grace" {
  with_skipped("a3 a4", _ => {
    grant("a+4000")
    splice()
    expect incidents() == ["work splice: a3"] and statuses("a", 3, 4) == "missing late"
    expect plan("swap", "[a]", end_of(3), end_of(4)).status() == 201
    expect statuses("a", 3, 4) == "missing excused"
  })
}

test "a file is missing from the second that its grace is over" {
  with_skipped("a4", _ => {
    grant("a+4000")
    move_clock_to(end_of(4), seconds: 3999)
    expect statuses("a", 4, 4) == "late" and to_recover() == "" and incidents().is_empty()
    move_clock_to(end_of(4), seconds: 4000)
    expect statuses("a", 4, 4) == "missing" and to_recover() == "a4"
    expect incidents() == ["device a: a4"]
  })
}

test "however long its grace is, a file can be recovered for the last quarter of its life" {
  with_skipped("a4", _ => {
    grant("a+{each(4201, 5599, 5600, 604_800)}", retention: 5600s)
    expect statuses("a", 4, 4) == "late" and to_recover() == ""
    for seconds in [4200, 5599] {
      move_clock_to(end_of(4), seconds: seconds)
      expect statuses("a", 4, 4) == "missing"
      expect operator().get("/recovery").text_at("files.0.end") == minute(end_of(4))
    }

    move_clock_to(end_of(4), seconds: 5600)
    expect statuses("a", 4, 4) == "lost"
  })
}
