// What the reports say of hill and vale while parts of them are under work.
import json
import server/scenarios { move_clock }
import ./hill_and_vale {
  connections, d_alone, during, end_of, fetch_period, incidents, middle_of, send_period, splice,
  start_of, statuses, to_recover, with_skipped,
}
import ./replies { all_incidents, incident_sizes }
import ./scene {
  fetch, minute, new_device_client, operator, plan, restart, send, supply, with_server,
}

with scenarios

fn upgrade() {
  expect plan("upgrade", "[a]", middle_of(3), middle_of(5)).status() == 201
}

test "a file that was never made is excused, and is taken as usual if it comes after all" {
  with_skipped("a3 a4 a5", clients => {
    upgrade()
    expect statuses("a", 3, 5) == "missing excused missing" and to_recover() == "a3 a5"
    expect send_period(clients["a"], 4).status() == 201
    expect statuses("a", 3, 5) == "missing received_late missing"
  })
}

test "files are excused before they're due, and only for the device that's named" {
  with_skipped("", _ => {
    expect plan("next", "[a]", 0, 60).status() == 201
    expect statuses("a", 9, 13) == "excused excused excused excused pending"
    expect statuses("b", 9, 13) == "pending pending pending pending pending"
  })
}

test "a file is excused only while the work that holds it is recorded" {
  with_skipped("a4 b4", _ => {
    upgrade()
    expect to_recover() == "b4"
    expect plan("upgrade", "[b]", middle_of(3), middle_of(5)).status() == 200
    expect to_recover() == "a4"
    expect plan("upgrade", "hill", middle_of(3), middle_of(5)).status() == 200
    expect to_recover() == "a4 b4"
    expect plan("upgrade", "[a b]", end_of(4) - 31 * 24 * 60, end_of(4)).status() == 200
    expect to_recover() == ""
    expect plan("upgrade", "[a b]", end_of(3), end_of(3) + 31 * 24 * 60).status() == 200
    expect to_recover() == ""
    expect operator().delete("/work/upgrade").status() == 204
    expect to_recover() == "a4 b4"
  })
}

test "work applies again when its device comes back, and even to a file that would be lost" {
  with_skipped("a4", _ => {
    upgrade()
    _ = supply(connections, "b<hill")
    expect statuses("a", 4, 4) == ""
    _ = supply(connections, "a<vale", retention: 1m)
    expect statuses("a", 4, 4) == "excused"
  })
}

test "files that work held up are in its incident, and still to be recovered" {
  with_skipped("a3 a4 b3 b4", _ => {
    before = operator().get("/incidents").body
    expect incidents() == ["connection hill: a3-4 b3-4"]
    splice()
    for _ in 0..2 {
      expect incidents() == ["work splice: a3-4 b3-4"]
      expect incident_sizes() == [("work splice", 4, 2)]
      expect statuses("a", 3, 4) == "missing missing" and to_recover() == "a3 b3 a4 b4"
      restart()
    }

    expect operator().delete("/work/splice").status() == 204
    expect operator().get("/incidents").body == before
    expect operator().delete("/work/splice").status() == 404
  })
}

test "an overrun shows as a failure, until the work is extended" {
  with_skipped("a3 a4 a5 a6 b3 b4 b5 b6", _ => {
    splice()
    expect incidents() == ["connection hill: a5-6 b5-6", "work splice: a3-4 b3-4"]
    expect plan("splice", "hill", middle_of(3), middle_of(7)).status() == 200
    expect incidents() == ["work splice: a3-6 b3-6"]
  })
}

test "an excused file is in no incident, and those on each side of it are in the work's" {
  with_skipped("a3 a4 a5", _ => {
    upgrade()
    expect incidents() == ["work upgrade: a3 a5"]
    expect incidents("from={minute(end_of(3))}") == ["work upgrade: a5"]
    expect incidents("from={minute(end_of(3))}&to={minute(end_of(4))}").is_empty()
  })
}

test "covered files don't make a failure shared, or split a silence" {
  with_skipped("a2 a3 a4 a5 a6 b4", _ => {
    expect incidents()[0] == "connection hill: a4 b4"
    upgrade()
    expect incidents() == ["device a: a2 a6", "device b: b4", "work upgrade: a3 a5"]
    expect to_recover() == "a2 a3 b4 a5 a6"
  })
}

test "a failure isn't blamed higher because the other branch is under work, even once it's fetched" {
  with_skipped("a3 a4 b3 b4 d3 d4 e3 e4", _ => {
    expect incidents() == ["connection core: a3-4 b3-4 d3-4 e3-4"]
    splice()
    expect incidents() == ["connection vale: d3-4 e3-4", "work splice: a3-4 b3-4"]
    for (device, period) in [("a", 3), ("a", 4), ("b", 3), ("b", 4)] {
      expect fetch_period(device, period).status() == 201
    }

    expect incidents() == ["connection vale: d3-4 e3-4"]
  })
}

test "the earliest work gets a file, by the latest network" {
  with_skipped("a3 a4", _ => {
    splice()
    expect plan("early", "[a]", middle_of(4), middle_of(5)).status() == 201
    expect incidents() == ["work splice: a3-4"]
    expect operator().get("/work").text_at("work.0.id") == "early"

    _ = supply(connections, "a<vale b<hill d<vale e<vale")
    expect incidents() == ["device a: a3", "work early: a4"]

    expect plan("early", "[a]", middle_of(2), middle_of(5)).status() == 200
    expect statuses("a", 3, 4) == "excused excused"
    expect incidents().is_empty() and to_recover() == ""
  })
}

test "of work that starts together the lowest id gets a file, and work's incidents are ranked" {
  with_skipped("a2 b2 a4 d4 e6 d6", _ => {
    for (id, target, period) in [
      ("y", "core", 2),
      ("z", "[a]", 2),
      ("x", "hill", 4),
      ("w", "vale", 4),
      ("v", "[e]", 6),
    ] {
      _ = plan(id, target, middle_of(period), middle_of(period + 1))
    }

    expect incidents()
      == ["device d: d6", "work y: a2 b2", "work v: e6", "work w: d4", "work x: a4"]
    expect incidents("offset=1&limit=1") == ["work y: a2 b2"]
  })
}

test "work's ids are compared byte by byte, and its null fields are left out" {
  with_skipped("a3 b3", d_alone, _ => {
    (start, end) = (json.quote(minute(start_of(3))), json.quote(minute(end_of(4))))
    fields = `"start":` + start + `,"end":` + end + `,"connection":"hill"`
    for id in ["a", "B"] {
      created = operator().put("/work/{id}", "\{" + fields + `,"devices":null,"note":null}`)
      expect created.status() == 201
      expect created.body == `{"id":` + json.quote(id) + "," + fields + "}"
      expect operator().get("/work/{id}").body == created.body
    }

    expect operator().get("/work").text_at("work.0.id") == "B"
    expect incident_sizes() == [("work B", 2, 2)]
  })
}

test "a file falls due by its device's present delay" {
  with_server(() => {
    _ = supply(connections, "a<hill")
    a = new_device_client("a")
    move_clock(10m)
    for period in [5, 6, 8] { _ = send_period(a, period) }

    // The seventh file ended at 08:45, and so fell due at 08:55.
    move_clock(30m)
    _ = plan("before", "hill", -15, -5)
    expect incidents("to={minute(0)}") == ["device a: a7"]
    _ = plan("then", "hill", -5, -4)
    expect incidents("to={minute(0)}") == ["work then: a7"]
  })
}

test "a covered file that's only late doesn't split a silence either" {
  with_server(() => {
    _ = supply(connections, "a<hill")
    _ = send(new_device_client("a"), -60, 0)

    // The hourly files to 10:00 and 11:00 don't come, and then the period drops to five minutes.
    move_clock(150m)
    for from in [120, 125] { _ = fetch("a", from, from + 5) }
    expect all_incidents().size == 2

    _ = plan("splice", "hill", 120, 131)
    expect all_incidents().map(it => it.silences.size) == [2]
  })
}

test "a silent device counts though its only uncovered file is far from the window" {
  with_skipped("a2 a3 a4 a5 a6 a7 b2 b3 b4 b5 b6 b7", _ => {
    move_clock(1h)
    _ = plan("upgrade", "[a]", middle_of(3), end_of(7))
    expect incidents(during(7)) == ["connection hill: b7"]
    _ = plan("upgrade", "[a]", end_of(1), middle_of(6))
    expect incidents(during(2)) == ["connection hill: b2"]

    _ = plan("upgrade", "[a]", end_of(1), end_of(7))
    expect incidents(during(7)) == ["device b: b7"] and incidents(during(2)) == ["device b: b2"]
  })
}
