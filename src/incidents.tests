import server/scenarios { TestClient, move_clock }
import ./hill_and_vale { d_alone, end_of, start_of, with_network }
import ./replies { incident_page, incident_sizes, minutes, missing_files, time_of_day }
import ./scene { fetch, minute, new_device_client, operator, send, supply, with_server }

with scenarios

const connections = "core east<core west<core hill<east lake<east"

// Each incident as its suspect, its times of day and its number of files.
fn incidents(query: Str = "") -> List<Text> {
  incident_page(query).incidents.map(it => {
    "{it.suspect.label()} {time_of_day(it.start)}-{time_of_day(it.end)} x{it.files}"
  })
}

// All four devices send at 09:00. Then only `w` does, and the scene begins at 09:50.
fn with_east_down(scene: fn([TestClient])) {
  with_server(() => {
    _ = supply(connections, "h1<hill h2<hill l<lake w<west")
    devices = ["h1", "h2", "l", "w"].map(id => new_device_client(id))
    for device in devices { _ = send(device, -15, 0) }
    for end in [15, 30, 45] {
      move_clock(15m)
      _ = send(devices[3], end - 15, end)
      if end == 30 { expect incidents().is_empty() }  // The others are only late so far.
    }

    move_clock(5m)
    scene(devices)
  })
}

test "silences are grouped under the highest connection with no uploads" {
  with_east_down(devices => {
    expect incidents() == ["connection east 09:00-09:30 x6"]
    expect incident_page().incidents[0].devices == 3

    // This is how it's sent.
    reply = operator().get("/incidents")
    expect reply.json_at("incidents.0.suspect") == `{"connection":"east"}`
    expect reply.json_at("incidents.0.silences.2")
      == `{"device":"l","start":"2027-03-01T09:00:00Z","end":"2027-03-01T09:30:00Z","files":2}`
    expect devices[0].get("/incidents").status() == 403
  })
}

test "a late file clears its connections for its own period, and for no other" {
  with_east_down(devices => {
    _ = send(devices[2], 0, 15)
    expect incidents() == ["connection east 09:15-09:30 x3", "connection hill 09:00-09:15 x2"]

    _ = send(devices[0], 0, 15)
    expect incidents() == ["connection east 09:15-09:30 x3", "device h2 09:00-09:15 x1"]
    expect incidents("offset=1") == ["device h2 09:00-09:15 x1"]
    expect incidents("limit=1").size == 1 and incidents("offset=9").is_empty()
    expect incident_page("limit=1").total == 2
  })
}

test "a window picks the files that overlap it" {
  with_east_down(_ => {
    expect incidents("from={minute(20)}&to={minute(21)}") == ["connection east 09:15-09:30 x3"]
    expect incidents("to={minute(0)}").is_empty()
  })
}

test "the latest network decides" {
  with_east_down(_ => {
    _ = supply(connections, "h1<hill h2<hill w<lake")
    expect incidents() == ["connection hill 09:00-09:30 x4"]
  })
}

test "blame stays low until the other branch's longer file is missing too" {
  with_server(() => {
    _ = supply(connections, "h1<hill h2<hill w<west")
    for id in ["h1", "h2"] { _ = send(new_device_client(id), -15, 0) }
    _ = send(new_device_client("w"), -60, 0)

    // `w`'s next file ends at 10:00, so it's late from 10:15 and missing from 11:15.
    move_clock(50m)
    expect incidents() == ["connection east 09:00-09:30 x4"]
    move_clock(84m)
    expect incidents() == ["connection east 09:00-10:45 x14"]
    move_clock(1m)
    expect incidents() == ["connection core 09:00-10:45 x15"]
  })
}

test "a silent device counts though its missing files are all before the window" {
  with_server(() => {
    _ = supply("hill", "quarterly<hill daily<hill", retention: 240h)
    _ = send(new_device_client("quarterly"), -15, 0)
    _ = send(new_device_client("daily"), -24 * 60, 0)

    // A daily file is missing 30 hours after it ends, by when it's out of the usual window.
    move_clock(60h)
    expect incidents("from={minute(0)}") == ["connection hill 09:00-20:30 x239"]
    expect incidents() == ["connection hill 21:00-20:30 x94"]
  })
}

test "a connection that stays down after a wider outage is blamed, whatever the window" {
  with_server(() => {
    _ = supply("core hill<core", "quarterly<hill daily<hill w<core", retention: 240h)
    _ = send(new_device_client("quarterly"), -15, 0)
    _ = send(new_device_client("daily"), -24 * 60, 0)
    w = new_device_client("w")
    _ = send(w, -24 * 60, 0)

    // Everything is down for a day, and then only the hill. The daily device's one missing file is
    // from that first day.
    move_clock(60h)
    _ = send(w, 24 * 60, 48 * 60)
    expect incidents() == ["connection hill 21:00-20:30 x94"]
    expect incidents("from={minute(0)}")
      == ["connection core 09:00-09:00 x98", "connection hill 09:00-20:30 x142"]
  })
}

test "a file still clears its connections once its device is retired" {
  with_east_down(devices => {
    for end in [15, 30] { _ = send(devices[2], end - 15, end) }
    expect incidents() == ["connection hill 09:00-09:30 x4"]

    // `l`'s files came through the east, even if the lake is closed too.
    _ = supply(connections, "h1<hill h2<hill w<west")
    expect incidents() == ["connection hill 09:00-09:30 x4"]
    _ = supply("core east<core west<core hill<east", "h1<hill h2<hill w<west")
    expect incidents() == ["connection hill 09:00-09:30 x4"]
  })
}

test "files that a restart cut short don't raise an alarm for the next period" {
  with_server(() => {
    _ = supply("hill", "a<hill b<hill")
    for id in ["a", "b"] {
      device = new_device_client(id)

      // The power is off from 08:49 to 08:55.
      for (from, to) in [(-60, -45), (-45, -30), (-30, -15), (-15, -11), (-5, 0)] {
        _ = send(device, from, to)
      }
    }

    move_clock(14m)
    expect incidents("from={minute(0)}").is_empty()
    expect operator().get("/devices/a").int_at("period_seconds") == 900

    // Only those six minutes are missing.
    expect missing_files().map(it => (minutes(it.start), minutes(it.end))) == [(-11, -5), (-11, -5)]
  })
}

test "a period that ends a second early leaves a missing file of that second" {
  with_network(d_alone, clients => {
    last_second = minute(end_of(3), seconds: -1)
    for id, client in clients {
      for period in 1..=8 {
        end = if period == 3 and id != "d" { last_second } else { minute(end_of(period)) }
        path = "/devices/{id}/files/{minute(start_of(period))}/{end}"
        expect client.put(path, "counters", :text).status() == 201
      }
    }

    missing = missing_files()
    expect missing.map(it => it.device) == ["a", "b"]
    expect missing.all(it => it.start == last_second and it.end == minute(end_of(3)))
    expect incident_sizes() == [("connection hill", 2, 2)]
  })
}

test "a file that's fetched early is awaited, and then silent from when it would be missing" {
  with_server(() => {
    _ = supply(connections, "h1<hill h2<hill w<west")
    for id in ["h1", "h2"] { _ = send(new_device_client(id), -15, 0) }
    _ = send(new_device_client("w"), -60, 0)

    // `w`'s file would have been missing from 11:15.
    move_clock(60m)
    expect fetch("w", 0, 60).status() == 201
    move_clock(74m)
    expect incidents() == ["connection east 09:00-10:45 x14"]
    move_clock(1m)
    expect incidents() == ["connection core 09:00-10:45 x14"]
  })
}

test "a fetched file counts though it's far outside the window" {
  with_server(() => {
    _ = supply("hill", "quarterly<hill daily<hill", retention: 240h)
    _ = send(new_device_client("quarterly"), -15, 0)
    _ = send(new_device_client("daily"), -24 * 60, 0)
    move_clock(60h)
    expect fetch("daily", 0, 24 * 60).status() == 201
    expect fetch("quarterly", 30 * 60, 30 * 60 + 15).status() == 201
    expect incidents() == ["connection hill 21:00-20:30 x94"]
  })
}

test "one device's silence stays one incident as files are fetched from the middle of it" {
  with_server(() => {
    _ = supply("hill", "a<hill")
    a = new_device_client("a")
    _ = send(a, -15, 0)
    move_clock(2h)
    expect fetch("a", 15, 30).status() == 201
    expect fetch("a", 45, 50).status() == 201
    expect fetch("a", 50, 60).status() == 201
    _ = send(a, 90, 105)
    expect incidents() == ["device a 09:00-10:30 x4"]

    // A file of its own does end a silence.
    expect send(a, 15, 30).status() == 200
    expect incidents() == ["device a 09:30-10:30 x3", "device a 09:00-09:15 x1"]
  })
}
