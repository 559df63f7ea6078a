import server/scenarios { move_clock }
import ./replies { file_page, time_of_day }
import ./scene { file_path, minute, new_device_client, operator, send, supply, with_server }

with scenarios

test "a device's rhythm is learned from its own uploads" {
  with_server(() => {
    _ = supply("east", "a<east")
    a = new_device_client("a")
    expect operator().get("/devices/a").json_at("period_seconds") == "null"

    move_clock(2m)
    _ = send(a, -15, 0)
    _ = send(a, -300, -240)
    move_clock(1h)
    _ = operator().put(file_path("a", 0, 15), "fetched")

    _ = supply("west", "a<west")
    shown = operator().get("/devices/a")
    expect shown.int_at("period_seconds") == 900 and shown.int_at("delay_seconds") == 120
    expect shown.text_at("connection") == "west" and shown.int_at("retention_seconds") == 86_400
    expect shown.text_at("newest_file_end") == minute(15)
    expect a.get("/devices/a").status() == 403 and operator().get("/devices/b").status() == 404
  })
}

test "devices are listed in pages" {
  with_server(() => {
    _ = supply("east", "c<east a<east b<east")
    first = operator().get("/devices?limit=2")
    expect first.text_at("devices.0.id") == "a" and first.text_at("devices.1.id") == "b"
    second = operator().get("/devices?limit=2&cursor={first.text_at("next")}")
    expect second.text_at("devices.0.id") == "c" and second.json_at("next") == "null"
  })
}

// Each of the device's files from a minute on, as the time of day at its end and its status.
fn statuses(device: Str, from: Int) -> Text {
  files = file_page(device, "from={minute(from)}").files
  files.map(it => "{time_of_day(it.end)} {it.status}").join(", ")
}

test "a file that doesn't come is pending, late, missing and at last lost" {
  with_server(() => {
    _ = supply("east", "a<east", retention: 1h)
    expect statuses("a", -60) == ""

    move_clock(2m)
    _ = send(new_device_client("a"), -15, 0)
    expect statuses("a", -60) == "09:00 received, 09:15 pending"
    move_clock(19m)
    expect statuses("a", 0) == "09:15 late, 09:30 pending"
    move_clock(15m)
    expect statuses("a", 0) == "09:15 missing, 09:30 late, 09:45 pending"
    move_clock(40m)
    expect statuses("a", 0)
      == "09:15 lost, 09:30 missing, 09:45 missing, 10:00 late, " + "10:15 pending, 10:30 pending"
  })
}

test "a late file fills its own period, though it comes just when another is due" {
  with_server(() => {
    _ = supply("east", "a<east")
    a = new_device_client("a")
    _ = send(a, -15, 0)
    move_clock(45m)
    expect send(a, 0, 15).status() == 201
    move_clock(20m)
    expect statuses("a", 0)
      == "09:15 received_late, 09:30 missing, 09:45 missing, 10:00 late, 10:15 pending"
  })
}

test "files are listed in pages, and a retired device has only those that came" {
  with_server(() => {
    _ = supply("east", "a<east")
    a = new_device_client("a")
    _ = send(a, -15, 0)
    _ = send(a, -60, -45)
    first = operator().get("/devices/a/files?limit=3&to={minute(0)}")
    expect first.int_at("files.size") == 3 and first.text_at("next") == minute(-15)
    second = operator().get("/devices/a/files?limit=3&from={minute(-15)}&to={minute(0)}")
    expect second.int_at("files.size") == 1 and second.json_at("next") == "null"
    expect operator().get("/devices/a/files?from={minute(5)}").text_at("error") == "bad_window"

    _ = supply("east", "")
    expect statuses("a", -50) == "08:15 received_late, 09:00 received"
  })
}

test "a file is late by the period that was expected, and not by its own length" {
  with_server(() => {
    _ = supply("east", "hourly<east quarterly<east")
    (hourly, quarterly) = (new_device_client("hourly"), new_device_client("quarterly"))
    _ = send(hourly, -60, 0)
    _ = send(quarterly, -15, 0)

    // Each file is ten minutes old, which is over a quarter of the shorter period only.
    move_clock(25m)
    _ = send(hourly, 0, 15)
    expect statuses("hourly", 0).starts_with("09:15 received,")
    move_clock(45m)
    _ = send(quarterly, 0, 60)
    expect statuses("quarterly", 0).starts_with("10:00 received_late,")
  })
}
