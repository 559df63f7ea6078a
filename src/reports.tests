import server/scenarios { move_clock }
import ./scene { file_path, minute, new_device_client, operator, send, supply, with_server }

with scenarios

test "a device's rhythm is learned from its own uploads" {
  with_server(() => {
    _ = supply("east", "a<east")
    a = new_device_client("a")
    expect operator().get("/devices/a").json_at("period_seconds") == "null"

    move_clock(2m)
    _ = send(a, -15, 0)
    _ = send(a, -300, -240)
    move_clock(1h)
    _ = operator().put(file_path("a", 0, 15), "recovered by hand")

    _ = supply("west", "a<west")
    shown = operator().get("/devices/a")
    expect shown.int_at("period_seconds") == 900 and shown.int_at("delay_seconds") == 120
    expect shown.text_at("newest_file_end") == minute(15)
    expect a.get("/devices/a").status() == 403 and operator().get("/devices/b").status() == 404
  })
}

test "devices are listed in pages" {
  with_server(() => {
    _ = supply("east", "c<east a<east b<east")
    first = operator().get("/devices?limit=2")
    expect first.text_at("devices.0.id") == "a" and first.text_at("devices.1.id") == "b"
    second = operator().get("/devices?limit=2&cursor={first.text_at("next")}")
    expect second.text_at("devices.0.id") == "c" and second.json_at("next") == "null"
  })
}
