import server/scenarios { Reply, move_clock }
import ./scene { file_path, minute, new_device_client, operator, send, supply, with_server }

with scenarios

// Each file as its device, and the times of day at which it ends and is overwritten.
fn urgent(page: Reply) -> List<Text> {
  List.filled_by(page.int_at("files.size"), i => {
    end = page.text_at("files.{i}.end")
    overwritten = page.text_at("files.{i}.overwritten_at")
    "{page.text_at("files.{i}.device")} {end[11..16]} {overwritten[11..16]}"
  })
}

const short_and_long_memories: Text = `{"connections":[{"id":"east"}],"devices":[`
  + `{"id":"long","connection":"east","retention_seconds":4800},`
  + `{"id":"short","connection":"east","retention_seconds":3600}]}`

test "the recovery list goes by when a file is overwritten, and not by its age" {
  with_server(() => {
    _ = operator().put("/network", short_and_long_memories)
    for id in ["long", "short"] { _ = send(new_device_client(id), -15, 0) }
    move_clock(30m)
    expect operator().get("/recovery").int_at("total") == 0

    move_clock(20m)
    first = operator().get("/recovery?limit=3")
    expect urgent(first) == ["short 09:15 10:15", "short 09:30 10:30", "long 09:15 10:35"]
    expect first.int_at("total") == 4 and first.text_at("files.0.start") == minute(0)

    // Recovering a file doesn't move the next page.
    expect operator().put(file_path("short", 15, 30), "by hand").status() == 201
    second = operator().get("/recovery?cursor={first.text_at("next")}")
    expect urgent(second) == ["long 09:30 10:50"] and second.json_at("next") == "null"

    // By 10:16, one has been overwritten.
    move_clock(26m)
    expect urgent(operator().get("/recovery?limit=2")) == ["long 09:15 10:35", "short 09:45 10:45"]
    expect operator().get("/recovery?cursor=nonsense").status() == 400
  })
}

test "a new retention reorders the list, though no device has moved" {
  with_server(() => {
    _ = operator().put("/network", short_and_long_memories)
    for id in ["long", "short"] { _ = send(new_device_client(id), -15, 0) }
    move_clock(35m)
    expect urgent(operator().get("/recovery")) == ["short 09:15 10:15", "long 09:15 10:35"]

    _ = operator().put("/network", short_and_long_memories.replace("3600", "7200"))
    expect urgent(operator().get("/recovery")) == ["long 09:15 10:35", "short 09:15 11:15"]
  })
}

test "a retired device's files are off the list until it comes back" {
  with_server(() => {
    _ = supply("east", "a<east b<east", retention: 2h)
    for id in ["a", "b"] { _ = send(new_device_client(id), -15, 0) }
    _ = supply("east", "b<east", retention: 2h)
    move_clock(35m)
    page = operator().get("/recovery")
    expect urgent(page) == ["b 09:15 11:15"] and page.int_at("total") == 1

    _ = supply("east", "a<east b<east", retention: 2h)
    expect urgent(operator().get("/recovery")) == ["a 09:15 11:15", "b 09:15 11:15"]
  })
}

test "a file is missing by the deadlines of its own period, and not the device's new one" {
  with_server(() => {
    _ = supply("east", "a<east", retention: 4h)

    // The file from 08:00 to 09:00 is skipped, and then the period drops to five minutes.
    move_clock(20m)
    for (from, to) in [(-180, -120), (-120, -60), (0, 5), (5, 10)] {
      expect operator().put(file_path("a", from, to), "counters").status() == 201
    }

    files = "/devices/a/files?from={minute(-60)}"
    expect operator().get("/devices/a").int_at("period_seconds") == 300
    expect operator().get(files).text_at("files.0.status") == "late"
    expect urgent(operator().get("/recovery")).is_empty()

    move_clock(55m)
    expect operator().get(files).text_at("files.0.status") == "missing"
    expect urgent(operator().get("/recovery?limit=1")) == ["a 09:00 13:00"]
  })
}
