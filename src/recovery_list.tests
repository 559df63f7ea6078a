import server/scenarios { Reply, move_clock }
import ./scene { file_path, minute, new_device_client, operator, send, with_server }

with scenarios

// Each file as its device, and the times of day at which it ends and is overwritten.
fn urgent(page: Reply) -> List<Text> {
  List.filled_by(page.int_at("files.size"), i => {
    end = page.text_at("files.{i}.end")
    overwritten = page.text_at("files.{i}.overwritten_at")
    "{page.text_at("files.{i}.device")} {end[11..16]} {overwritten[11..16]}"
  })
}

const short_and_long_memories: Text = `{"connections":[{"id":"east"}],"devices":[`
  + `{"id":"long","connection":"east","retention_seconds":4800},`
  + `{"id":"short","connection":"east","retention_seconds":3600}]}`

test "the recovery list goes by when a file is overwritten, and not by its age" {
  with_server(() => {
    _ = operator().put("/network", short_and_long_memories)
    for id in ["long", "short"] { _ = send(new_device_client(id), -15, 0) }
    move_clock(30m)
    expect operator().get("/recovery").int_at("total") == 0

    move_clock(20m)
    first = operator().get("/recovery?limit=3")
    expect urgent(first) == ["short 09:15 10:15", "short 09:30 10:30", "long 09:15 10:35"]
    expect first.int_at("total") == 4 and first.text_at("files.0.start") == minute(0)

    // Recovering a file doesn't move the next page.
    expect operator().put(file_path("short", 15, 30), "by hand").status() == 201
    second = operator().get("/recovery?cursor={first.text_at("next")}")
    expect urgent(second) == ["long 09:30 10:50"] and second.json_at("next") == "null"

    // By 10:16, one has been overwritten.
    move_clock(26m)
    expect urgent(operator().get("/recovery?limit=2")) == ["long 09:15 10:35", "short 09:45 10:45"]
    expect operator().get("/recovery?cursor=nonsense").status() == 400
  })
}
