import json
import tasks
import server/scenarios { Reply, power_loss, start }
import ./scene { new_device_client, operator, plan, supply, with_server }

with scenarios

fn with_network(scene: fn()) {
  with_server(() => {
    _ = supply("core hill<core", "a<hill b<hill gone<hill")
    _ = supply("core hill<core", "a<hill b<hill")
    scene()
  })
}

const times: Text = `"start":"2027-03-01T09:00:00Z","end":"2027-03-01T10:00:00Z"`

fn put(id: Str, fields: Str) -> Reply { operator().put("/work/{id}", "\{{fields}}") }

test "work is recorded, replaced and deleted, and outlasts a power failure and a new network" {
  with_network(() => {
    on_hill = times + `,"note":"Splicing","connection":"hill"`
    created = put("w", on_hill)
    expect created.status() == 201 and created.body == `{"id":"w",` + on_hill + "}"
    expect operator().get("/work/w").body == created.body

    on_devices = times + `,"devices":["b","a"]`
    expect put("w", on_devices).status() == 200
    _ = supply("east", "")
    power_loss()
    start([])
    expect operator().get("/work/w").body == `{"id":"w",` + on_devices + "}"

    expect operator().delete("/work/w").status() == 204
    for id in ["w", "not%20an%20id", "w".repeat(4000)] {
      expect operator().get("/work/{id}").status() == 404
      expect operator().delete("/work/{id}").status() == 404
    }

    expect operator().get("/work").body == `{"total":0,"work":[]}`
  })
}

fn on_hill_until(end: Str) -> Text {
  `"connection":"hill","start":"2027-03-01T00:00:00Z","end":` + json.quote(end)
}

fn with_note(characters: Size) -> Text {
  times + `,"connection":"hill","note":` + json.quote("é".repeat(characters))
}

test "a replacement that's refused leaves the work as it was" {
  with_network(() => {
    recorded = plan("splice", "hill", 0, 60).body
    for fields in [
      times + `,"connection":"hill","devices":["a"]`,
      times + `,"connection":"hill","devices":[]`,
      times,
      times + `,"devices":[]`,
      times + `,"devices":["a","a"]`,
      times + `,"devices":["a","hill"]`,
      times + `,"devices":["gone"]`,
      times + `,"connection":"moor"`,
      times + `,"connection":"a"`,
      times + `,"connection":"hill","crew":4`,
      `"connection":"hill","start":"2027-03-01T00:00:00Z"`,
      on_hill_until("2027-03-01T00:00:00Z"),
      on_hill_until("2027-02-28T23:59:59Z"),
      on_hill_until("2027-04-01T00:00:01Z"),
      on_hill_until("2027-03-01T00:00:01.5Z"),
      with_note(1001),
    ] {
      expect put("splice", fields).status() == 400
      expect operator().get("/work/splice").body == recorded
    }

    for id in [".w", "a%20b", "w".repeat(201)] { expect plan(id, "hill", 0, 60).status() == 400 }
    expect operator().get("/work").int_at("total") == 1
  })
}

test "work may be at each of its limits" {
  with_network(() => {
    expect put("shortest", on_hill_until("2027-03-01T00:00:01Z")).status() == 201
    expect put("longest", on_hill_until("2027-04-01T00:00:00Z")).status() == 201
    expect put("w".repeat(200), with_note(1000)).status() == 201
  })
}

test "only an operator may see or change work" {
  with_network(() => {
    recorded = plan("splice", "hill", 0, 60).body
    a = new_device_client("a")
    expect a.put("/work/splice", "\{{times},\"devices\":[\"a\"]}").status() == 403
    expect a.get("/work/splice").status() == 403 and a.get("/work").status() == 403
    expect a.delete("/work/splice").status() == 403
    expect operator().get("/work/splice").body == recorded
  })
}

fn listed(query: Str) -> List<Text> {
  reply = operator().get("/work?{query}")
  expect reply.int_at("total") == 5
  List.filled_by(reply.int_at("work.size"), i => reply.text_at("work.{i}.id"))
}

test "work is listed with the latest start first, and then by id" {
  with_network(() => {
    for (id, from) in [("w9", 0), ("old", 30), ("w10", 0), ("next", 15), ("w1", 0), ("old", -15)] {
      _ = plan(id, "hill", from, 60)
    }

    expect listed("") == ["next", "w1", "w10", "w9", "old"]
    expect listed("offset=1&limit=2") == ["w1", "w10"]
    expect listed("offset=5").is_empty() and listed("offset=99").is_empty()
    expect operator().get("/work").json_at("work.0") == operator().get("/work/next").body
    expect operator().get("/work?limit=1001").status() == 400
  })
}

test "of those who record one id at the same time, one creates it and the others replace it" {
  set_time_limit(120s)
  with_network(() => {
    replies =
      simulate(only: [], () => tasks.map(["hill", "[a]", "[a b]"], it => plan("w", it, 0, 60)))
    expect replies.map(it => it.status()).sorted() == [200, 200, 201]
    shown = operator().get("/work/w").body
    expect replies.any(it => it.status() == 200 and it.body == shown)
  })
}
