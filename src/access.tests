import server/access_test { Customer }
import server/request_search
import server/scenarios { anonymous, count_writes_containing }
import server/two_worlds
import ./scene { file_path, minute, new_device_client, operator, plan, send, supply, with_server }

with scenarios

test "a device's key signs it in, but not as an operator" {
  with_server(() => {
    _ = supply("east", "a<east b<east")
    a = new_device_client("a")
    for path in [
      "/network", "/devices", "/devices/b", "/devices/b/files", "/incidents", "/recovery",
    ] {
      expect a.get(path).status() == 403 and operator().get(path).status() == 200
    }

    expect a.put("/network", `{"connections":[],"devices":[]}`).status() == 403
    expect a.post("/devices/b/key", "").status() == 403
    expect operator().post("/devices/c/key", "").status() == 404
  })
}

test "a new key replaces the old one" {
  with_server(() => {
    _ = supply("east", "a<east")
    first = new_device_client("a")
    second = new_device_client("a")
    expect first.get("/network").status() == 401 and second.get("/network").status() == 403
  })
}

test "a key works only while its device is in the network" {
  with_server(() => {
    _ = supply("east", "a<east")
    a = new_device_client("a")
    _ = supply("east", "")
    expect a.get("/network").status() == 401
    expect operator().post("/devices/a/key", "").status() == 404
    _ = supply("east", "a<east")
    expect a.get("/network").status() == 403
  })
}

test "a key isn't written to the disk" {
  with_server(() => {
    _ = supply("east", "a<east")
    expect count_writes_containing(operator().post("/devices/a/key", "").text_at("key")) == 0
  })
}

fn supply_a_device_for_each_name() {
  _ = supply("core east<core", access_test.names.map(name => "{name}<east+60").join(" "))
}

fn with_a_device_for_each_name(scene: fn()) {
  with_server(() => {
    supply_a_device_for_each_name()
    scene()
  })
}

fn set_up_device(name: Str) -> Customer {
  supply_a_device_for_each_name()  // The tests vary only the requests that are made here.
  device = new_device_client(name)
  _ = send(device, -15, 0, "{name}'s counters")
  _ = device.get(file_path(name, -15, 0))
  window = "from={minute(-60)}&to={minute(60)}"
  for path in ["/devices/{name}/files?{window}", "/incidents?{window}", "/recovery?cursor=0:a"] {
    expect operator().get(path).status() == 200
  }

  for target in ["east", "[{access_test.names.first_items(2).join(" ")}]"] {
    expect plan("{name}-work", target, 0, 60).status() is 200 | 201
  }

  Customer {
    people: [device],
    staff: [operator()],
    staff_only: [
      "/network", "/devices", "/devices/:device", "/devices/:device/key", "/devices/:device/files",
      "/incidents", "/recovery", "/work", "/work/:id",
    ],
  }
}

test "every route keeps devices apart" {
  set_time_limit(5m)
  access_test.run(with_a_device_for_each_name, set_up_device)
}

test "no request breaks a rule or gets a 500" (seed: request_search.Seed) {
  set_time_limit(5m)
  request_search.run(with_a_device_for_each_name, seed, set_up_device)
}

// Both worlds have a file, since its owner's downloads take time, and with a file in only one the
// replies' dates would differ. The next test is about whether there's a file at all.
test "nothing that a device is sent depends on what's in another's file" {
  set_time_limit(5m)
  two_worlds.run(with_server, worlds => {
    _ = supply("east", "a<east b<east")
    (a, b) = (new_device_client("a"), new_device_client("b"))
    _ = worlds.secretly_either(
      owner: a,
      outsiders: [b, anonymous()],
      () => send(a, -15, 0, "secret"),
      () => send(a, -15, 0, "something else"),
    )

    // It guesses the contents, both for its own file and for the other's.
    _ = send(b, -15, 0, "secret")
    _ = b.put(file_path("a", -15, 0), "secret", :text)
    worlds.also_get([file_path("a", -15, 0), file_path("b", -15, 0)])
  })
}

test "a device is refused in the same words, whether or not the other's file or device exists" {
  with_server(() => {
    _ = supply("east", "a<east b<east")
    _ = send(new_device_client("a"), -15, 0, "secret")
    b = new_device_client("b")
    for (device, from, to) in [("a", -15, 0), ("a", -20, -5), ("a", -30, -15), ("nobody", -15, 0)] {
      path = file_path(device, from, to)
      for reply in [b.get(path), b.put(path, "secret", :text)] {
        expect reply.status() == 403
        expect reply.body == `{"error":"forbidden","message":"the request was refused"}`
      }
    }
  })
}
