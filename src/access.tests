import server/scenarios { count_writes_containing }
import ./scene { new_device_client, operator, supply, with_server }

with scenarios

test "a device's key signs it in, but not as an operator" {
  with_server(() => {
    _ = supply("east", "a<east b<east")
    a = new_device_client("a")
    for path in [
      "/network", "/devices", "/devices/b", "/devices/b/files", "/incidents", "/recovery",
    ] {
      expect a.get(path).status() == 403 and operator().get(path).status() == 200
    }

    expect a.put("/network", `{"connections":[],"devices":[]}`).status() == 403
    expect a.post("/devices/b/key", "").status() == 403
    expect operator().post("/devices/c/key", "").status() == 404
  })
}

test "a new key replaces the old one" {
  with_server(() => {
    _ = supply("east", "a<east")
    first = new_device_client("a")
    second = new_device_client("a")
    expect first.get("/network").status() == 401 and second.get("/network").status() == 403
  })
}

test "a key works only while its device is in the network" {
  with_server(() => {
    _ = supply("east", "a<east")
    a = new_device_client("a")
    _ = supply("east", "")
    expect a.get("/network").status() == 401
    _ = supply("east", "a<east")
    expect a.get("/network").status() == 403
  })
}

test "a key isn't written to the disk" {
  with_server(() => {
    _ = supply("east", "a<east")
    expect count_writes_containing(operator().post("/devices/a/key", "").text_at("key")) == 0
  })
}
