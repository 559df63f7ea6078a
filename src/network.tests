import server/scenarios { Reply, anonymous }
import ./scene { bearer, operator, restart, supply, with_server }

with scenarios

const empty_network = `{"connections":[],"devices":[]}`

test "a new network replaces the old one, and outlasts a crash" {
  with_server(() => {
    expect supply("core east<core", "a<east b<east").status() == 204
    expect supply("west", "b<west", retention: 1h).status() == 204
    restart()
    network = operator().get("/network")
    expect network.json_at("connections") == `[{"id":"west"}]`
    expect network.json_at("devices") == `[{"id":"b","connection":"west","retention_seconds":3600}]`
  })
}

fn problem(reply: Reply) -> Text {
  "{reply.status()} {reply.text_at("error")} {reply.text_at("field")}"
}

test "a network that isn't a tree is refused, and the reply says where" {
  with_server(() => {
    expect problem(supply("a b<b", "")) == "400 loop connections[1]"
    expect problem(supply("a a", "")) == "400 duplicate connections[1]"
    expect problem(supply("a<b", "")) == "400 unknown_parent connections[0]"
    expect problem(supply("a", "x<a x<a")) == "400 duplicate devices[1]"
    expect problem(supply("a", "x<b")) == "400 unknown_connection devices[0]"
    expect supply("a", "x<a", retention: 0s).status() == 400
    expect operator().get("/network").body == empty_network
  })
}

fn grace_of(device: Str) -> Text { operator().get("/devices/{device}").json_at("grace_seconds") }

test "a device's grace is shown, and the network can be supplied again as it's shown" {
  with_server(() => {
    expect supply("hill", "a<hill+4000 b<hill").status() == 204
    network = operator().get("/network")
    expect network.json_at("devices.0")
      == `{"id":"a","connection":"hill","retention_seconds":86400,"grace_seconds":4000}`
    expect network.json_at("devices.1")
      == `{"id":"b","connection":"hill","retention_seconds":86400}`
    expect operator().put("/network", network.body).status() == 204
    expect operator().get("/network").body == network.body

    expect grace_of("a") == "4000" and grace_of("b") == "null"
    devices = operator().get("/devices")
    expect devices.json_at("devices.0.grace_seconds") == "4000"
    expect devices.json_at("devices.1.grace_seconds") == "null"
  })
}

test "a grace is a whole number of seconds up to a week, and any other changes nothing" {
  with_server(() => {
    _ = supply("hill", "a<hill+4000 b<hill")
    before = operator().get("/network").body
    for grace in ["0", "-1", "1.5", `"60"`, "604801", "true", "[60]", "99999999999999999999"] {
      expect supply("hill vale", "b<vale+60 a<hill+{grace}").status() == 400
      expect grace_of("a") == "4000" and operator().get("/network").body == before
    }

    for grace in ["1", "604800"] {
      expect supply("hill", "a<hill+{grace}", retention: 24h * 30).status() == 204
      expect grace_of("a") == grace
    }
  })
}

test "a grace that's null or left out is taken away" {
  with_server(() => {
    _ = supply("hill", "a<hill+60 b<hill+60")
    expect supply("hill", "a<hill+null b<hill").status() == 204
    expect grace_of("a") == "null" and grace_of("b") == "null"
    expect not operator().get("/network").contains("grace_seconds")
  })
}

test "a retired device shows its last grace, until it's listed again" {
  with_server(() => {
    _ = supply("hill", "a<hill+60")
    _ = supply("vale", "")
    restart()
    expect grace_of("a") == "60"
    _ = supply("vale", "a<vale")
    expect grace_of("a") == "null"
  })
}

test "strangers can't supply or see the network" {
  with_server(() => {
    for stranger in [anonymous(), bearer("eve", "a-guess")] {
      expect stranger.put("/network", empty_network).status() == 401
      expect stranger.get("/network").status() == 401
    }
  })
}
