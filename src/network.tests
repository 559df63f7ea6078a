import server/scenarios { Reply, anonymous, kill, start }
import ./scene { bearer, operator, supply, with_server }

with scenarios

const empty_network = `{"connections":[],"devices":[]}`

test "a new network replaces the old one, and outlasts a crash" {
  with_server(() => {
    expect supply("core east<core", "a<east b<east").status() == 204
    expect supply("west", "b<west", retention: 1h).status() == 204
    kill()
    start([])
    network = operator().get("/network")
    expect network.json_at("connections") == `[{"id":"west"}]`
    expect network.json_at("devices") == `[{"id":"b","connection":"west","retention_seconds":3600}]`
  })
}

fn problem(reply: Reply) -> Text {
  "{reply.status()} {reply.text_at("error")} {reply.text_at("field")}"
}

test "a network that isn't a tree is refused, and the reply says where" {
  with_server(() => {
    expect problem(supply("a b<b", "")) == "400 loop connections[1]"
    expect problem(supply("a a", "")) == "400 duplicate connections[1]"
    expect problem(supply("a<b", "")) == "400 unknown_parent connections[0]"
    expect problem(supply("a", "x<a x<a")) == "400 duplicate devices[1]"
    expect problem(supply("a", "x<b")) == "400 unknown_connection devices[0]"
    expect supply("a", "x<a", retention: 0s).status() == 400
    expect operator().get("/network").body == empty_network
  })
}

test "strangers can't supply or see the network" {
  with_server(() => {
    for stranger in [anonymous(), bearer("eve", "a-guess")] {
      expect stranger.put("/network", empty_network).status() == 401
      expect stranger.get("/network").status() == 401
    }
  })
}
