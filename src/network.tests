import server/scenarios { anonymous, stored_rows }
import ./scene { bearer, operator, with_server }

with scenarios

test "a new network replaces the old one" {
  with_server(() => {
    first = `{"connections":[{"id":"core"},{"id":"east","parent":"core"}]}`
    expect operator().put("/network", first).status() == 204
    expect stored_rows("connections").size == 2
    expect operator().put("/network", `{"connections":[{"id":"west"}]}`).status() == 204
    expect stored_rows("connections").size == 1
  })
}

test "a network that isn't a tree is refused, and the reply says where" {
  with_server(() => {
    reply = operator().put("/network", `{"connections":[{"id":"a"},{"id":"b","parent":"b"}]}`)
    expect reply.status() == 400
    expect reply.text_at("error") == "loop" and reply.text_at("field") == "connections[1]"
    expect stored_rows("connections").is_empty()
  })
}

test "strangers can't supply a network" {
  with_server(() => {
    expect anonymous().put("/network", `{"connections":[]}`).status() == 401
    expect bearer("eve", "a-guess").put("/network", `{"connections":[]}`).status() == 401
  })
}
