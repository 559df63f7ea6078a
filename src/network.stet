// The routes by which operators supply the network.
import error
import json { Json }
import server/http { Request, Response }
import server/rules
import server/verbs { Verbs }
import ./access { Operator }
import ./state { Link, State, database }
import ./tree { Connection, Flaw, Tree }

pub fn add_routes(edit router: http.Router<Text>) {
  router.with(http.Options { max_body: 32 << 20, cpu: 5s }, group => {
    group.write("PUT /network", replace_network)
  })
}

type Connections = List<Connection> where it.size <= 50_000

data Network is Json { connections: Connections }

fn replace_network(operator: Operator, request: Request, network: Network) -> Response {
  request.compute(() => check(network))
  database.write(request, rules.staff(operator), (state, _) => {
    replace_connections(edit state, network.connections)
    http.empty(204)
  })
}

fn check(network: Network) {
  _ = Tree.of(network.connections) catch flaw { fail refusal(flaw) }
}

fn refusal(flaw: Flaw) -> error.Error {
  failure = match flaw.problem {
    :duplicate => error.bad_request("is listed twice", code: "duplicate")
    :unknown_parent => error.bad_request("has a parent that isn't listed", code: "unknown_parent")
    :in_loop => error.bad_request("doesn't lead to a root", code: "loop")
    :too_deep => error.bad_request("is more than 100 levels deep", code: "too_deep")
  }

  error.with_field(failure, "connections[{flaw.at}]")
}

// Writes only the rows that differ, since most of a network stays the same.
fn replace_connections(edit state: State, connections: [Connection]) {
  listed = Set.of(connections.map<Text>(connection => connection.id))
  for id in state.connections.all().keys() {
    if not listed.has(id) { state.connections.remove(id) }
  }

  for connection in connections {
    link = Link { parent: connection.parent }
    if state.connections.get(connection.id) != link { state.connections.put(connection.id, link) }
  }
}
