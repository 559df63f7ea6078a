// The routes by which operators supply the network.
import error
import json { Json }
import server/http { Request, Response }
import server/rules
import server/verbs { Verbs }
import ./access { Operator }
import ./gap
import ./name { Name }
import ./state { Device, Link, State, database }
import ./status { Grace, Retention }
import ./tree { Connection, Flaw, Tree }

pub fn add_routes(edit router: http.Router<Text>) {
  router.with(http.Options { max_body: 64 << 20, cpu: 5s, memory: 1 << 30 }, group => {
    group.write("PUT /network", replace_network)
    group.read("GET /network", show_network)
  })
}

data ListedDevice {
  id: Name,
  connection: Name,
  retention_seconds: Retention,
  grace_seconds: Grace?,
}

type Connections = List<Connection> where it.size <= 50_000
type Devices = List<ListedDevice> where it.size <= 50_000

data Network is Json { connections: Connections, devices: Devices }

fn show_network(_: Operator, request: Request) -> Network {
  database.read(request, state => {
    devices = state.devices.all().to_list().filter_map(((id, device)) => {
      ListedDevice {
        id,
        connection: try device.connection,
        retention_seconds: device.retention,
        grace_seconds: device.grace,
      }
    })

    Network { connections: state.list_connections(), devices }
  })
}

fn replace_network(operator: Operator, request: Request, network: Network) -> Response {
  request.compute(() => check(network))
  database.write(request, rules.staff(operator), (state, _) => {
    retire_unlisted_devices(edit state, network)
    replace_connections(edit state, network.connections)
    for device in network.devices { place_device(edit state, device) }

    http.empty(204)
  })
}

fn check(network: Network) {
  tree = Tree.of(network.connections) catch flaw { fail refusal(flaw) }
  var ids = Set<Text>()
  for at, device in network.devices {
    if ids.has(device.id) {
      failure = error.bad_request("is listed twice", code: "duplicate")
      fail error.with_field(failure, "devices[{at}]")
    }

    if tree.position(device.connection) is none {
      failure = error.bad_request("has a connection that isn't listed", code: "unknown_connection")
      fail error.with_field(failure, "devices[{at}]")
    }

    ids.add(device.id)
  }
}

fn refusal(flaw: Flaw) -> error.Error {
  failure = match flaw.problem {
    :duplicate => error.bad_request("is listed twice", code: "duplicate")
    :unknown_parent => error.bad_request("has a parent that isn't listed", code: "unknown_parent")
    :in_loop => error.bad_request("doesn't lead to a root", code: "loop")
    :too_deep => error.bad_request("is more than 100 levels deep", code: "too_deep")
  }

  error.with_field(failure, "connections[{flaw.at}]")
}

// This reads the old tree, so it has to come before the connections are replaced.
fn retire_unlisted_devices(edit state: State, network: Network) {
  tree = state.tree()
  remaining = tree.nearest_among(Set.of(network.connections.map<Text>(it => it.id)))
  listed = Set.of(network.devices.map<Text>(device => device.id))
  for (id, device) in state.devices.all().to_list() {
    if listed.has(id) { continue }

    connection = device.last_connection() else continue
    at = tree.position(connection) else panic("a device's connection is in the tree")
    retired = Device { ..device, connection: none, retired_from: remaining[at] }
    if retired != device { state.devices.put(id, retired) }
  }
}

// Writes only the rows that differ, since most of a network stays the same.
fn replace_connections(edit state: State, connections: [Connection]) {
  listed = Set.of(connections.map<Text>(connection => connection.id))
  for id in state.connections.all().keys() {
    if not listed.has(id) { state.connections.remove(id) }
  }

  for connection in connections {
    link = Link { parent: connection.parent }
    if state.connections.get(connection.id) != link { state.connections.put(connection.id, link) }
  }
}

fn place_device(edit state: State, listed: ListedDevice) {
  // The device gets its new place, retention and grace, and keeps its key and what's been learned.
  claim state.devices.row(listed.id) is some(placed)
    and placed.connection == listed.connection
    and placed.retention == listed.retention_seconds
    and placed.grace == listed.grace_seconds
    and placed.key_hash == (old state).devices.row(listed.id)?.key_hash
    and placed.habits == (old state).devices.row(listed.id)?.habits

  connection = listed.connection
  retention = listed.retention_seconds
  grace = listed.grace_seconds
  match state.devices.get(listed.id) {
    none => {
      state.devices.insert(listed.id, Device { connection, retention, grace })
      state.add_gap(listed.id, gap.all_time)
    }
    some(device) => {
      placed = Device { ..device, connection, retention, grace, retired_from: none }
      if placed != device { state.devices.put(listed.id, placed) }
    }
  }
}
