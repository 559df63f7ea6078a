// Takes devices and connections out of generated networks, and checks who's blamed for the past.
// Nothing is moved, so the first network says which connections each file came through.
import random { Rng }
import server/scenarios { move_clock }
import ./replies { ShownSuspect, all_incidents }
import ./scene { new_device_client, send, supply, window, with_server }

with scenarios

const connection_count = 6
const device_count = 8
const period_count = 4

// `path` is the device's connections from its root down, and `sent` is the periods that came.
data Device { id: Text, path: List<Text>, sent: Set<Int> }

// Each connection is known by its path. `gone` has the ids that have left the network.
data Network { paths: List<List<Text>>, devices: List<Device>, gone: Set<Text> = Set() }

fn last(path: [Text]) -> Text { path[path.size - 1] }

fn random_network(edit rng: Rng) -> Network {
  var paths: List<List<Text>> = [["c0"]], devices = List<Device>()
  for at in 1..connection_count { paths.push(paths[rng.below(at)] + ["c{at}"]) }
  for at in 0..device_count {
    var sent = Set<Int>()
    for period in 0..period_count {
      if rng.below(4) == 0 { sent.add(period) }
    }

    devices.push(Device { id: "d{at}", path: paths[rng.below(connection_count)], sent })
  }

  Network { paths, devices }
}

fn Network.remaining(self, path: [Text]) -> List<Text> { path.filter(id => not @gone.has(id)) }

// A device leaves when its own connection does.
fn Network.has(self, device: Device) -> Bool {
  not @gone.has(device.id) and not @gone.has(last(device.path))
}

fn Network.supply(self) {
  connections = @paths
    .filter(path => not @gone.has(last(path)))
    .map(path => @remaining(path).last_items(2).reversed().join("<"))
  devices = @devices.filter(it => @has(it)).map(it => "{it.id}<{last(it.path)}")
  expect supply(connections.join(" "), devices.join(" ")).status() == 204
}

// The highest connection that has two devices left, and that no file came through.
fn Network.suspect(self, device: Device, period: Int) -> ShownSuspect {
  for connection in @remaining(device.path) {
    behind = @devices.filter(it => it.path.has(connection))
    if behind.count(it => @has(it)) >= 2 and not behind.any(it => it.sent.has(period)) {
      return :connection(connection)
    }
  }

  :device(device.id)
}

fn Network.check(self, period: Int) {
  var suspects = Map<Text, ShownSuspect>()
  for incident in all_incidents(window(period * 15, period * 15 + 15)) {
    for run in incident.silences { suspects[run.device] = incident.suspect }
  }

  silent = @devices.filter(it => @has(it) and not it.sent.has(period))
  expect suspects == Map.of(silent, it => (copy it.id, @suspect(it, period)))
}

test "whatever leaves the network, a file clears the connections that it came through" (seed: u64) {
  set_time_limit(120s)
  with_server(() => {
    var rng = random.new(seed)
    var network = random_network(edit rng)
    network.supply()
    move_clock(15m * (period_count + 1))
    for device in network.devices {
      client = new_device_client(device.id)
      for period in device.sent.keys() + [-1, period_count] {
        expect send(client, period * 15, period * 15 + 15).status() == 201
      }
    }

    move_clock(1h)
    for _ in 0..4 {
      network.gone.add("d{rng.below(device_count)}")
      for _ in 0..rng.below(3) { network.gone.add("c{rng.below(connection_count)}") }

      network.supply()
      for period in 0..period_count { network.check(period) }
    }
  })
}
