// Supplies networks that have nothing to do with one another, with files sent in between, and looks
// only for the harm: blame on a connection for a period whose file came through it.
import random { Rng }
import server/scenarios { move_clock }
import ./replies { all_incidents }
import ./scene { new_device_client, send, supply, window, with_server }

with scenarios

const connection_count = 5
const device_count = 6
const period_count = 6

// Supplies some of the connections and devices, arranged in any way. Returns the connections that
// each of those devices is behind.
fn supply_any(edit rng: Rng) -> Map<Text, List<Text>> {
  var ids = List.filled_by(connection_count, at => "c{at}"), paths = List<List<Text>>()
  rng.shuffle(edit ids)
  for at, id in ids.first_items(2 + rng.below(connection_count - 1)) {
    above: List<Text> = if at == 0 or rng.below(3) == 0 { [] } else { paths[rng.below(at)] }
    paths.push([id] + above)
  }

  var behind = Map<Text, List<Text>>()
  for at in 0..device_count {
    if rng.below(6) > 0 { behind["d{at}"] = paths[rng.below(paths.size)] }
  }

  connections = paths.map(path => path.first_items(2).join("<"))
  devices = behind.map((id, path) => "{id}<{path[0]}")
  expect supply(connections.join(" "), devices.join(" ")).status() == 204
  behind
}

fn blamed_connections(period: Int) -> List<Text> {
  all_incidents(window(period * 15, period * 15 + 15))
    .filter(it => it.suspect is :connection(_))
    .map(it => it.suspect.id())
}

test "whatever networks follow, a connection isn't blamed for a file's period" (seed: u64) {
  set_time_limit(120s)
  with_server(() => {
    var rng = random.new(seed), worked = Set<(Text, Int)>()
    move_clock(3h)
    for _ in 0..5 {
      behind = supply_any(edit rng)
      for period in 0..period_count {
        for connection in blamed_connections(period) { expect not worked.has((connection, period)) }
      }

      for id, path in behind {
        device = new_device_client(id)
        for period in [-1, rng.below(3 * period_count)] {
          if period >= period_count { continue }

          expect send(device, period * 15, period * 15 + 15).status() is 200 | 201
          for connection in path { worked.add((connection, period)) }
        }
      }
    }
  })
}
