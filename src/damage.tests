// Damages stored files on the server's disk, and sends them again.
import random
import tasks
import server/scenarios { TestClient, main_host, power_loss, start, wait }
import ./hill_and_vale { connections, d_alone, with_network }
import ./scene { fetch, file_path, new_device_client, operator, send, supply, with_server }

with scenarios

type Damage = cut_short | altered | deleted

// The paths of the files' copies on the disk. The library keeps one file of its own among them.
fn stored_copies() -> List<Text> {
  main_host().edit_disk(disk => {
    disk.files.keys().filter(path => path.contains("blobs/") and not path.ends_with("-kit"))
  })
}

// `at` picks the byte.
fn damage(path: Str, how: Damage, at: Size) {
  var bytes = scenarios.read_file_bytes(path) else return
  if bytes.is_empty() { return }

  place = at % bytes.size
  match how {
    :cut_short => bytes.truncate(place)
    :altered => bytes[place] ^= 1
    :deleted => return scenarios.remove_file(path)
  }

  scenarios.write_file(path, bytes)
}

fn with_device(scene: fn(TestClient)) {
  with_server(() => {
    _ = supply("east", "a<east b<east")
    scene(new_device_client("a"))
  })
}

test "a damaged file is put right by a repeat" {
  with_device(a => {
    path = file_path("a", -15, 0)
    receipt = send(a, -15, 0, "counters")
    damage(stored_copies()[0], each(Damage.all), at: 3)
    expect a.get(path).status() == 503
    expect send(a, -15, 0, "cOunters").text_at("error") == "different_file"

    wait(2m)
    repeat = each(a, operator()).put(path, "counters", :text)
    expect repeat.status() == 200 and repeat.body == receipt.body
    expect a.get(path).body == "counters"

    power_loss()
    start([])
    expect a.get(path).body == "counters"
    expect operator().get("/devices/a/files").text_at("files.0.status") == "received"
  })
}

test "a retired device's damaged file is put right only once the device is listed again" {
  with_network(d_alone, clients => {
    path = file_path("a", -15, 0)
    receipt = send(clients["a"], -15, 0)
    expect receipt.status() == 201
    damage(stored_copies()[0], :deleted, at: 0)

    expect supply(connections, "b<hill d<vale").status() == 204
    expect send(clients["a"], -15, 0).status() == 401
    expect fetch("a", -15, 0).status() == 404
    expect operator().get(path).status() == 503

    expect supply(connections, d_alone).status() == 204
    repeat = fetch("a", -15, 0)
    expect repeat.status() == 200 and repeat.body == receipt.body
    expect operator().get(path).body == "counters"
  })
}

fn content_of(number: Int) -> Text { "counters {number}" }

test "whatever was damaged, a file downloads once an upload of it has succeeded" (seed: u64) {
  set_time_limit(120s)
  with_device(a => {
    var rng = random.new(seed), receipts = Map<Int, Text>(), sound = Set<Int>()
    for _ in 0..30 {
      number = rng.below(3)
      path = file_path("a", -15 * (number + 1), -15 * number)
      var sender = if rng.below(2) == 0 { copy a } else { operator() }
      if rng.below(2) == 0 { sender = sender.with_header("idempotency-key", "{number}") }

      match rng.below(8) {
        0..=3 => {
          reply = sender.put(path, content_of(number), :text)
          expect reply.status() == if receipts.has(number) { 200 } else { 201 }
          expect reply.body == receipts.get_or_insert(number, reply.body)
          sound.add(number)
        }
        4 if receipts.has(number) => expect sender.put(path, "others", :text).status() == 409
        5..=6 => {
          for it in stored_copies() { damage(it, Damage.all[rng.below(3)], at: rng.below(100)) }
          sound.clear()
        }
        else => {
          power_loss()
          start([])
        }
      }

      for it in sound {
        expect a.get(file_path("a", -15 * (it + 1), -15 * it)).body == content_of(it)
      }

      wait(1s * rng.below(100))
    }

    for number, _ in receipts {
      expect send(a, -15 * (number + 1), -15 * number, content_of(number)).status() == 200
    }

    wait(1h)
    expect stored_copies().size == receipts.size
  })
}

test "downloads that race with repeats all get the file, and one copy is left" {
  set_time_limit(120s)
  with_device(a => {
    path = file_path("a", -15, 0)
    _ = send(a, -15, 0, "counters")
    simulate(only: [], () => {
      tasks.map_index(4, i => {
        for _ in 0..3 {
          if i < 2 {
            expect send(a, -15, 0, "counters").status() == 200
          } else {
            expect a.get(path).body == "counters"
          }
        }
      })
    })

    wait(1h)
    expect stored_copies().size == 1
  })
}

test "whatever fails during a repeat, a sound file is kept, and one copy is left" {
  set_time_limit(120s)
  with_device(a => {
    receipt = send(a, -15, 0, "counters")
    simulate(() => _ = send(a, -15, 0, "counters"))
    wait(1m)
    expect a.get(file_path("a", -15, 0)).body == "counters"
    expect send(a, -15, 0, "counters").body == receipt.body

    power_loss()
    start([])
    wait(1h)
    expect stored_copies().size == 1
  })
}
