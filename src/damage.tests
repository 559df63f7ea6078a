// Damages stored files on the server's disk, and sends them again.
import server/scenarios { TestClient, main_host, power_loss, start, wait }
import ./scene { file_path, new_device_client, operator, send, supply, with_server }

with scenarios

type Damage = cut_short | altered | deleted

// The paths of the stored copies that begin with this content.
fn copies_of(content: Str) -> List<Text> {
  main_host().edit_disk(disk => {
    disk.files.filter_map((path, bytes) => {
      if path.contains("blobs/") and bytes.starts_with(content) { copy path } else { none }
    })
  })
}

// `at` picks the byte.
fn damage(path: Str, how: Damage, at: Size) {
  var bytes = scenarios.read_file_bytes(path) else panic("it's stored")
  place = at % bytes.size
  match how {
    :cut_short => bytes.truncate(place)
    :altered => bytes[place] ^= 1
    :deleted => return scenarios.remove_file(path)
  }

  scenarios.write_file(path, bytes)
}

fn with_device(scene: fn(TestClient)) {
  with_server(() => {
    _ = supply("east", "a<east b<east")
    scene(new_device_client("a"))
  })
}

test "a damaged file is put right by a repeat" {
  with_device(a => {
    path = file_path("a", -15, 0)
    receipt = send(a, -15, 0, "counters")
    damage(copies_of("counters")[0], each(Damage.all), at: 3)
    expect a.get(path).status() == 503
    expect send(a, -15, 0, "cOunters").text_at("error") == "different_file"

    wait(2m)
    repeat = each(a, operator()).put(path, "counters", :text)
    expect repeat.status() == 200 and repeat.body == receipt.body
    expect a.get(path).body == "counters"

    power_loss()
    start([])
    expect a.get(path).body == "counters"
    expect operator().get("/devices/a/files").text_at("files.0.status") == "received"
  })
}
