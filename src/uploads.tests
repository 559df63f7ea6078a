import tasks
import server/scenarios { anonymous, power_loss, start, wait }
import ./hill_and_vale { d_alone, with_network }
import ./scene { file_path, minute, new_device_client, operator, send, supply, with_server }

with scenarios

fn with_devices(scene: fn()) {
  with_server(() => {
    _ = supply("east", "a<east b<east")
    scene()
  })
}

test "a file is kept byte for byte, through a power failure" {
  with_devices(() => {
    a = new_device_client("a")
    content: List<u8> = [0, 255, 13, 10, 128]
    receipt = a.call_with_bytes("PUT", file_path("a", -15, 0), content)
    expect receipt.status() == 201 and receipt.int_at("bytes") == 5
    expect receipt.text_at("end") == "2027-03-01T09:00:00Z"
    power_loss()
    start([])
    expect operator().get(file_path("a", -15, 0)).bytes() == content
    expect a.get(file_path("a", -15, 0)).bytes() == content
    expect a.get(file_path("a", -15, -5)).status() == 404
  })
}

test "a file can be sent again, but not changed or overlapped" {
  with_devices(() => {
    a = new_device_client("a")
    expect send(a, -30, -15, "one").status() == 201
    expect send(a, -30, -15, "one").status() == 200
    expect send(a, -30, -15, "two").text_at("error") == "different_file"
    for (from, to) in [(-30, -20), (-20, -5), (-40, -29), (-25, -20), (-45, 0)] {
      expect send(a, from, to, "one").text_at("error") == "overlap"
    }

    expect send(a, -45, -30).status() == 201 and send(a, -15, 0).status() == 201
    expect a.get(file_path("a", -30, -15)).body == "one"
  })
}

test "a download can be resumed, but starts afresh after a repeat" {
  with_network(d_alone, clients => {
    (a, path) = (clients["a"], file_path("a", -15, 0))
    expect send(a, -15, 0, "counters").status() == 201
    etag = a.get(path).header("etag")
    resuming = a.with_header("range", "bytes=4-").with_header("if-range", etag)
    rest = resuming.get(path)
    expect rest.status() == 206 and rest.body == "ters"

    expect send(a, -15, 0, "counters").status() == 200
    whole = resuming.get(path)
    expect whole.status() == 200 and whole.body == "counters" and whole.header("etag") != etag
  })
}

test "a file with no contents or an impossible period is refused" {
  with_devices(() => {
    a = new_device_client("a")
    expect send(a, -15, 0, "").text_at("error") == "empty_file"
    expect send(a, 0, 0).text_at("error") == "bad_period"
    expect send(a, 0, -15).text_at("error") == "bad_period"
    expect send(a, -31 * 24 * 60 - 1, 0).text_at("error") == "bad_period"
    expect a.put("/devices/a/files/yesterday/today", "x").text_at("field") == "start"
    expect send(a, 0, 6).text_at("error") == "not_ended"
    expect a.put("/devices/a/files/{minute(0)}/2027-03-01T09:05:01Z", "x").status() == 400
    expect send(a, 0, 5).status() == 201
  })
}

test "a device can't send or read another's files" {
  with_devices(() => {
    a = new_device_client("a")
    expect operator().put(file_path("b", -15, 0), "b's").status() == 201
    expect a.get(file_path("b", -15, 0)).status() == 403
    expect a.put(file_path("b", -30, -15), "forged").status() == 403
    expect anonymous().get(file_path("b", -15, 0)).status() == 401
    expect anonymous().put(file_path("b", -30, -15), "forged").status() == 401
    expect operator().put(file_path("nobody", -15, 0), "x").status() == 404
  })
}

test "a key that's replaced during an upload saves nothing" {
  with_devices(() => {
    slow = new_device_client("a").with_slow_body(4s)
    (reply, _) = tasks.all(
      () => send(slow, -15, 0),
      () => {
        wait(2s)
        new_device_client("a")
      },
    )
    expect reply.status() == 401
    expect operator().get(file_path("a", -15, 0)).status() == 404
  })
}

test "a device that's retired during an upload saves nothing" {
  with_devices(() => {
    slow = new_device_client("a").with_slow_body(4s)
    (reply, _) = tasks.all(
      () => send(slow, -15, 0),
      () => {
        wait(2s)
        supply("east", "b<east")
      },
    )
    expect reply.status() == 401
    expect operator().get(file_path("a", -15, 0)).status() == 404
  })
}

test "a retired device's files are kept, and it gets no more" {
  with_devices(() => {
    expect send(new_device_client("a"), -30, -15, "one").status() == 201
    _ = supply("east", "b<east")
    expect operator().get(file_path("a", -30, -15)).body == "one"
    expect operator().put(file_path("a", -15, 0), "two").status() == 404
  })
}

test "when three files race for one period, only the winner's is kept" {
  with_devices(() => {
    a = new_device_client("a")
    statuses = simulate(only: [], () => tasks.map_index(3, i => send(a, -15, 0, "{i}").status()))
    expect statuses.sorted() == [201, 409, 409]
    expect a.get(file_path("a", -15, 0)).body.to_int() == statuses.find(201)
  })
}

test "whatever fails, a file that was accepted is kept, and a retry works" {
  with_devices(() => {
    a = new_device_client("a")
    was_accepted = simulate(() => send(a, -15, 0, "one").end is :status(201))
    if was_accepted { expect a.get(file_path("a", -15, 0)).body == "one" }

    // An upload whose connection was cut may still be on its way to the disk.
    wait(1m)
    was_kept = a.get(file_path("a", -15, 0)).status() == 200
    expect send(a, -15, 0, "one").status() == if was_kept { 200 } else { 201 }
    expect a.get(file_path("a", -15, 0)).body == "one"
  })
}

test "a receipt and the list of files say when a file first came, and what it holds" {
  with_devices(() => {
    a = new_device_client("a")
    wait(2m)
    receipt = send(a, -15, 0, "abc")
    expect receipt.text_at("arrived_at") == minute(2)
    expect receipt.text_at("sha256")
      == "ba7816bf8f01cfea414140de5dae2223b00361a396177a9cb410ff61f20015ad"

    wait(2m)
    expect send(a, -15, 0, "abc").body == receipt.body
    listed = operator().get("/devices/a/files")
    expect listed.text_at("files.0.arrived_at") == minute(2) and listed.int_at("files.0.bytes") == 3
  })
}

test "a device may have a hundred uploads open at once, and an operator more" {
  with_devices(() => {
    (client, accepted) = each((new_device_client("a"), 100), (operator(), 101))
    slow = client.with_slow_body(4s)
    statuses = tasks.map_index(101, i => {
      slow.put(file_path("a", -15 * (i + 1), -15 * i), "counters", :text).status()
    })

    expect statuses.sorted() == List.filled(accepted, 201) + List.filled(101 - accepted, 429)
    expect client.put(file_path("a", 0, 5), "counters", :text).status() == 201
  })
}
