// Who's blamed on one small network, as it changes and as its missing files come in.
import tasks
import server/scenarios { Reply, TestClient, kill, move_clock, start, wait }
import ./replies { all_incidents, file_page, incident_sizes, minutes, missing_files }
import ./scene { file_path, minute, new_device_client, operator, send, supply, with_server }

with scenarios

const connections = "core hill<core vale<core spur<hill"
const others = "a<hill b<hill d<vale"
const all_five = [1, 2, 3, 4, 5]

fn put_c_on(connection: Str, tree: Str = connections) {
  expect supply(tree, "{others} c<{connection}").status() == 204
}

// The periods are five quarter-hours, and the fifth has just ended.
fn send_period(device: TestClient, period: Int, content: Str = "counters") -> Reply {
  send(device, (period - 6) * 15, (period - 5) * 15, content)
}

fn fetch(device: Str, period: Int) -> Reply {
  operator().put(file_path(device, (period - 6) * 15, (period - 5) * 15), "counters", :text)
}

// `a` and `b` skip the second and third periods, and `d` skips none. The scene is given their
// clients, in the order of their names.
fn with_c_on(connection: Str, c_sends: [Int], scene: fn([TestClient])) {
  with_server(() => {
    put_c_on(connection)
    devices = ["a", "b", "c", "d"].map(id => new_device_client(id))
    for period in all_five {
      for device in devices {
        does_send = match device.name {
          "c" => c_sends.has(period)
          "d" => true
          else => period is 1 | 4 | 5
        }

        if does_send { expect send_period(device, period).status() == 201 }
      }
    }

    scene(devices)
  })
}

const a_and_b: List<(Text, Int, Int)> = [("device a", 2, 1), ("device b", 2, 1)]

fn restart() {
  kill()
  start([])
}

test "a file goes on clearing its connection after its device is moved, and then retired" {
  with_c_on("hill", all_five, _ => {
    expect incident_sizes() == a_and_b
    put_c_on("vale")
    expect incident_sizes() == a_and_b
    restart()
    expect incident_sizes() == a_and_b
    expect supply(connections, others).status() == 204
    expect incident_sizes() == a_and_b
  })
}

test "a file goes on clearing a higher connection after its own is moved, and then removed" {
  with_c_on("spur", all_five, _ => {
    expect incident_sizes() == a_and_b
    put_c_on("spur", "core hill<core vale<core spur<vale")
    expect incident_sizes() == a_and_b
    put_c_on("vale", "core hill<core vale<core")
    expect incident_sizes() == a_and_b
  })
}

test "a file clears a connection that it didn't come through only while its device is behind it" {
  with_c_on("vale", all_five, _ => {
    expect incident_sizes() == [("connection hill", 4, 2)]
    put_c_on("hill")
    expect incident_sizes() == a_and_b
    put_c_on("vale")
    expect incident_sizes() == [("connection hill", 4, 2)]
  })
}

test "a file that's sent after a move doesn't clear the old connection" {
  with_c_on("hill", [1, 4, 5], devices => {
    put_c_on("vale")
    for period in [2, 3] { expect send_period(devices[2], period).status() == 201 }

    expect incident_sizes() == [("connection hill", 4, 2)]
  })
}

test "a connection that's removed and listed again is still cleared" {
  with_c_on("hill", all_five, _ => {
    expect supply("core vale<core", "a<core b<core c<vale d<vale").status() == 204
    put_c_on("vale")
    expect incident_sizes() == a_and_b
  })
}

test "a file that's sent again after a move clears both ways that it came" {
  with_c_on("vale", all_five, devices => {
    put_c_on("hill")
    expect send_period(devices[2], 2).status() == 200
    expect send_period(devices[2], 3, "other bytes").status() == 409
    put_c_on("vale")
    expect incident_sizes() == [("connection hill", 2, 2), ("device a", 1, 1), ("device b", 1, 1)]
  })
}

// Each file on the recovery list as its device and its period.
fn to_recover() -> List<(Text, Int)> {
  missing_files().map(file => {
    period = all_five.first_where(it => (it - 5) * 15 == minutes(file.end))
    (copy file.device, period else panic("it's one of them"))
  })
}

test "an outage stays whole as its files are fetched, until a device sends one itself" {
  with_c_on("hill", [1, 4, 5], devices => {
    expect incident_sizes() == [("connection hill", 6, 3)]
    receipt = fetch("a", 2)
    expect receipt.status() == 201
    expect incident_sizes() == [("connection hill", 5, 3)]
    expect to_recover() == [("b", 2), ("c", 2), ("a", 3), ("b", 3), ("c", 3)]
    expect file_page("a").files[1].status == "received_late"

    for (device, period) in [("a", 3), ("b", 2), ("b", 3)] {
      expect fetch(device, period).status() == 201
    }

    expect incident_sizes() == [("connection hill", 2, 1)]
    restart()
    expect incident_sizes() == [("connection hill", 2, 1)]

    expect send_period(devices[0], 2, "other bytes").status() == 409
    expect fetch("a", 2).status() == 200
    expect incident_sizes() == [("connection hill", 2, 1)]

    move_clock(1m)
    again = send_period(devices[0], 2)
    expect again.status() == 200 and again.body == receipt.body
    expect file_page("a").files[1].status == "received_late"
    expect incident_sizes() == [("connection hill", 1, 1), ("device c", 1, 1)]
    expect all_incidents()[1].end == minute(-45)

    for period in [2, 3] { expect fetch("c", period).status() == 201 }
    expect incident_sizes().is_empty() and to_recover().is_empty()
  })
}

test "a fetched file that its device then sends clears the connections of that moment" {
  with_c_on("hill", [1, 4, 5], devices => {
    for period in [2, 3] { expect fetch("c", period).status() == 201 }
    expect send_period(devices[2], 2).status() == 200
    put_c_on("vale")
    expect send_period(devices[2], 3).status() == 200
    expect incident_sizes() == [("connection hill", 2, 2), ("device a", 1, 1), ("device b", 1, 1)]

    // It's the device's own now, so it also clears wherever the device is listed.
    put_c_on("hill")
    expect incident_sizes() == a_and_b
  })
}

test "a file that its device sent stays its own when an operator sends it again" {
  with_c_on("vale", all_five, _ => {
    put_c_on("hill")
    for period in [2, 3] { expect fetch("c", period).status() == 200 }
    expect incident_sizes() == a_and_b
    put_c_on("vale")
    expect incident_sizes() == [("connection hill", 4, 2)]
  })
}

test "a fetched file clears nothing once its device is retired" {
  with_c_on("hill", [1, 4, 5], _ => {
    for period in [2, 3] { expect fetch("c", period).status() == 201 }
    expect supply(connections, others).status() == 204
    expect incident_sizes() == [("connection hill", 4, 2)]
  })
}

test "a file that a device and an operator send at the same time is the device's own" {
  set_time_limit(120s)
  with_c_on("hill", [1, 4, 5], devices => {
    statuses = simulate(only: [], () => tasks.map_index(3, i => match i {
      0 => send_period(devices[2], 2).status()
      1 => fetch("c", 2).status()
      else => fetch("c", 3).status()
    }))

    expect statuses.sorted() == [200, 201, 201]
    put_c_on("vale")
    expect incident_sizes() == [("connection hill", 2, 2), ("device a", 1, 1), ("device b", 1, 1)]

    // No file came through the spur, so only one that's the device's own can clear it.
    expect supply(connections, "a<spur b<spur c<spur d<vale").status() == 204
    expect incident_sizes() == [("connection hill", 2, 2), ("device a", 1, 1), ("device b", 1, 1)]
  })
}

test "a file that's on its way during a move clears the connections of when it's saved" {
  with_c_on("hill", [1, 4, 5], devices => {
    slow = devices[2].with_slow_body(4s)
    (reply, _) = tasks.all(
      () => send_period(slow, 2),
      () => {
        wait(2s)
        put_c_on("vale")
      },
    )
    expect reply.status() == 201
    expect incident_sizes() == [("connection hill", 4, 2), ("device c", 1, 1)]
  })
}
