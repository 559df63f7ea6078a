// Who's blamed on hill and vale as the network changes, and as its missing files come in.
import tasks
import server/scenarios { move_clock, wait }
import ./hill_and_vale {
  Clients, connections, d_alone, end_of, fetch_period, send_period, statuses, to_recover,
  with_network, with_skipped,
}
import ./replies { all_incidents, incident_sizes }
import ./scene { fetch, minute, move_clock_to, restart, send, supply }

with scenarios

const with_spur: Text = "{connections} spur<hill"

fn put_c_on(connection: Str, tree: Str = with_spur) {
  expect supply(tree, "{d_alone} c<{connection}").status() == 204
}

// `a` and `b` skip the fifth and sixth periods, and `c` skips the files that are listed. The files
// begin with the fourth, since the shorter a scene is, the more orders of a race are tried.
fn with_c_on(connection: Str, skipped: Str = "", scene: fn(Clients)) {
  with_skipped("a5 a6 b5 b6 {skipped}", "{d_alone} c<{connection}", with_spur, first: 4, scene)
}

const a_and_b: List<(Text, Int, Int)> = [("device a", 2, 1), ("device b", 2, 1)]

test "a file goes on clearing its connection after its device is moved, and then retired" {
  with_c_on("hill", _ => {
    expect incident_sizes() == a_and_b
    put_c_on("vale")
    expect incident_sizes() == a_and_b
    restart()
    expect incident_sizes() == a_and_b
    expect supply(with_spur, d_alone).status() == 204
    expect incident_sizes() == a_and_b
  })
}

test "a file goes on clearing a higher connection after its own is moved, and then removed" {
  with_c_on("spur", _ => {
    expect incident_sizes() == a_and_b
    put_c_on("spur", "core hill<core vale<core spur<vale")
    expect incident_sizes() == a_and_b
    put_c_on("vale", "core hill<core vale<core")
    expect incident_sizes() == a_and_b
  })
}

test "a file clears a connection that it didn't come through only while its device is behind it" {
  with_c_on("vale", _ => {
    expect incident_sizes() == [("connection hill", 4, 2)]
    put_c_on("hill")
    expect incident_sizes() == a_and_b
    put_c_on("vale")
    expect incident_sizes() == [("connection hill", 4, 2)]
  })
}

test "a file that's sent after a move doesn't clear the old connection" {
  with_c_on("hill", skipped: "c5 c6", clients => {
    put_c_on("vale")
    for period in [5, 6] { expect send_period(clients["c"], period).status() == 201 }

    expect incident_sizes() == [("connection hill", 4, 2)]
  })
}

test "a connection that's removed and listed again is still cleared" {
  with_c_on("hill", _ => {
    expect supply("core vale<core", "a<core b<core c<vale d<vale").status() == 204
    put_c_on("vale")
    expect incident_sizes() == a_and_b
  })
}

test "a file that's sent again after a move clears both ways that it came" {
  with_c_on("vale", clients => {
    put_c_on("hill")
    expect send_period(clients["c"], 5).status() == 200
    expect send_period(clients["c"], 6, "other bytes").status() == 409
    put_c_on("vale")
    expect incident_sizes() == [("connection hill", 2, 2), ("device a", 1, 1), ("device b", 1, 1)]
  })
}

test "an outage stays whole as its files are fetched, until a device sends one itself" {
  with_c_on("hill", skipped: "c5 c6", clients => {
    expect incident_sizes() == [("connection hill", 6, 3)]
    receipt = fetch_period("a", 5)
    expect receipt.status() == 201
    expect incident_sizes() == [("connection hill", 5, 3)]
    expect to_recover() == "b5 c5 a6 b6 c6"
    expect statuses("a", 5, 5) == "received_late"

    for (device, period) in [("a", 6), ("b", 5), ("b", 6)] {
      expect fetch_period(device, period).status() == 201
    }

    expect incident_sizes() == [("connection hill", 2, 1)]
    restart()
    expect incident_sizes() == [("connection hill", 2, 1)]

    expect send_period(clients["a"], 5, "other bytes").status() == 409
    expect fetch_period("a", 5).status() == 200
    expect incident_sizes() == [("connection hill", 2, 1)]

    move_clock(1m)
    again = send_period(clients["a"], 5)
    expect again.status() == 200 and again.body == receipt.body
    expect statuses("a", 5, 5) == "received_late"
    expect incident_sizes() == [("connection hill", 1, 1), ("device c", 1, 1)]
    expect all_incidents()[1].end == minute(end_of(5))

    for period in [5, 6] { expect fetch_period("c", period).status() == 201 }
    expect incident_sizes().is_empty() and to_recover().is_empty()
  })
}

test "a fetched file that its device then sends clears the connections of that moment" {
  with_c_on("hill", skipped: "c5 c6", clients => {
    for period in [5, 6] { expect fetch_period("c", period).status() == 201 }
    expect send_period(clients["c"], 5).status() == 200
    put_c_on("vale")
    expect send_period(clients["c"], 6).status() == 200
    expect incident_sizes() == [("connection hill", 2, 2), ("device a", 1, 1), ("device b", 1, 1)]

    // It's the device's own now, so it also clears wherever the device is listed.
    put_c_on("hill")
    expect incident_sizes() == a_and_b
  })
}

test "a file that its device sent stays its own when an operator sends it again" {
  with_c_on("vale", _ => {
    put_c_on("hill")
    for period in [5, 6] { expect fetch_period("c", period).status() == 200 }
    expect incident_sizes() == a_and_b
    put_c_on("vale")
    expect incident_sizes() == [("connection hill", 4, 2)]
  })
}

test "a fetched file clears nothing once its device is retired" {
  with_c_on("hill", skipped: "c5 c6", _ => {
    for period in [5, 6] { expect fetch_period("c", period).status() == 201 }
    expect supply(with_spur, d_alone).status() == 204
    expect incident_sizes() == [("connection hill", 4, 2)]
  })
}

test "a file that a device and an operator send at the same time is the device's own" {
  set_time_limit(120s)
  with_c_on("hill", skipped: "c5 c6", clients => {
    statuses = simulate(only: [], () => tasks.map_index(3, i => match i {
      0 => send_period(clients["c"], 5).status()
      1 => fetch_period("c", 5).status()
      else => fetch_period("c", 6).status()
    }))

    expect statuses.sorted() == [200, 201, 201]
    put_c_on("vale")
    expect incident_sizes() == [("connection hill", 2, 2), ("device a", 1, 1), ("device b", 1, 1)]

    // No file came through the spur, so only one that's the device's own can clear it.
    expect supply(with_spur, "a<spur b<spur c<spur d<vale").status() == 204
    expect incident_sizes() == [("connection hill", 2, 2), ("device a", 1, 1), ("device b", 1, 1)]
  })
}

test "a file that's on its way during a move clears the connections of when it's saved" {
  with_c_on("hill", skipped: "c5 c6", clients => {
    slow = clients["c"].with_slow_body(4s)
    (reply, _) = tasks.all(
      () => send_period(slow, 5),
      () => {
        wait(2s)
        put_c_on("vale")
      },
    )
    expect reply.status() == 201
    expect incident_sizes() == [("connection hill", 4, 2), ("device c", 1, 1)]
  })
}

test "a fetched file is judged by the period that was expected, and not by its own length" {
  with_network(d_alone, clients => {
    for (id, from) in [("a", -15), ("b", -15), ("d", -60)] {
      expect send(clients[id], from, 0).status() == 201
    }

    // By the hour, a file that ends at 09:15 would be missing from 10:30.
    move_clock_to(60)
    expect fetch("d", 0, 15).status() == 201
    move_clock_to(89)
    expect incident_sizes() == [("connection hill", 8, 2)]
    move_clock_to(90)
    expect incident_sizes() == [("connection core", 8, 2)]
  })
}
