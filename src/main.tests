// Plays generated histories on the real server, and checks all of its reports against a plain list
// of the files that were sent. Times are in minutes from the start of the scene.
import random
import tasks
import server/scenarios { TestClient, move_clock, power_loss, start }
import ./replies { all_incidents, file_page, minutes, recovery_page }
import ./scene { minute, new_device_client, operator, send, supply, with_server }

with scenarios

const retention = 180

// `path` is the connections that a device is behind.
table Unit | period: Int | path: Str {
  h1       | 15          | "hill east core"
  h2       | 30          | "hill east core"
  l1       | 15          | "lake east core"
  l2       | 60          | "lake east core"
  w        | 15          | "west core"
}

fn Unit.is_behind(self, connection: Str) -> Bool { @path.words().has(connection) }

// `sent` has each file that was sent, by its end.
data History { now: Int, sent: Set<(Unit, Int)> }

fn set_up() -> List<TestClient> {
  _ = supply(
    "core east<core west<core hill<east lake<east",
    "h1<hill h2<hill l1<lake l2<lake w<west",
    retention: 1m * retention,
  )

  Unit.all.map(unit => new_device_client(unit.name))
}

fn History.send(edit self, clients: [TestClient], unit: Unit, end: Int) {
  status = send(clients[Int(unit)], end - unit.period, end).status()
  expect status == if @sent.has((unit, end)) { 200 } else { 201 }
  @sent.add((unit, end))
}

fn play(seed: u64, clients: [TestClient]) -> History {
  var rng = random.new(seed), history = History { now: 0, sent: Set() }, broken = ""
  for unit in Unit.all { history.send(clients, unit, 0) }

  for _ in 0..16 {
    move_clock(15m)
    history.now += 15
    if rng.below(3) == 0 {
      broken = ["none", "hill", "lake", "east", "core"][rng.below(5)]
    }

    for unit in Unit.all {
      if history.now % unit.period == 0 and not unit.is_behind(broken) and rng.below(8) > 0 {
        history.send(clients, unit, history.now)
      }
    }

    if rng.below(3) == 0 {
      unit = Unit.all[rng.below(5)]
      history.send(clients, unit, rng.below(history.now / unit.period + 1) * unit.period)
    }
  }

  history
}

// Checks the status of each of a device's files, and returns the ends of those that have failed.
fn History.check_files(self, unit: Unit) -> List<Int> {
  delay = operator().get("/devices/{unit.name}").int_at("delay_seconds")
  files = file_page(unit.name, "to={minute(@now)}").files
  expect files.size == @now / unit.period + 1

  var failed = List<Int>()
  for i, file in files {
    end = i * unit.period
    expect minutes(file.start) == end - unit.period and minutes(file.end) == end

    age = @now - end
    periods_behind = F64(age * 60 - delay) / F64(unit.period * 60)
    expected = if @sent.has((unit, end)) {
      "received"
    } else if age >= retention {
      "lost"
    } else if periods_behind >= 1.25 or age * 4 >= retention * 3 {
      "missing"
    } else if periods_behind >= 0.25 {
      "late"
    } else {
      "pending"
    }

    expect file.status.replace("received_late", "received") == expected
    if expected is "missing" | "lost" { failed.push(end) }
  }

  failed
}

fn History.check_recovery(self, failed: [(Int, Text)]) {
  listed = recovery_page().files.map(it => (minutes(it.end), copy it.device))
  expect listed == failed.filter(((end, _)) => end + retention > @now).sorted()
}

fn History.check_incidents(self, failed: [(Int, Text)]) {
  var grouped = List<(Int, Text)>()
  for incident in all_incidents() {
    if incident.suspect is :connection(blamed) {
      (from, to) = (minutes(incident.start), minutes(incident.end))
      for (unit, end) in @sent {
        expect not (unit.is_behind(blamed) and from < end and end - unit.period < to)
      }
    }

    for run in incident.silences {
      unit = Unit.from_name(run.device) else panic("it's a device")
      for k in 1..=run.files {
        grouped.push((minutes(run.start) + k * unit.period, copy unit.name))
      }
    }
  }

  expect grouped.sorted() == failed.sorted()
}

fn History.check(self) {
  failed = Unit.all.flat_map(unit => @check_files(unit).map(end => (end, copy unit.name)))
  @check_recovery(failed)
  @check_incidents(failed)
}

test "after any history and a power failure, the reports agree with what was sent" (seed: u64) {
  set_time_limit(120s)
  with_server(() => {
    history = play(seed, set_up())
    power_loss()
    start([])
    history.check()
  })
}

test "late files that come at the same time each fill their own part of one gap" {
  set_time_limit(120s)
  with_server(() => {
    clients = set_up()
    var history = History { now: 120, sent: Set() }
    for unit in Unit.all { history.send(clients, unit, 0) }

    move_clock(2h)
    ends = [30, 45, 90]
    replies = simulate(only: [], () => tasks.map(ends, end => send(clients[0], end - 15, end)))
    expect replies.all(reply => reply.status() == 201)
    for end in ends { history.sent.add((Unit.h1, end)) }

    history.check()
  })
}
