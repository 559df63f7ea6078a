import random
import tasks
import server/scenarios { move_clock }
import ./name
import ./replies { recovery_page, time_of_day }
import ./rhythm
import ./scene { file_path, minute, new_device_client, operator, send, supply, with_server }
import ./schedule { Work }
import ./state { GapRow }

with scenarios

// Each file as its device, and the times of day at which it ends and is overwritten.
fn urgent(query: Str = "") -> List<Text> {
  recovery_page(query).files.map(it => {
    "{it.device} {time_of_day(it.end)} {time_of_day(it.overwritten_at)}"
  })
}

const short_and_long_memories: Text = `{"connections":[{"id":"east"}],"devices":[`
  + `{"id":"long","connection":"east","retention_seconds":4800},`
  + `{"id":"short","connection":"east","retention_seconds":3600}]}`

test "the recovery list goes by when a file is overwritten, and not by its age" {
  with_server(() => {
    _ = operator().put("/network", short_and_long_memories)
    for id in ["long", "short"] { _ = send(new_device_client(id), -15, 0) }
    move_clock(30m)
    expect operator().get("/recovery").int_at("total") == 0

    move_clock(20m)
    first = operator().get("/recovery?limit=3")
    expect urgent("limit=3") == ["short 09:15 10:15", "short 09:30 10:30", "long 09:15 10:35"]
    expect first.int_at("total") == 4 and first.text_at("files.0.start") == minute(0)

    // Recovering a file doesn't move the next page.
    expect operator().put(file_path("short", 15, 30), "fetched").status() == 201
    second = "cursor={first.text_at("next")}"
    expect urgent(second) == ["long 09:30 10:50"]
    expect operator().get("/recovery?{second}").json_at("next") == "null"

    // By 10:16, one has been overwritten.
    move_clock(26m)
    expect urgent("limit=2") == ["long 09:15 10:35", "short 09:45 10:45"]
    expect operator().get("/recovery?cursor=nonsense").status() == 400
  })
}

test "a new retention reorders the list, though no device has moved" {
  with_server(() => {
    _ = operator().put("/network", short_and_long_memories)
    for id in ["long", "short"] { _ = send(new_device_client(id), -15, 0) }
    move_clock(35m)
    expect urgent() == ["short 09:15 10:15", "long 09:15 10:35"]

    _ = operator().put("/network", short_and_long_memories.replace("3600", "7200"))
    expect urgent() == ["long 09:15 10:35", "short 09:15 11:15"]
  })
}

test "a retired device's files are off the list until it comes back" {
  with_server(() => {
    _ = supply("east", "a<east b<east", retention: 2h)
    for id in ["a", "b"] { _ = send(new_device_client(id), -15, 0) }
    _ = supply("east", "b<east", retention: 2h)
    move_clock(35m)
    expect urgent() == ["b 09:15 11:15"] and recovery_page().total == 1

    _ = supply("east", "a<east b<east", retention: 2h)
    expect urgent() == ["a 09:15 11:15", "b 09:15 11:15"]
  })
}

test "a file is missing by the deadlines of its own period, and not the device's new one" {
  with_server(() => {
    _ = supply("east", "a<east", retention: 4h)

    // The file from 08:00 to 09:00 is skipped, and then the period drops to five minutes.
    move_clock(20m)
    for (from, to) in [(-180, -120), (-120, -60), (0, 5), (5, 10)] {
      expect operator().put(file_path("a", from, to), "counters").status() == 201
    }

    files = "/devices/a/files?from={minute(-60)}"
    expect operator().get("/devices/a").int_at("period_seconds") == 300
    expect operator().get(files).text_at("files.0.status") == "late"
    expect urgent().is_empty()

    move_clock(55m)
    expect operator().get(files).text_at("files.0.status") == "missing"
    expect urgent("limit=1") == ["a 09:00 13:00"]
  })
}

// The devices share these between them. At 24 bytes each, their runs alone would take 720 kB.
const run_count = 30_000
const page_memory = 400_000

// `missing` has the overwrite time and the device of each missing file.
data Broken { state: State = State {}, missing: List<(Int, Text)> = [] }

// Every third minute of each device's silence has either a file that came, or work.
fn broken_network(edit rng: random.Rng, device_count: Size, work_count: Size) -> Broken {
  var network = Broken {}
  width = 1 + rng.below(200)
  ids = List.filled_by(device_count, at => at.zero_pad(width))
  for id in ids {
    retention = 100_000_000 + 60 * rng.below(1000)
    habits = rhythm.learn(none, Span { start: 0, end: 60 }, none)
    network.state.devices.insert(id, Device { connection: "east", retention, habits })

    var start = 60
    for run in 0..run_count / device_count {
      network.missing.extend([2, 3].map(minute => (run * 180 + minute * 60 + retention, copy id)))
      if run >= work_count {
        network.state.gaps.insert((id, start), GapRow { end: run * 180 + 180, period: 60 })
        start = run * 180 + 240
      }
    }
  }

  for run in 0..work_count {
    span = Span { start: run * 180 + 180, end: run * 180 + 240 }
    work = Work { span, note: none, connection: none, devices: ids.map<name.Name>(id => id) }
    _ = network.state.schedule.put("w{run}", work)
  }

  network.missing.sort()
  network
}

test "however the runs fall, any page is right, and takes little memory" (seed: u64) {
  set_time_limit(120s)
  var rng = random.new(seed)
  (device_count, work_count) = each((1, 0), (3, 100), (100, 299), (5000, 0), (5000, 5))
  Broken { state, missing } = broken_network(edit rng, device_count, work_count)
  last = rng.below(missing.size)
  limit = 1 + rng.below(100)
  after = Place { overwritten_at: missing[last].0, device: missing[last].1 }
  shared = Frozen.of(state)
  page = tasks.isolated(
    limits: tasks.Limits { memory: page_memory },
    () => find_page(shared, 10_000_000, after, limit),
  )

  expect page.total == missing.size
  expect page.files.map(it => (it.overwritten_at.to_parts().0, copy it.device))
    == missing[last + 1..].first_items(limit)
}
