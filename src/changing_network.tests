// Plays generated histories in which periods, retentions and the tree all change, and compares each
// of the server's reports with the model's as it goes.
import json { Json }
import random { Rng }
import server/scenarios { TestClient, power_loss, start }
import ./model { Device, File, MissingFile, Model, Work }
import ./replies {
  ShownFile, all_incidents, file_page, minutes, missing_files, read, recovery_page,
}
import ./scene {
  file_path, minute, move_clock_to, new_device_client, operator, plan, window, with_server,
}

with scenarios

const connection_count = 5
const device_count = 6
const work_count = 8
const periods = [5, 10, 15, 30]
const retentions = [20, 60, 120, 600]
const graces = [1, 15, 30, 50, 100, 10_080]

// No file begins before this minute.
const earliest = -120

// What a device is really doing, which the server has to learn.
data Sender { client: TestClient, period: Int, delay: Int, next_start: Int }

data Play { rng: Rng, model: Model, senders: List<Sender> = [], broken: Size? = none }

fn Play.pick(edit self, choices: [Int]) -> Int { choices[@rng.below(choices.size)] }

fn Play.new(seed: u64) -> Play {
  var play = Play { rng: random.new(seed), model: Model { now: 0, parents: [none], devices: [] } }
  for at in 1..connection_count { play.model.parents.push(play.rng.below(at)) }
  for at in 0..device_count {
    connection = play.rng.below(connection_count)
    retention = play.pick(retentions)
    play.model.devices.push(Device { id: "d{at}", connection, retention })
  }

  play.supply()
  for at in 0..device_count {
    period = play.pick(periods)
    delay = play.pick([0, 2, 10])
    client = new_device_client("d{at}")
    play.senders.push(Sender { client, period, delay, next_start: -period - play.pick([0, 0, 3]) })
  }

  play
}

data ListedConnection { id: Text, parent: Text? }
data ListedDevice { id: Text, connection: Text, retention_seconds: Int, grace_seconds: Int? }
data Network is Json { connections: List<ListedConnection>, devices: List<ListedDevice> }

fn Play.supply(self) {
  connections = List.filled_by(connection_count, at => {
    ListedConnection { id: "c{at}", parent: @model.parents[at].map(parent => "c{parent}") }
  })

  devices = @model.devices.filter(it => not it.is_retired).map(it => {
    ListedDevice {
      id: it.id,
      connection: "c{it.connection}",
      retention_seconds: it.retention * 60,
      grace_seconds: it.grace.map(grace => grace * 60),
    }
  })

  expect operator().put("/network", json.encode(Network { connections, devices })).status() == 204
}

fn Play.send(edit self, at: Size, from: Int, to: Int, is_by_hand: Bool = false) {
  client = if is_by_hand { operator() } else { @senders[at].client }
  status = client.put(file_path("d{at}", from, to), "counters", :text).status()
  expect status == @model.receive(at, from, to, is_by_hand)
}

// Each step begins on a minute, though the requests before it took a little time.
fn Play.pass_time(edit self) {
  @model.now += @pick([1, 5, 5, 10, 15])
  move_clock_to(@model.now)
  for at in 0..device_count {
    is_cut_off = @broken is some(connection) and @model.path(at).has(connection)
    while @senders[at].next_start + @senders[at].period + @senders[at].delay <= @model.now {
      from = @senders[at].next_start
      @senders[at].next_start += @senders[at].period
      if not is_cut_off and @rng.below(10) > 0 { @send(at, from, from + @senders[at].period) }
    }
  }
}

fn Play.change_network(edit self, at: Size) {
  match @rng.below(4) {
    0 => @model.devices[at].retention = @pick(retentions)
    1 => {
      @model.devices[at].connection = @rng.below(connection_count)
      @model.devices[at].is_retired = false
    }
    2 => @model.devices[at].is_retired = not @model.devices[at].is_retired
    else => {
      moved = 1 + @rng.below(connection_count - 1)
      @model.parents[moved] = if @rng.below(5) == 0 { none } else { @rng.below(moved) }
    }
  }

  @supply()
}

fn Play.disturb(edit self) {
  at = @rng.below(device_count)
  is_by_hand = @rng.below(2) == 0
  match @rng.below(12) {
    0..=1 => @broken = @rng.below(connection_count)
    2 => @broken = none
    3..=4 => @senders[at].period = @pick(periods)
    5..=7 => @change_network(at)
    8..=9 => {
      ended = @model.devices[at].files(@model.now).filter(it => it.end <= @model.now)
      if @rng.choice(ended) is some(file) { @send(at, file.start, file.end, is_by_hand) }
    }
    10 => {
      to = @model.now - @rng.below(60)
      @send(at, to - @pick([1, 7, 40]), to, is_by_hand)
    }
    else => {
      power_loss()
      start([])
    }
  }
}

// Gives a grace to some devices, and takes it from some others.
fn Play.change_graces(edit self) {
  for _ in 0..3 {
    grace: Int? = if @rng.below(4) == 0 { none } else { @pick(graces) }
    at = @rng.below(device_count)
    @model.devices[at].grace = grace
  }

  @supply()
}

fn Play.change_work(edit self) {
  id = "w{@rng.below(work_count)}"
  if @rng.below(6) == 0 {
    status = if @model.work.swap_remove(id) is none { 404 } else { 204 }
    expect operator().delete("/work/{id}").status() == status
    return
  }

  // Most times are multiples of five minutes, so that they tie with one another and with periods.
  from = (@model.now - @rng.below(90) + 15) / 5 * 5 + @pick([0, 0, 0, 2])
  var work = Work {
    start: from,
    end: from + @pick([1, 5, 15, 30, 90]),
    connection: none,
    devices: [],
  }

  if @rng.below(2) == 0 {
    work.connection = @rng.below(connection_count)
  } else {
    for _ in 0..3 { work.devices.push_unique(@rng.below(device_count)) }
  }

  target = work.connection.map(at => "c{at}") else "[{work.devices.map(at => "d{at}").join(" ")}]"
  status = if work.devices.any(at => @model.devices[at].is_retired) {
    400
  } else if @model.work.put(id, work) is none {
    201
  } else {
    200
  }

  expect plan(id, target, work.start, work.end).status() == status
}

data ShownRhythm is Json { period_seconds: Int?, delay_seconds: Int? }

fn check_device(device: Device, expected: [File]) {
  if not device.came.is_empty() {
    expect read<ShownRhythm>("/devices/{device.id}")
      == ShownRhythm { period_seconds: device.period() * 60, delay_seconds: device.delay() * 60 }
  }

  var files = List<File>(), next: Text? = minute(earliest)
  while next is some(from) {
    page = file_page(device.id, "limit=20&from={from}")
    for it in page.files {
      files.push(File { start: minutes(it.start), end: minutes(it.end), status: it.status })
    }

    next = page.next
  }

  expect files == expected
}

fn check_recovery(expected: [MissingFile]) {
  var files = List<MissingFile>(), next: Text? = ""
  while next is some(cursor) {
    page = recovery_page("limit=7&cursor={cursor}")
    expect page.total == expected.size
    for it in page.files {
      files.push(MissingFile {
        overwritten_at: minutes(it.overwritten_at),
        device: it.device,
        start: minutes(it.start),
        end: minutes(it.end),
      })
    }

    next = page.next
  }

  expect files == expected
}

// Checks that the report adds up, and returns each file's suspect, by its device and its start.
fn shown_suspects(model: Model, from: Int, to: Int) -> Map<(Text, Int), Text> {
  incidents = all_incidents("limit=1000&{window(from, to)}")
  expect incidents.map(it => (it.suspect is :work(_), -it.devices, -minutes(it.end))).is_sorted()

  planned = incidents.filter_map(it => if it.suspect is :work(id) { copy id } else { none })
  expect Set.of(planned).size == planned.size

  var suspects = Map<(Text, Int), Text>()
  for incident in incidents {
    expect incident.files == incident.silences.sum(it => it.files)
    expect incident.devices == Set.of(incident.silences.map(it => copy it.device)).size
    expect incident.silences.map(it => minutes(it.start)).min() == minutes(incident.start)
    expect incident.silences.map(it => minutes(it.end)).max() == minutes(incident.end)
    for run in incident.silences {
      device = model.devices.first_where(it => it.id == run.device) else panic("it's a device")
      files =
        device.files(model.now).filter(it => it.overlaps(minutes(run.start), minutes(run.end)))
      expect files.size == run.files
      for file in files {
        expect suspects.put((copy device.id, file.start), incident.suspect.id()) is none
      }
    }
  }

  lone = incidents.filter_map(it => {
    :device(id) = it.suspect else return none
    (copy id, minutes(it.start), minutes(it.end))
  })

  expect lone.sorted() == model.lone_incidents(suspects)
  suspects
}

fn check_incidents(model: Model, from: Int, to: Int) {
  expect shown_suspects(model, from, to) == model.suspects(from, to)
}

fn Play.check(edit self) {
  for at, device in @model.devices { check_device(device, @model.files(at)) }
  check_recovery(@model.recovery_list())
  check_incidents(@model, earliest, @model.now)
  to = @model.now - @rng.below(@model.now)
  from = to - @pick([1, 10, 45])
  check_incidents(@model, from, to)
}

test "the reports agree with a model while periods, retentions and the tree change" (seed: u64) {
  set_time_limit(300s)
  with_server(() => {
    var play = Play.new(seed)
    for step in 1..=30 {
      play.pass_time()
      if step % 3 == 0 { play.check() }
      play.disturb()
    }
  })
}

test "the reports agree with the model while work is recorded, changed and deleted" (seed: u64) {
  set_time_limit(300s)
  with_server(() => {
    var play = Play.new(seed)
    for step in 1..=24 {
      play.pass_time()
      play.change_work()
      if step % 3 == 0 { play.check() }
      play.disturb()
    }
  })
}

test "the reports agree with the model while graces are given and taken away" (seed: u64) {
  set_time_limit(300s)
  with_server(() => {
    var play = Play.new(seed)
    for step in 1..=24 {
      play.pass_time()
      if step % 2 == 0 { play.change_graces() }
      if step % 4 == 0 { play.change_work() }
      if step % 3 == 0 { play.check() }
      play.disturb()
    }
  })
}

// Each of the reports, as it's sent.
fn all_reports() -> List<Text> {
  query = "limit=1000&from={minute(earliest)}"
  paths = List.filled_by(device_count, at => "/devices/d{at}/files?{query}")
    + ["/devices", "/incidents?{query}", "/recovery?limit=1000", "/work"]
  paths.map(path => operator().get(path).body)
}

fn all_files() -> List<ShownFile> {
  query = "limit=1000&from={minute(earliest)}"
  List.filled_by(device_count, at => "d{at}").flat_map(id => file_page(id, query).files)
}

fn check_blame_is_no_higher(
  model: Model,
  earlier: Map<(Text, Int), Text>,
  shown: Map<(Text, Int), Text>,
) {
  for (id, from), suspect in shown {
    // From the lowest to the highest.
    at = model.devices.find_where(it => it.id == id) else panic("it's a device")
    ladder = [copy id] + model.path(at).map(it => "c{it}")
    before = earlier.get((id, from)) else panic("no more files are missing")
    if ladder.find(suspect) is some(rung) { expect ladder[rung..].has(before) }
  }
}

// This looks only for the harm, and doesn't ask the model what work covers.
test "work hides no file that was made, moves no blame higher, and leaves no trace" (seed: u64) {
  set_time_limit(300s)
  with_server(() => {
    var play = Play.new(seed)
    for _ in 0..15 {
      play.pass_time()
      play.disturb()
    }

    (reports, missing) = (all_reports(), missing_files())
    suspects = shown_suspects(play.model, earliest, play.model.now)
    for _ in 0..8 {
      play.change_work()
      shown = shown_suspects(play.model, earliest, play.model.now)
      check_blame_is_no_higher(play.model, suspects, shown)

      listed = missing_files()
      expect listed.all(it => missing.has(it) and shown.has((it.device, minutes(it.start))))
      for file in missing.filter(it => not listed.has(it)) {
        expect play.model.work.any((_, it) => {
          it.devices.any(at => "d{at}" == file.device)
            and it.start <= minutes(file.start)
            and minutes(file.end) <= it.end
        })
      }
    }

    for id, _ in play.model.work { expect operator().delete("/work/{id}").status() == 204 }
    expect all_reports() == reports
  })
}

// Plays a history, with or without graces along the way, and returns the reports once they're gone.
// The graces have their own random numbers, so the rest of the history is the same either way.
fn reports_after(seed: u64, has_graces: Bool) -> List<Text> {
  var reports = List<Text>()
  with_server(() => {
    var play = Play.new(seed), rng = random.new(seed)
    for _ in 0..15 {
      for edit device in play.model.devices {
        device.grace = if has_graces { graces[rng.below(graces.size)] } else { none }
      }

      play.supply()
      play.pass_time()
      play.disturb()
    }

    // A retired device shows its last grace, so they're all listed again.
    for edit device in play.model.devices {
      device.grace = none
      device.is_retired = false
    }

    play.supply()
    reports = all_reports() + [operator().get("/network").body]
  })

  reports
}

test "once grace is taken away, the reports are those of a history that had none" (seed: u64) {
  set_time_limit(300s)
  expect reports_after(seed, has_graces: true) == reports_after(seed, has_graces: false)
}

// This looks only for the harm, and doesn't ask the model what grace does.
test "grace only turns missing files into late ones, and moves no blame higher" (seed: u64) {
  set_time_limit(300s)
  with_server(() => {
    var play = Play.new(seed)
    for step in 1..=15 {
      play.pass_time()
      if step % 5 == 0 { play.change_work() }
      play.disturb()
    }

    (files, missing) = (all_files(), missing_files())
    suspects = shown_suspects(play.model, earliest, play.model.now)
    for _ in 0..5 {
      play.change_graces()
      shown = all_files()
      expect shown.size == files.size
      for at, file in files {
        expect shown[at] == file
          or (file.status == "missing" and shown[at] == ShownFile { ..file, status: "late" })
      }

      listed = missing_files()
      expect listed == missing.filter(it => listed.has(it))
      expect listed.size == shown.count(it => it.status == "missing")
      check_blame_is_no_higher(
        play.model,
        suspects,
        shown_suspects(play.model, earliest, play.model.now),
      )
    }
  })
}

// This doesn't ask the model who's to blame.
fn check_fetching(seed: u64, work_changes: Int, grace_changes: Int = 0) {
  with_server(() => {
    var play = Play.new(seed)
    for _ in 0..15 {
      play.pass_time()
      play.disturb()
    }

    for _ in 0..work_changes { play.change_work() }
    for _ in 0..grace_changes { play.change_graces() }

    var suspects = shown_suspects(play.model, earliest, play.model.now)
    for _ in 0..15 {
      (id, from) = play.rng.choice(suspects.keys()) else break
      at = play.model.devices.find_where(it => it.id == id) else panic("it's a device")
      file = play.model.devices[at].files(play.model.now).first_where(it => it.start == from)
        else panic("it's listed")
      period = play.model.devices[at].period()
      play.send(at, file.start, file.end, is_by_hand: true)

      _ = suspects.swap_remove((id, from))
      shown = shown_suspects(play.model, earliest, play.model.now)
      if play.model.devices[at].period() == period { expect shown == suspects }
      suspects = shown
    }

    play.check()
  })
}

test "fetching a missing or lost file changes no other file's suspect" (seed: u64) {
  set_time_limit(300s)
  check_fetching(seed, work_changes: 0)
}

test "fetching a file changes no other file's suspect under work either" (seed: u64) {
  set_time_limit(300s)
  check_fetching(seed, work_changes: 6)
}

test "fetching a file changes no other file's suspect under grace either" (seed: u64) {
  set_time_limit(300s)
  check_fetching(seed, work_changes: 2, grace_changes: 2)
}
