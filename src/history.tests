// Plays generated histories on the server and on the model at once. Files come late or not at all,
// the power fails, and periods, retentions, graces, work and the tree all change.
import json { Json }
import random { Rng }
import server/scenarios { TestClient, power_loss, start }
import ./model { Device, Model, Work }
import ./scene { file_path, move_clock_to, new_device_client, operator, plan }

const connection_count = 5
pub const device_count = 6
const work_count = 8
const periods = [5, 10, 15, 30]
const retentions = [20, 60, 120, 600]
pub const graces = [1, 15, 30, 50, 100, 10_080]

// No file begins before this minute.
pub const earliest = -120

// What a device is really doing, which the server has to learn.
pub data Equipment { client: TestClient, period: Int, delay: Int, next_start: Int }

pub data Play { rng: Rng, model: Model, equipment: List<Equipment> = [], broken: Size? = none }

pub fn Play.pick(edit self, choices: [Int]) -> Int { choices[@rng.below(choices.size)] }

pub fn Play.new(seed: u64) -> Play {
  var play = Play { rng: random.new(seed), model: Model { now: 0, parents: [none], devices: [] } }
  for at in 1..connection_count { play.model.parents.push(play.rng.below(at)) }
  for at in 0..device_count {
    connection = play.rng.below(connection_count)
    retention = play.pick(retentions)
    play.model.devices.push(Device { id: "d{at}", connection, retention })
  }

  play.supply()
  for at in 0..device_count {
    period = play.pick(periods)
    delay = play.pick([0, 2, 10])
    client = new_device_client("d{at}")
    play.equipment.push(Equipment {
      client,
      period,
      delay,
      next_start: -period - play.pick([0, 0, 3]),
    })
  }

  play
}

data ListedConnection { id: Text, parent: Text? }
data ListedDevice { id: Text, connection: Text, retention_seconds: Int, grace_seconds: Int? }
data Network is Json { connections: List<ListedConnection>, devices: List<ListedDevice> }

pub fn Play.supply(self) {
  connections = List.filled_by(connection_count, at => {
    ListedConnection { id: "c{at}", parent: @model.parents[at].map(parent => "c{parent}") }
  })

  devices = @model.devices.filter(it => not it.is_retired).map(it => {
    ListedDevice {
      id: it.id,
      connection: "c{it.connection}",
      retention_seconds: it.retention * 60,
      grace_seconds: it.grace.map(grace => grace * 60),
    }
  })

  expect operator().put("/network", json.encode(Network { connections, devices })).status() == 204
}

pub fn Play.send(edit self, at: Size, from: Int, to: Int, is_fetch: Bool = false) {
  client = if is_fetch { operator() } else { @equipment[at].client }
  status = client.put(file_path("d{at}", from, to), "counters", :text).status()
  expect status == @model.receive(at, from, to, is_fetch)
}

// Each step begins on a minute, though the requests before it took a little time.
pub fn Play.pass_time(edit self) {
  @model.now += @pick([1, 5, 5, 10, 15])
  move_clock_to(@model.now)
  for at in 0..device_count {
    is_cut_off = @broken is some(connection) and @model.path(at).has(connection)
    while @equipment[at].next_start + @equipment[at].period + @equipment[at].delay <= @model.now {
      from = @equipment[at].next_start
      @equipment[at].next_start += @equipment[at].period
      if not is_cut_off and @rng.below(10) > 0 { @send(at, from, from + @equipment[at].period) }
    }
  }
}

fn Play.change_network(edit self, at: Size) {
  match @rng.below(4) {
    0 => @model.devices[at].retention = @pick(retentions)
    1 => {
      @model.devices[at].connection = @rng.below(connection_count)
      @model.devices[at].is_retired = false
    }
    2 => @model.devices[at].is_retired = not @model.devices[at].is_retired
    else => {
      moved = 1 + @rng.below(connection_count - 1)
      @model.parents[moved] = if @rng.below(5) == 0 { none } else { @rng.below(moved) }
    }
  }

  @supply()
}

pub fn Play.disturb(edit self) {
  at = @rng.below(device_count)
  is_fetch = @rng.below(2) == 0
  match @rng.below(12) {
    0..=1 => @broken = @rng.below(connection_count)
    2 => @broken = none
    3..=4 => @equipment[at].period = @pick(periods)
    5..=7 => @change_network(at)
    8..=9 => {
      ended = @model.devices[at].files(@model.now).filter(it => it.end <= @model.now)
      if @rng.choice(ended) is some(file) { @send(at, file.start, file.end, is_fetch) }
    }
    10 => {
      to = @model.now - @rng.below(60)
      @send(at, to - @pick([1, 7, 40]), to, is_fetch)
    }
    else => {
      power_loss()
      start([])
    }
  }
}

pub fn Play.take_steps(edit self, count: Size) {
  for _ in 0..count {
    @pass_time()
    @disturb()
  }
}

// Gives a grace to some devices, and takes it from some others.
pub fn Play.change_graces(edit self) {
  for _ in 0..3 {
    grace: Int? = if @rng.below(4) == 0 { none } else { @pick(graces) }
    at = @rng.below(device_count)
    @model.devices[at].grace = grace
  }

  @supply()
}

pub fn Play.change_work(edit self) {
  id = "w{@rng.below(work_count)}"
  if @rng.below(6) == 0 {
    status = if @model.work.swap_remove(id) is none { 404 } else { 204 }
    expect operator().delete("/work/{id}").status() == status
    return
  }

  // Most times are multiples of five minutes, so that they tie with one another and with periods.
  from = (@model.now - @rng.below(90) + 15) / 5 * 5 + @pick([0, 0, 0, 2])
  var work = Work {
    start: from,
    end: from + @pick([1, 5, 15, 30, 90]),
    connection: none,
    devices: [],
  }

  if @rng.below(2) == 0 {
    work.connection = @rng.below(connection_count)
  } else {
    for _ in 0..3 { work.devices.push_unique(@rng.below(device_count)) }
  }

  target = work.connection.map(at => "c{at}") else "[{work.devices.map(at => "d{at}").join(" ")}]"
  status = if work.devices.any(at => @model.devices[at].is_retired) {
    400
  } else if @model.work.put(id, work) is none {
    201
  } else {
    200
  }

  expect plan(id, target, work.start, work.end).status() == status
}
