// A slow model of the rules in README.md and NOTES.md, which shares none of the service's code. It
// has no gaps or runs, and looks at every file. Times are in minutes from the start of the scene.

pub data File { start: Int, end: Int, status: Text }

pub fn File.has_come(self) -> Bool { @status is "received" | "received_late" }
pub fn File.has_failed(self) -> Bool { @status is "missing" | "lost" }
pub fn File.overlaps(self, start: Int, end: Int) -> Bool { @start < end and start < @end }

pub data Device {
  id: Text,
  connection: Size,
  retention: Int,
  grace: Int? = none,
  is_retired: Bool = false,
  came: List<File> = [],  // in order
  lengths: List<Int> = [],
  delays: List<Int> = [],
  last_arrival: Int? = none,
  periods: Map<Int, Int> = Map(),  // the period that's expected at each minute between two files

  // The files that only an operator has sent, by their start, and the period that each was due by.
  fetched: Map<Int, Int> = Map(),
}

pub fn Device.period(self) -> Int {
  three = @lengths.last_items(3)
  latest = @lengths.last_items(if Set.of(three).size < three.size { 3 } else { 5 }).sorted()
  latest[latest.size / 2]
}

pub fn Device.delay(self) -> Int {
  latest = @delays.last_items(9).sorted()
  if latest.is_empty() { 0 } else { latest[(latest.size - 1) / 2] }
}

fn Device.status(self, end: Int, period: Int, now: Int) -> Text {
  age = now - end
  quarters_behind = 4 * (age - @delay())
  if age >= @retention { return "lost" }
  if 4 * age >= 3 * @retention { return "missing" }
  if quarters_behind >= 5 * period {
    return if @grace is some(grace) and age < grace { "late" } else { "missing" }
  }

  if quarters_behind >= period { "late" } else { "pending" }
}

fn Device.receive(edit self, start: Int, end: Int, now: Int, is_fetch: Bool) -> Int {
  if @is_retired {
    return if is_fetch { 404 } else { 401 }
  }

  if @came.any(it => it.start == start and it.end == end) {
    if not is_fetch { _ = @fetched.swap_remove(start) }
    return 200
  }

  if @came.any(it => it.overlaps(start, end)) { return 409 }

  first = @came.first()?.start
  newest = @came.last()?.end
  period = if start < (first else end) { end - start } else { @periods.get(start) else @period() }
  is_late = first is not none and @status(end, period, now) != "pending"
  if is_fetch { @fetched[start] = period }

  period_before = if first is none { 0 } else { @period() }
  if end > (newest else start) {
    @lengths.push(end - start)
    if not is_fetch { @add_delay(max(now - end, 0), now) }
  }

  for minute in (newest else start)..start { @periods[minute] = max(period_before, @period()) }
  for minute in end..(first else end) { @periods[minute] = @period() }

  @came.push(File { start, end, status: if is_late { "received_late" } else { "received" } })
  @came.sort_by(it => it.start)
  201
}

fn Device.add_delay(edit self, delay: Int, now: Int) {
  is_same_burst = @last_arrival is some(last) and 2 * (now - last) < @period()
  if not is_same_burst { @delays.push(delay) } else if @delays.size == 1 { @delays = [delay] }
  @last_arrival = now
}

// Every file that has begun by now, in order.
pub fn Device.files(self, now: Int) -> List<File> {
  if @is_retired { return @came.filter(it => it.start < now) }

  var files = List<File>(), start = @came.first()?.start else now
  while start < now {
    next = @came.first_where(it => it.start >= start)
    if next is some(file) and file.start == start {
      files.push(file)
    } else {
      period = @periods.get(start) else @period()
      end = min(start + period, next?.start else start + period)
      files.push(File { start, end, status: @status(end, period, now) })
    }

    start = files[files.size - 1].end
  }

  files
}

// The same files as blame sees them, with those that only an operator has sent as if they hadn't
// come.
fn Device.evidence(self, now: Int) -> List<File> {
  @files(now).filter_map(file => {
    period = @fetched.get(file.start) else return copy file
    if @is_retired { none } else { File { ..file, status: @status(file.end, period, now) } }
  })
}

// A file that a device sent, and the connections that it was behind at that moment.
pub data Arrival { start: Int, end: Int, through: List<Size> }

pub data Work { start: Int, end: Int, connection: Size?, devices: List<Size> }

// A connection is a position in `parents`, and comes after its parent.
pub data Model {
  now: Int,
  parents: List<Size?>,
  devices: List<Device>,
  arrivals: List<Arrival> = [],
  work: Map<Text, Work> = Map(),
}

// Returns the HTTP status that the upload should get.
pub fn Model.receive(edit self, device: Size, start: Int, end: Int, is_fetch: Bool) -> Int {
  status = @devices[device].receive(start, end, @now, is_fetch)
  if status is 200 | 201 and not is_fetch {
    @arrivals.push(Arrival { start, end, through: @path(device) })
  }

  status
}

// The connections from a device up to its root.
pub fn Model.path(self, device: Size) -> List<Size> {
  var path = List<Size>(), next: Size? = @devices[device].connection
  while next is some(connection) {
    path.push(connection)
    next = @parents[connection]
  }

  path
}

// A device's files, with those that work excuses.
pub fn Model.files(self, device: Size) -> List<File> {
  @devices[device].files(@now).map(file => {
    was_off = @work.any((_, it) => {
      it.devices.has(device) and it.start <= file.start and file.end <= it.end
    })

    if was_off and not file.has_come() { File { ..file, status: "excused" } } else { copy file }
  })
}

// The work that gets a file which its device hasn't sent.
fn Model.covering(self, device: Size, file: File) -> Text? {
  if file.has_come() { return none }

  due = file.end + @devices[device].delay()
  covers = @work.entry_list().filter(entry => {
    it = entry.value
    is_named = it.devices.has(device)
    is_behind = it.connection is some(connection) and @path(device).has(connection)
    (it.start <= due < it.end and (is_named or is_behind))
      or (is_named and file.overlaps(it.start, it.end))
  })

  covers.min_by(it => (it.value.start, it.key[..]))?.key
}

pub data MissingFile is Ordered { overwritten_at: Int, device: Text, start: Int, end: Int }

pub fn Model.recovery_list(self) -> List<MissingFile> {
  List
    .filled_by(@devices.size, at => at)
    .flat_map(at => {
      device = @devices[at]
      @files(at).filter(it => it.status == "missing").map(it => MissingFile {
        overwritten_at: it.end + device.retention,
        device: device.id,
        start: it.start,
        end: it.end,
      })
    })
    .sorted()
}

// The suspect for each failed file in a window, by its device and its start. The window only picks
// the files, and has no say in who's blamed.
pub fn Model.suspects(self, from: Int, to: Int) -> Map<(Text, Int), Text> {
  var files = List<(Size, File)>()
  for at, device in @devices {
    for file in device.evidence(@now) {
      is_covered = @covering(at, file) is not none
      files.push((at, if is_covered { File { ..file, status: "pending" } } else { copy file }))
    }
  }

  var blamed = Map<(Size, Int), Size>()
  for connection in 0..@parents.size {
    behind = files.filter(((device, _)) => @path(device).has(connection))
    heard = behind.filter(((_, file)) => file.has_come()).map(((_, file)) => (file.start, file.end))
      + @arrivals.filter(it => it.through.has(connection)).map(it => (it.start, it.end))
    for start in [Int.min_value()] + heard.map(it => it.1) {
      end = heard.filter(it => it.1 > start).map(it => it.0).min() else Int.max_value()
      if end <= start { continue }

      silent = behind.filter(((_, file)) => {
        file.has_failed() and start <= file.start and file.end <= end
      })

      // A device isn't due yet if it has a file that's awaited, and none that has failed.
      during = behind.filter(((_, file)) => file.overlaps(start, end))
      is_undecided = during.any(((device, file)) => {
        file.status is "pending" | "late"
          and not during.any(it => it.0 == device and it.1.has_failed())
      })

      devices = Set.of(silent.map(it => it.0))
      branches = Set.of(silent.map(it => @branch(connection, it.0)))
      if devices.size >= 2 and (branches.size >= 2 or not is_undecided) {
        for (device, file) in silent { _ = blamed.get_or_insert((device, file.start), connection) }
      }
    }
  }

  var suspects = Map<(Text, Int), Text>()
  for at, device in @devices {
    for file in @files(at).filter(it => it.has_failed() and it.overlaps(from, to)) {
      suspects[(copy device.id, file.start)] =
        @covering(at, file) else blamed.get((at, file.start)).map(it => "c{it}") else copy device.id
    }
  }

  suspects
}

// The device, start and end of each incident that's put down to a device, given the suspects.
pub fn Model.lone_incidents(self, suspects: Map<(Text, Int), Text>) -> List<(Text, Int, Int)> {
  var incidents = List<(Text, Int, Int)>()
  for at, device in @devices {
    var is_open = false
    for file in device.evidence(@now) {
      if suspects.get((device.id, file.start)) == device.id {
        if not is_open { incidents.push((copy device.id, file.start, file.end)) }
        incidents[incidents.size - 1].2 = file.end
        is_open = true
      } else {
        was_fetched = device.fetched.has(file.start) and file.has_failed()
        is_open = is_open and (was_fetched or @covering(at, file) is not none)
      }
    }
  }

  incidents.sorted()
}

// A device that's attached directly is a branch of its own.
fn Model.branch(self, connection: Size, device: Size) -> Text {
  path = @path(device)
  if path.find(connection) is some(step) and step > 0 {
    "c{path[step - 1]}"
  } else {
    @devices[device].id
  }
}
