// Compares `find_incidents` with a slow model that looks at every file and every second.
import random
import ./blame { Evidence, Suspect, find_incidents }
import ./gap { all_time }
import ./quiet { Sender }
import ./run { Run }
import ./span { Span }
import ./tree { Connection, Tree }

const horizon = 12

type Fate = came | failed | awaited
data File { device: Size, start: Size, end: Size, fate: Fate }

// Each device's files cover the time up to the horizon. `homes` has each device's connection.
data World { tree: Tree, homes: List<Size>, files: List<File> }

fn random_world(seed: u64) -> World {
  var rng = random.new(seed), connections = List<Connection>(), homes = List<Size>()
  for at in 0..1 + rng.below(6) {
    is_root = at == 0 or rng.below(8) == 0
    connections.push(Connection {
      id: "c{at}",
      parent: if is_root { none } else { "c{rng.below(at)}" },
    })
  }

  var files = List<File>()
  for device in 0..2 + rng.below(5) {
    homes.push(rng.below(connections.size))
    period = 1 + rng.below(3)
    awaited_from = rng.below(horizon * 2)
    reliability = rng.below(4)
    for start in 0..horizon by period {
      unheard: Fate = if start >= awaited_from { :awaited } else { :failed }
      fate = if rng.below(6) < reliability { :came } else { unheard }
      files.push(File { device, start, end: start + period, fate })
    }
  }

  World { tree: Tree.of(connections), homes, files }
}

// The connections from a device up to its root.
fn World.path(self, device: Size) -> List<Size> {
  var path: List<Size> = [@homes[device]]
  while @tree.nodes[path[path.size - 1]].parent is some(parent) { path.push(parent) }

  path
}

fn World.was_heard(self, connection: Size, second: Int) -> Bool {
  @files.any(it => {
    it.fate is :came and it.start <= second < it.end and @path(it.device).has(connection)
  })
}

fn World.model(self) -> Map<(Size, Size), Suspect> {
  var suspects = Map<(Size, Size), Suspect>()
  for connection in 0..@tree.nodes.size {
    behind = @files.filter(it => @path(it.device).has(connection))
    var start = 0
    while start < horizon {
      var end = start
      while end < horizon and not @was_heard(connection, end) { end += 1 }

      files = behind.filter(it => it.fate is :failed and start <= it.start and it.end <= end)

      // A device that's attached directly is a branch of its own.
      branches = Set.of(files.map(it => match @path(it.device).find(connection) {
        some(step) if step > 0 => "connection {@path(it.device)[step - 1]}"
        else => "device {it.device}"
      }))

      is_undecided = behind.any(it => it.fate is :awaited and it.start <= start < it.end)
      is_shared = Set.of(files.map(it => it.device)).size >= 2
      if is_shared and (branches.size >= 2 or not is_undecided) {
        for file in files {
          _ = suspects.get_or_insert((file.device, file.start), :connection(connection))
        }
      }

      start = end + 1
    }
  }

  for file in @files {
    if file.fate is :failed and not suspects.has((file.device, file.start)) {
      suspects[(file.device, file.start)] = :device(file.device)
    }
  }

  suspects
}

// Joins the files that touch.
fn joined(files: [File]) -> List<Span> {
  var spans = List<Span>()
  for file in files {
    if spans.last()?.end == file.start {
      spans[spans.size - 1].end = file.end
    } else {
      spans.push(Span { start: file.start, end: file.end })
    }
  }

  spans
}

fn World.evidence(self, device: Size) -> Evidence {
  files = @files.filter(it => it.device == device)
  silences = joined(files.filter(it => it.fate is not :came))
  Evidence {
    sender: Sender { connection: @homes[device], silences },
    failed: joined(files.filter(it => it.fate is :failed))
      .map(span => Run { span, file_length: files[0].end }),
    awaited: joined(files.filter(it => it.fate is :awaited))
      .map(span => Run { span, file_length: files[0].end }),
  }
}

test "each failed file is in one incident, under the suspect that the model picks" (seed: u64) {
  world = random_world(seed)
  devices = List.filled_by(world.homes.size, device => world.evidence(device))
  var suspects = Map<(Size, Size), Suspect>()
  uncleared = List<List<Span>>.filled(world.tree.nodes.size, [all_time.span])
  for incident in find_incidents(world.tree, devices, uncleared) {
    for run in incident.runs {
      for start in run.files.span.start..run.files.span.end by run.files.file_length {
        expect not suspects.has((run.device, start))
        suspects[(run.device, start)] = incident.suspect
      }
    }
  }

  expect suspects == world.model()
}
