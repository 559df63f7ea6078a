// Groups missing files under the highest connection that explains them.
import ./pieces { cut, times_in_pieces, times_in_runs }
import ./quiet { Sender, is_within, quiet_spans }
import ./run { Run, has_file }
import ./span { Span }
import ./tree { Tree, is_behind }

// What's known of one device. `failed` is its missing and lost files, in order, and `awaited` is
// the time whose files are only pending or late.
pub data Evidence { sender: Sender, failed: List<Run>, awaited: List<Span> }

// A position in the tree, or in the list of evidence.
pub type Suspect = connection(Size) | device(Size)

pub data Silence { device: Size, files: Run }

// `span` runs from the start of the first of the silences to the end of the last. They're in the
// order of their devices.
pub data Incident { suspect: Suspect, span: Span, silences: List<Silence> }

pub fn Incident.device_count(self) -> Size { count_devices(@silences) }

// Keeps only the files that overlap the window.
pub fn Incident.during(self, window: Span) -> Incident? {
  silences = @silences.filter_map(it => Silence { ..it, files: try it.files.overlapping(window) })
  if silences.is_empty() { return none }
  Incident { suspect: @suspect, span: extent(silences), silences }
}

fn count_devices(silences: [Silence]) -> Size { Set.of(silences.map(it => it.device)).size }

// A device behind a connection, and the child connection that leads to it. That's none if the
// device is attached directly.
data Member { device: Size, branch: Size? }

// Puts each failed file in one incident.
pub fn find_incidents(tree: Tree, devices: [Evidence]) -> List<Incident> {
  require devices.all(it => it.sender.connection < tree.nodes.size)

  // A connection is blamed only for a time in which every device behind it has no file.
  claim every incident in result { had_no_uploads(tree, devices, incident) }

  // Each failed file is reported as often as it's given, which is once, and no other file is.
  claim every device in 0..devices.size {
    every file: Span {
      times_reported(result, device, file) == times_in_runs(devices[device].failed, file)
    }
  }

  quiet = quiet_spans(tree, devices.map(it => copy it.sender))
  members = members_by_connection(tree, devices)
  var unexplained = devices.map(it => copy it.failed), incidents = List<Incident>()

  // Parents come first, so the highest connection gets the first pick of the files.
  for at in 0..tree.nodes.size {
    invariant unexplained.size == devices.size
    invariant every device in 0..devices.size {
      every file: Span {
        times_reported(incidents, device, file) + times_in_runs(unexplained[device], file)
          == times_in_runs(devices[device].failed, file)
      }
    }

    invariant every it in incidents { had_no_uploads(tree, devices, it) }

    incidents.append(blame_connection(at, quiet[at], members[at], devices, edit unexplained))
  }

  incidents + lone_incidents(unexplained)
}

// Takes the files that one connection explains out of `unexplained`, and returns their incidents.
fn blame_connection(
  connection: Size,
  quiet: [Span],
  members: [Member],
  devices: [Evidence],
  edit unexplained: List<List<Run>>,
) -> List<Incident> {
  claim every it in result {
    it.suspect == :connection(connection) and is_within(it.span, quiet)
  }

  claim unexplained.size == (old unexplained).size
  claim every device in 0..unexplained.size {
    every file: Span {
      times_reported(result, device, file) + times_in_runs(unexplained[device], file)
        == times_in_runs((old unexplained)[device], file)
    }
  }

  outages = shared_outages(quiet, members, devices, unexplained)
  taken = take_silences(edit unexplained, members, outages)
  var incidents = List<Incident>()
  for done, silences in taken {
    invariant every it in incidents {
      it.suspect == :connection(connection) and is_within(it.span, quiet)
    }

    invariant every device in 0..unexplained.size {
      every file: Span {
        times_reported(incidents, device, file) == times_taken(taken[..done], device, file)
      }
    }

    incidents.push(Incident { suspect: :connection(connection), span: extent(silences), silences })
  }

  incidents
}

// Puts each device's files down to the device itself.
fn lone_incidents(unexplained: [List<Run>]) -> List<Incident> {
  claim every it in result {
    it.suspect is :device(own) and every silence in it.silences { silence.device == own }
  }

  claim every device in 0..unexplained.size {
    every file: Span {
      times_reported(result, device, file) == times_in_runs(unexplained[device], file)
    }
  }

  var incidents = List<Incident>()
  for device, runs in unexplained {
    invariant every it in 0..unexplained.size {
      every file: Span {
        times_reported(incidents, it, file)
          == if it < device { times_in_runs(unexplained[it], file) } else { 0 }
      }
    }

    spec earlier = incidents
    for done, files in runs {
      invariant every it in 0..unexplained.size {
        every file: Span {
          times_reported(incidents, it, file)
            == times_reported(earlier, it, file)
              + if it == device { times_in_runs(runs[..done], file) } else { 0 }
        }
      }

      silences: List<Silence> = [Silence { device, files }]
      incidents.push(Incident { suspect: :device(device), span: files.span, silences })
    }
  }

  incidents
}

fn members_by_connection(tree: Tree, devices: [Evidence]) -> List<List<Member>> {
  var members = List<List<Member>>.filled(tree.nodes.size, [])
  for device, it in devices {
    var branch: Size? = none, next: Size? = it.sender.connection
    while next is some(at) {
      members[at].push(Member { device, branch })
      branch = at
      next = tree.nodes[at].parent
    }
  }

  members
}

// Returns those of a connection's quiet spans in which it's the likeliest thing to have failed.
fn shared_outages(
  quiet: [Span],
  members: [Member],
  devices: [Evidence],
  unexplained: [List<Run>],
) -> List<Span> {
  claim every span in result { quiet.has(span) }

  var silent = List<List<Member>>.filled(quiet.size, [])
  for member in members {
    for piece in cut(unexplained[member.device], quiet) {
      at = piece.within else continue
      if silent[at].last() != member { silent[at].push(member) }
    }
  }

  var outages = List<Span>()
  for at, span in quiet {
    if silent[at].size < 2 { continue }

    // While the silence is all down one branch, a device whose file may still come could show that
    // the fault is lower down, so the connection isn't blamed yet.
    if is_one_branch(silent[at]) and members.any(it => devices[it.device].is_awaited(span)) {
      continue
    }

    outages.push(span)
  }

  outages
}

fn is_one_branch(members: [Member]) -> Bool {
  members.all(it => it.branch is not none and it.branch == members[0].branch)
}

fn Evidence.is_awaited(self, span: Span) -> Bool { @awaited.any(it => it.contains(span)) }

// Takes the members' files that lie inside each outage out of `unexplained`, and returns them.
fn take_silences(
  edit unexplained: List<List<Run>>,
  members: [Member],
  outages: [Span],
) -> List<List<Silence>> {
  claim result.size == outages.size
  claim every at, silences in result {
    every it in silences { outages[at].contains(it.files.span) }
  }

  claim unexplained.size == (old unexplained).size
  claim every device in 0..unexplained.size {
    every file: Span {
      times_taken(result, device, file) + times_in_runs(unexplained[device], file)
        == times_in_runs((old unexplained)[device], file)
    }
  }

  var taken = List<List<Silence>>.filled(outages.size, [])
  if outages.is_empty() { return taken }

  for member in members {
    invariant unexplained.size == (old unexplained).size
    invariant every device in 0..unexplained.size {
      every file: Span {
        times_taken(taken, device, file) + times_in_runs(unexplained[device], file)
          == times_in_runs((old unexplained)[device], file)
      }
    }

    pieces = cut(replace(edit unexplained[member.device], []), outages)
    for done, piece in pieces {
      invariant unexplained.size == (old unexplained).size
      invariant every device in 0..unexplained.size {
        every file: Span {
          times_taken(taken, device, file)
              + times_in_runs(unexplained[device], file)
              + (if device == member.device { times_in_pieces(pieces[done..], file) } else { 0 })
            == times_in_runs((old unexplained)[device], file)
        }
      }

      match piece.within {
        some(at) => taken[at].push(Silence { device: member.device, files: piece.files })
        none => unexplained[member.device].push(piece.files)
      }
    }
  }

  taken
}

// The shortest span that holds all of the silences.
fn extent(silences: [Silence]) -> Span {
  claim every it in silences { result.contains(it.files.span) }
  claim any it in silences { it.files.span.start == result.start }
  claim any it in silences { it.files.span.end == result.end }

  first = silences.min_by(it => it.files.span.start) else panic("an outage has silences")
  last = silences.max_by(it => it.files.span.end) else panic("an outage has silences")
  Span { start: first.files.span.start, end: last.files.span.end }
}

// If the incident blames a connection, every device behind it is in a gap for all of that time.
pub spec fn had_no_uploads(tree: Tree, devices: [Evidence], incident: Incident) -> Bool {
  if incident.suspect is :connection(blamed) {
    blamed < tree.nodes.size and every it in devices {
      if is_behind(tree, it.sender.connection, blamed) { is_within(incident.span, it.sender.gaps) }
    }
  }
}

// How many times a list has one of a device's files.
pub spec fn times_in_silences(silences: [Silence], device: Int, file: Span) -> Int {
  silences.count(it => it.device == device and has_file(it.files, file))
}

spec fn times_taken(taken: [List<Silence>], device: Int, file: Span) -> Int {
  taken.sum(silences => times_in_silences(silences, device, file))
}

pub spec fn times_reported(incidents: [Incident], device: Int, file: Span) -> Int {
  incidents.sum(incident => times_in_silences(incident.silences, device, file))
}
