// Groups missing files under the highest connection that explains them.
import ./blame_terms {
  Pair, blame_adds_up, explains, had_no_uploads, have_failed, is_blamed_on, is_on_their_way,
  spans_its_files, times_in_failed_runs, times_reported, was_never_cleared,
}
import ./outages { Member, has_member, members_by_connection, points_here, shared_outages }
import ./pieces { cut, times_in_pieces, times_in_runs }
import ./quiet { Sender, quiet_spans }
import ./run { Run, has_file }
import ./span { Span }
import ./span_lists { extent, intersection, is_in_order, is_within, joined }
import ./tree { Tree, earlier_is_higher, is_behind }

// What's known of one device. A file that only an operator has sent counts as one that hasn't come.
pub data Evidence {
  sender: Sender,
  failed: List<Run>,   // its missing and lost files, in order
  awaited: List<Run>,  // those that are only pending or late, in order

  // The files that would be missing or lost but for an operator, in order. They help to pick
  // suspects, and are in no incident.
  fetched: List<Run> = [],

  // The files that work covers, which count as not due. None of them is in `failed` or `fetched`.
  covered: List<Run> = [],
}

// The files that show that the device is silent.
pub fn Evidence.overdue(self) -> List<Run> { @failed + @fetched }

// Keeps only the overdue files that overlap a span.
pub fn Evidence.during(self, span: Span) -> Evidence {
  claim result.sender == @sender and result.awaited == @awaited
  claim every file: Span {
    if file.overlaps(span) {
      times_in_runs(result.failed, file) == times_in_runs(@failed, file)
        and times_in_runs(result.fetched, file) == times_in_runs(@fetched, file)
    } else {
      times_in_runs(result.failed, file) == 0 and times_in_runs(result.fetched, file) == 0
    }
  }

  Evidence {
    ..self,
    failed: @failed.filter_map(it => it.overlapping(span)),
    fetched: @fetched.filter_map(it => it.overlapping(span)),
  }
}

// A position in the tree or in the list of evidence, or the id of a piece of work.
pub type Suspect = connection(Size) | device(Size) | work(Text)

// Consecutive files of one device that are missing or lost.
pub data FailedRun { device: Size, files: Run }

// `span` runs from the start of the first of the runs to the end of the last. They're in the
// order of their devices.
pub data Incident { suspect: Suspect, span: Span, runs: List<FailedRun> }

pub fn Incident.of(take suspect: Suspect, take runs: List<FailedRun>) -> Incident {
  claim result.suspect == old suspect and result.runs == old runs and spans_its_files(result)
  claim any it in result.runs { it.files.span.start == result.span.start }
  claim any it in result.runs { it.files.span.end == result.span.end }

  span = extent(runs, it => it.files.span) else panic("an incident has files")
  Incident { suspect, span, runs }
}

pub fn Incident.device_count(self) -> Size { count_devices(@runs) }

// Keeps only the files that overlap the window.
pub fn Incident.during(self, window: Span) -> Incident? {
  claim if result is some(part) { part.suspect == @suspect }
  claim if result is some(part) and spans_its_files(self) {
    @span.contains(part.span) and spans_its_files(part)
  }

  claim every device: Int {
    every file: Span {
      shown = if result is some(part) { times_in_failed_runs(part.runs, device, file) } else { 0 }
      shown == if file.overlaps(window) { times_in_failed_runs(@runs, device, file) } else { 0 }
    }
  }

  var runs = List<FailedRun>()
  for done, it in @runs {
    invariant if spans_its_files(self) {
      every kept in runs { @span.contains(kept.files.span) }
    }

    invariant every device: Int {
      every file: Span {
        times_in_failed_runs(runs, device, file)
          == if file.overlaps(window) {
            times_in_failed_runs(@runs[..done], device, file)
          } else {
            0
          }
      }
    }

    if it.files.overlapping(window) is some(files) { runs.push(FailedRun { ..it, files }) }
  }

  if runs.is_empty() { return none }
  Incident.of(@suspect, runs)
}

fn count_devices(runs: [FailedRun]) -> Size { Set.of(runs.map(it => it.device)).size }

// Puts each failed file in one incident. `uncleared` has, for each connection, the time for which
// no file has ever come through it, in order.
pub fn find_incidents(tree: Tree, devices: [Evidence], uncleared: [List<Span>]) -> List<Incident> {
  require devices.all(it => it.sender.connection < tree.nodes.size)
  require uncleared.size == tree.nodes.size

  // A connection is blamed only for a time in which every device behind it has no file.
  claim every incident in result { had_no_uploads(tree, devices, incident) }
  claim every incident in result { was_never_cleared(uncleared, incident) }
  claim every incident in result { spans_its_files(incident) }

  // Each failed file is reported as often as it's given, which is once, and no other file is.
  claim every device in 0..devices.size {
    every file: Span {
      times_reported(result, device, file) == times_in_runs(devices[device].failed, file)
    }
  }

  // A file is only put down to its own device, or to a connection that the device is behind.
  claim every incident in result { is_on_their_way(tree, devices, incident) }

  // A file that a connection explains goes under that one or a higher one.
  spec has_order = (every it in devices { is_in_order(it.sender.silences) })
    and every spans in uncleared { is_in_order(spans) }
  claim if has_order {
    every top in 0..tree.nodes.size {
      every pair: Pair {
        if explains(tree, devices, uncleared, top, pair) {
          any blamed: Int {
            is_behind(tree, top, blamed) and is_blamed_on(result, blamed, pair.device, pair.file)
          }
        }
      }
    }
  }

  quiet = quiet_spans(tree, devices.map(it => copy it.sender))
  members = members_by_connection(tree, devices)
  var unexplained = devices.map(it => copy it.failed), incidents = List<Incident>()

  // Parents come first, so the highest connection gets the first pick of the files.
  for at in 0..tree.nodes.size {
    invariant unexplained.size == devices.size
    invariant every device in 0..devices.size {
      every file: Span {
        times_reported(incidents, device, file) + times_in_runs(unexplained[device], file)
          == times_in_runs(devices[device].failed, file)
      }
    }

    invariant every it in incidents { had_no_uploads(tree, devices, it) and spans_its_files(it) }
    invariant every it in incidents { was_never_cleared(uncleared, it) }
    invariant every it in incidents { is_on_their_way(tree, devices, it) }
    invariant every device in 0..devices.size {
      every file: Span {
        if times_in_runs(devices[device].failed, file) > 0 {
          times_in_runs(unexplained[device], file) > 0
            or any blamed in 0..at { is_blamed_on(incidents, blamed, device, file) }
        }
      }
    }

    invariant if has_order {
      every top in 0..at {
        every pair: Pair {
          if explains(tree, devices, uncleared, top, pair) {
            any blamed in 0..=top { is_blamed_on(incidents, blamed, pair.device, pair.file) }
          }
        }
      }
    }

    // A clearance isn't passed up the tree, since the connection may have had another parent then.
    unheard = intersection(quiet[at], uncleared[at])
    prove every pair: Pair {
      if has_order and explains(tree, devices, uncleared, at, pair) {
        is_in_order(unheard)
          and is_within(pair.stretch, unheard)
          and points_here(unheard, members[at], devices, pair)
      }
    }

    spec earlier = incidents
    found = blame_connection(at, unheard, members[at], devices, edit unexplained)
    spec added = found
    incidents.append(found)
    proof blame_adds_up(earlier, added)
  }

  lone = lone_incidents(devices, unexplained)
  proof blame_adds_up(incidents, lone)
  prove every top in 0..tree.nodes.size {
    every pair: Pair {
      every blamed in 0..=top {
        if explains(tree, devices, uncleared, top, pair)
            and is_blamed_on(incidents, blamed, pair.device, pair.file) {
          is_behind(tree, top, blamed)
        }
      }
    }
  } by {
    earlier_is_higher(tree, devices[pair.device].sender.connection, blamed, top)
  }

  incidents + lone
}

// Takes the files that one connection explains out of `unexplained`, and returns their incidents.
fn blame_connection(
  connection: Size,
  quiet: [Span],
  members: [Member],
  devices: [Evidence],
  edit unexplained: List<List<Run>>,
) -> List<Incident> {
  claim every it in result {
    it.suspect == :connection(connection) and is_within(it.span, quiet) and spans_its_files(it)
  }

  claim unexplained.size == (old unexplained).size
  claim every device in 0..unexplained.size {
    every file: Span {
      times_reported(result, device, file) + times_in_runs(unexplained[device], file)
        == times_in_runs((old unexplained)[device], file)
    }
  }

  claim every it in result {
    every run in it.runs { has_member(members, run.device) }
  }

  claim every device in 0..unexplained.size {
    every file: Span {
      if times_reported(result, device, file) > 0 { is_blamed_on(result, connection, device, file) }
    }
  }

  claim every pair: Pair {
    if is_in_order(quiet)
        and is_within(pair.stretch, quiet)
        and points_here(quiet, members, devices, pair)
        and have_failed(devices, pair)
        and pair.device < unexplained.size
        and times_in_runs((old unexplained)[pair.device], pair.file) > 0 {
      is_blamed_on(result, connection, pair.device, pair.file)
    }
  }

  outages = shared_outages(quiet, members, devices)
  taken = take_failed_runs(edit unexplained, members, outages)
  prove every pair: Pair {
    if is_in_order(quiet)
        and is_within(pair.stretch, quiet)
        and points_here(quiet, members, devices, pair)
        and have_failed(devices, pair)
        and pair.device < unexplained.size {
      is_within(pair.file, outages)
        and has_none_inside(unexplained, pair.device, outages)
        and times_in_runs(unexplained[pair.device], pair.file) == 0
    }
  }

  var incidents = List<Incident>()
  for done, runs in taken {
    invariant every device in 0..unexplained.size {
      every file: Span {
        times_reported(incidents, device, file) == times_taken(taken[..done], device, file)
      }
    }

    if runs.is_empty() { continue }  // A higher connection has taken them all.

    incidents.push(Incident.of(:connection(connection), runs))
  }

  incidents
}

// Puts each device's files down to the device itself.
fn lone_incidents(devices: [Evidence], unexplained: [List<Run>]) -> List<Incident> {
  claim every it in result {
    it.suspect is :device(own)
      and own < unexplained.size
      and spans_its_files(it)
      and every run in it.runs { run.device == own }
  }

  claim every device in 0..unexplained.size {
    every file: Span {
      times_reported(result, device, file) == times_in_runs(unexplained[device], file)
    }
  }

  var incidents = List<Incident>()
  for device, runs in unexplained {
    invariant every it in 0..unexplained.size {
      every file: Span {
        times_reported(incidents, it, file)
          == if it < device { times_in_runs(unexplained[it], file) } else { 0 }
      }
    }

    incidents.append(own_incidents(device, runs, devices[device].fetched + devices[device].covered))
  }

  incidents
}

// Runs that have only fetched or covered files between them are one silence, and so one incident.
fn own_incidents(device: Size, runs: [Run], unlisted: [Run]) -> List<Incident> {
  claim every it in result {
    it.suspect == :device(device)
      and spans_its_files(it)
      and every run in it.runs { run.device == device }
  }

  claim every it: Int {
    every file: Span {
      times_reported(result, it, file) == if it == device { times_in_runs(runs, file) } else { 0 }
    }
  }

  bridges = Set.of(joined(unlisted.map(it => it.span)))
  var incidents = List<Incident>(), gathered = List<FailedRun>()
  for done, files in runs {
    invariant every it: Int {
      every file: Span {
        times_reported(incidents, it, file) + times_in_failed_runs(gathered, it, file)
          == if it == device { times_in_runs(runs[..done], file) } else { 0 }
      }
    }

    invariant done < runs.size or gathered.is_empty()

    gathered.push(FailedRun { device, files })
    if runs.get(done + 1) is some(next)
        and Span.between(files.span.end, next.span.start) is some(between)
        and bridges.has(between) {
      continue
    }

    incidents.push(Incident.of(:device(device), replace(edit gathered, [])))
  }

  incidents
}

// Takes the members' files that lie inside each outage out of `unexplained`, and returns them.
fn take_failed_runs(
  edit unexplained: List<List<Run>>,
  members: [Member],
  outages: [Span],
) -> List<List<FailedRun>> {
  claim result.size == outages.size
  claim every at, runs in result {
    every it in runs { outages[at].contains(it.files.span) }
  }

  claim unexplained.size == (old unexplained).size
  claim every device in 0..unexplained.size {
    every file: Span {
      times_taken(result, device, file) + times_in_runs(unexplained[device], file)
        == times_in_runs((old unexplained)[device], file)
    }
  }

  claim every runs in result {
    every it in runs { has_member(members, it.device) }
  }

  claim if is_in_order(outages) {
    every it in members { has_none_inside(unexplained, it.device, outages) }
  }

  var taken = List<List<FailedRun>>.filled(outages.size, [])
  if outages.is_empty() { return taken }

  for finished, member in members {
    invariant if is_in_order(outages) {
      every it in members[..finished] { has_none_inside(unexplained, it.device, outages) }
    }

    invariant every device in 0..unexplained.size {
      every file: Span {
        times_taken(taken, device, file) + times_in_runs(unexplained[device], file)
          == times_in_runs((old unexplained)[device], file)
      }
    }

    pieces = cut(replace(edit unexplained[member.device], []), outages)
    for done, piece in pieces {
      invariant every runs in taken {
        every it in runs { has_member(members, it.device) }
      }

      invariant if is_in_order(outages) {
        every it in members[..finished + 1] { has_none_inside(unexplained, it.device, outages) }
      }

      invariant every device in 0..unexplained.size {
        every file: Span {
          times_taken(taken, device, file)
              + times_in_runs(unexplained[device], file)
              + (if device == member.device { times_in_pieces(pieces[done..], file) } else { 0 })
            == times_in_runs((old unexplained)[device], file)
        }
      }

      match piece.within {
        some(at) => taken[at].push(FailedRun { device: member.device, files: piece.files })
        none => unexplained[member.device].push(piece.files)
      }
    }
  }

  taken
}

spec fn times_taken(taken: [List<FailedRun>], device: Int, file: Span) -> Int {
  taken.sum(runs => times_in_failed_runs(runs, device, file))
}

spec fn has_none_inside(unexplained: [List<Run>], device: Int, spans: [Span]) -> Bool {
  runs = unexplained.get(device) else return true
  every run in runs {
    every file: Span {
      if has_file(run, file) { not is_within(file, spans) }
    }
  }
}
