// Groups missing files under the highest connection that explains them.
import ./pieces { cut, times_in_pieces, times_in_runs }
import ./quiet { Sender, is_in_order, is_within, quiet_spans }
import ./run { Run, has_file }
import ./span { Span }
import ./tree { Tree, earlier_is_higher, is_behind, is_behind_both }

// What's known of one device. `failed` is its missing and lost files, in order, and `awaited` is
// the time whose files are only pending or late.
pub data Evidence { sender: Sender, failed: List<Run>, awaited: List<Span> }

// A position in the tree, or in the list of evidence.
pub type Suspect = connection(Size) | device(Size)

pub data Silence { device: Size, files: Run }

// `span` runs from the start of the first of the silences to the end of the last. They're in the
// order of their devices.
pub data Incident { suspect: Suspect, span: Span, silences: List<Silence> }

pub fn Incident.device_count(self) -> Size { count_devices(@silences) }

// Keeps only the files that overlap the window.
pub fn Incident.during(self, window: Span) -> Incident? {
  silences = @silences.filter_map(it => Silence { ..it, files: try it.files.overlapping(window) })
  if silences.is_empty() { return none }
  Incident { suspect: @suspect, span: extent(silences), silences }
}

fn count_devices(silences: [Silence]) -> Size { Set.of(silences.map(it => it.device)).size }

// A device behind a connection, and the child connection that leads to it. That's none if the
// device is attached directly.
data Member { device: Size, branch: Size? }

// Puts each failed file in one incident.
pub fn find_incidents(tree: Tree, devices: [Evidence]) -> List<Incident> {
  require devices.all(it => it.sender.connection < tree.nodes.size)

  // A connection is blamed only for a time in which every device behind it has no file.
  claim every incident in result { had_no_uploads(tree, devices, incident) }

  // Each failed file is reported as often as it's given, which is once, and no other file is.
  claim every device in 0..devices.size {
    every file: Span {
      times_reported(result, device, file) == times_in_runs(devices[device].failed, file)
    }
  }

  // A file is only put down to its own device, or to a connection that the device is behind.
  claim every incident in result { is_on_their_way(tree, devices, incident) }

  // A file that a connection explains goes under that one or a higher one. The only exception is
  // when a higher one has taken the other device's file, which leaves this one alone.
  spec has_order = every it in devices { is_in_order(it.sender.gaps) }
  claim if has_order {
    every top in 0..tree.nodes.size {
      every pair: Pair {
        if explains(tree, devices, top, pair) {
          any blamed: Int {
            is_behind(tree, top, blamed) and settles(result, top, blamed, pair)
          }
        }
      }
    }
  }

  quiet = quiet_spans(tree, devices.map(it => copy it.sender))
  members = members_by_connection(tree, devices)
  var unexplained = devices.map(it => copy it.failed), incidents = List<Incident>()

  // Parents come first, so the highest connection gets the first pick of the files.
  for at in 0..tree.nodes.size {
    invariant unexplained.size == devices.size
    invariant every device in 0..devices.size {
      every file: Span {
        times_reported(incidents, device, file) + times_in_runs(unexplained[device], file)
          == times_in_runs(devices[device].failed, file)
      }
    }

    invariant every it in incidents { had_no_uploads(tree, devices, it) }

    invariant every it in incidents { is_on_their_way(tree, devices, it) }
    invariant every device in 0..devices.size {
      every file: Span {
        if times_in_runs(devices[device].failed, file) > 0 {
          times_in_runs(unexplained[device], file) > 0
            or any blamed in 0..at { is_blamed_on(incidents, blamed, device, file) }
        }
      }
    }

    invariant if has_order {
      every top in 0..at {
        every pair: Pair {
          if explains(tree, devices, top, pair) {
            any blamed in 0..=top { settles(incidents, top, blamed, pair) }
          }
        }
      }
    }

    prove every pair: Pair {
      if has_order and explains(tree, devices, at, pair) {
        is_in_order(quiet[at])
          and is_within(pair.stretch, quiet[at])
          and points_here(members[at], devices, pair)
      }
    }

    spec earlier = incidents
    found = blame_connection(at, quiet[at], members[at], devices, edit unexplained)
    spec added = found
    incidents.append(found)
    proof blame_adds_up(earlier, added)
  }

  lone = lone_incidents(unexplained)
  proof blame_adds_up(incidents, lone)
  prove every top in 0..tree.nodes.size {
    every pair: Pair {
      every blamed in 0..=top {
        if explains(tree, devices, top, pair) and settles(incidents, top, blamed, pair) {
          is_behind(tree, top, blamed)
        }
      }
    }
  } by {
    earlier_is_higher(tree, devices[pair.device].sender.connection, blamed, top)
    earlier_is_higher(tree, devices[pair.other].sender.connection, blamed, top)
  }

  incidents + lone
}

// Takes the files that one connection explains out of `unexplained`, and returns their incidents.
fn blame_connection(
  connection: Size,
  quiet: [Span],
  members: [Member],
  devices: [Evidence],
  edit unexplained: List<List<Run>>,
) -> List<Incident> {
  claim every it in result {
    it.suspect == :connection(connection) and is_within(it.span, quiet)
  }

  claim unexplained.size == (old unexplained).size
  claim every device in 0..unexplained.size {
    every file: Span {
      times_reported(result, device, file) + times_in_runs(unexplained[device], file)
        == times_in_runs((old unexplained)[device], file)
    }
  }

  claim every it in result {
    every silence in it.silences { has_member(members, silence.device) }
  }

  claim every device in 0..unexplained.size {
    every file: Span {
      if times_reported(result, device, file) > 0 { is_blamed_on(result, connection, device, file) }
    }
  }

  claim every pair: Pair {
    if is_in_order(quiet)
        and is_within(pair.stretch, quiet)
        and points_here(members, devices, pair)
        and is_unexplained(old unexplained, pair) {
      is_blamed_on(result, connection, pair.device, pair.file)
    }
  }

  outages = shared_outages(quiet, members, devices, unexplained)
  taken = take_silences(edit unexplained, members, outages)
  prove every pair: Pair {
    if is_in_order(quiet)
        and is_within(pair.stretch, quiet)
        and points_here(members, devices, pair)
        and is_unexplained(old unexplained, pair) {
      is_within(pair.file, outages)
        and has_none_inside(unexplained, pair.device, outages)
        and times_in_runs(unexplained[pair.device], pair.file) == 0
    }
  }

  var incidents = List<Incident>()
  for done, silences in taken {
    invariant every device in 0..unexplained.size {
      every file: Span {
        times_reported(incidents, device, file) == times_taken(taken[..done], device, file)
      }
    }

    incidents.push(Incident { suspect: :connection(connection), span: extent(silences), silences })
  }

  incidents
}

// Puts each device's files down to the device itself.
fn lone_incidents(unexplained: [List<Run>]) -> List<Incident> {
  claim every it in result {
    it.suspect is :device(own)
      and own < unexplained.size
      and every silence in it.silences { silence.device == own }
  }

  claim every device in 0..unexplained.size {
    every file: Span {
      times_reported(result, device, file) == times_in_runs(unexplained[device], file)
    }
  }

  var incidents = List<Incident>()
  for device, runs in unexplained {
    invariant every it in 0..unexplained.size {
      every file: Span {
        times_reported(incidents, it, file)
          == if it < device { times_in_runs(unexplained[it], file) } else { 0 }
      }
    }

    spec earlier = incidents
    for done, files in runs {
      invariant every it in 0..unexplained.size {
        every file: Span {
          times_reported(incidents, it, file)
            == times_reported(earlier, it, file)
              + if it == device { times_in_runs(runs[..done], file) } else { 0 }
        }
      }

      silences: List<Silence> = [Silence { device, files }]
      incidents.push(Incident { suspect: :device(device), span: files.span, silences })
    }
  }

  incidents
}

fn members_by_connection(tree: Tree, devices: [Evidence]) -> List<List<Member>> {
  claim result.size == tree.nodes.size
  claim every top, members in result {
    every it in members { is_member(tree, devices, top, it) }
  }

  claim every top, members in result {
    every device, it in devices {
      if is_behind(tree, it.sender.connection, top) { has_member(members, device) }
    }
  }

  var members = List<List<Member>>.filled(tree.nodes.size, [])
  for device, it in devices {
    var branch: Size? = none, next: Size? = it.sender.connection
    while next is some(at) {
      invariant if next is some(above) {
        is_member(tree, devices, above, Member { device, branch })
      }

      invariant every top, listed in members {
        if is_behind(tree, it.sender.connection, top) {
          has_member(listed, device) or (next is some(above) and is_behind(tree, above, top))
        }
      }

      members[at].push(Member { device, branch })
      proof is_behind_both(tree, it.sender.connection, at, tree.nodes[at].parent else at)
      branch = at
      next = tree.nodes[at].parent
    }
  }

  members
}

// Returns those of a connection's quiet spans in which it's the likeliest thing to have failed.
fn shared_outages(
  quiet: [Span],
  members: [Member],
  devices: [Evidence],
  unexplained: [List<Run>],
) -> List<Span> {
  claim every span in result { quiet.has(span) }

  claim if is_in_order(quiet) { is_in_order(result) }
  claim every pair: Pair {
    if is_in_order(quiet)
        and is_within(pair.stretch, quiet)
        and points_here(members, devices, pair)
        and is_unexplained(unexplained, pair) {
      is_within(pair.stretch, result)
    }
  }

  silent = silent_members(quiet, members, unexplained)
  var outages = List<Span>()
  for at, span in quiet {
    invariant if is_in_order(quiet) { is_in_order(outages) }
    invariant every it in outages { quiet[..at].has(it) }
    invariant every pair: Pair {
      if is_in_order(quiet)
          and is_within(pair.stretch, quiet[..at])
          and points_here(members, devices, pair)
          and is_unexplained(unexplained, pair) {
        is_within(pair.stretch, outages)
      }
    }

    if silent[at].size < 2 { continue }

    // While the silence is all down one branch, a device whose file may still come could show that
    // the fault is lower down, so the connection isn't blamed yet.
    if is_one_branch(silent[at]) and members.any(it => devices[it.device].is_awaited(span)) {
      continue
    }

    outages.push(span)
  }

  outages
}

// Returns, for each quiet span, the members that have unexplained files inside it.
fn silent_members(
  quiet: [Span],
  members: [Member],
  unexplained: [List<Run>],
) -> List<List<Member>> {
  claim result.size == quiet.size
  claim if is_in_order(quiet) {
    every it in members { is_noted(result, quiet, it, unexplained[it.device]) }
  }

  var silent = List<List<Member>>.filled(quiet.size, [])
  for done, member in members {
    invariant if is_in_order(quiet) {
      every it in members[..done] { is_noted(silent, quiet, it, unexplained[it.device]) }
    }

    pieces = cut(unexplained[member.device], quiet)
    for seen, piece in pieces {
      invariant every it in pieces[..seen] {
        if it.within is some(at) { silent[at].has(member) }
      }

      at = piece.within else continue
      if silent[at].last() != member { silent[at].push(member) }
    }
  }

  silent
}

fn is_one_branch(members: [Member]) -> Bool {
  members.all(it => it.branch is not none and it.branch == members[0].branch)
}

fn Evidence.is_awaited(self, span: Span) -> Bool { @awaited.any(it => it.contains(span)) }

// Takes the members' files that lie inside each outage out of `unexplained`, and returns them.
fn take_silences(
  edit unexplained: List<List<Run>>,
  members: [Member],
  outages: [Span],
) -> List<List<Silence>> {
  claim result.size == outages.size
  claim every at, silences in result {
    every it in silences { outages[at].contains(it.files.span) }
  }

  claim unexplained.size == (old unexplained).size
  claim every device in 0..unexplained.size {
    every file: Span {
      times_taken(result, device, file) + times_in_runs(unexplained[device], file)
        == times_in_runs((old unexplained)[device], file)
    }
  }

  claim every silences in result {
    every it in silences { has_member(members, it.device) }
  }

  claim if is_in_order(outages) {
    every it in members { has_none_inside(unexplained, it.device, outages) }
  }

  var taken = List<List<Silence>>.filled(outages.size, [])
  if outages.is_empty() { return taken }

  for finished, member in members {
    invariant if is_in_order(outages) {
      every it in members[..finished] { has_none_inside(unexplained, it.device, outages) }
    }

    invariant unexplained.size == (old unexplained).size
    invariant every device in 0..unexplained.size {
      every file: Span {
        times_taken(taken, device, file) + times_in_runs(unexplained[device], file)
          == times_in_runs((old unexplained)[device], file)
      }
    }

    pieces = cut(replace(edit unexplained[member.device], []), outages)
    for done, piece in pieces {
      invariant every silences in taken {
        every it in silences { has_member(members, it.device) }
      }

      invariant if is_in_order(outages) {
        every it in members[..finished + 1] { has_none_inside(unexplained, it.device, outages) }
      }

      invariant unexplained.size == (old unexplained).size
      invariant every device in 0..unexplained.size {
        every file: Span {
          times_taken(taken, device, file)
              + times_in_runs(unexplained[device], file)
              + (if device == member.device { times_in_pieces(pieces[done..], file) } else { 0 })
            == times_in_runs((old unexplained)[device], file)
        }
      }

      match piece.within {
        some(at) => taken[at].push(Silence { device: member.device, files: piece.files })
        none => unexplained[member.device].push(piece.files)
      }
    }
  }

  taken
}

// The shortest span that holds all of the silences.
fn extent(silences: [Silence]) -> Span {
  claim every it in silences { result.contains(it.files.span) }
  claim any it in silences { it.files.span.start == result.start }
  claim any it in silences { it.files.span.end == result.end }

  first = silences.min_by(it => it.files.span.start) else panic("an outage has silences")
  last = silences.max_by(it => it.files.span.end) else panic("an outage has silences")
  Span { start: first.files.span.start, end: last.files.span.end }
}

// If the incident blames a connection, every device behind it is in a gap for all of that time.
pub spec fn had_no_uploads(tree: Tree, devices: [Evidence], incident: Incident) -> Bool {
  if incident.suspect is :connection(blamed) {
    blamed < tree.nodes.size and every it in devices {
      if is_behind(tree, it.sender.connection, blamed) { is_within(incident.span, it.sender.gaps) }
    }
  }
}

// How many times a list has one of a device's files.
pub spec fn times_in_silences(silences: [Silence], device: Int, file: Span) -> Int {
  silences.count(it => it.device == device and has_file(it.files, file))
}

spec fn times_taken(taken: [List<Silence>], device: Int, file: Span) -> Int {
  taken.sum(silences => times_in_silences(silences, device, file))
}

pub spec fn times_reported(incidents: [Incident], device: Int, file: Span) -> Int {
  incidents.sum(incident => times_in_silences(incident.silences, device, file))
}

pub spec fn is_on_their_way(tree: Tree, devices: [Evidence], incident: Incident) -> Bool {
  every it in incident.silences {
    it.device < devices.size and match incident.suspect {
      :connection(blamed) => is_behind(tree, devices[it.device].sender.connection, blamed)
      :device(own) => it.device == own
    }
  }
}

// Two devices with a file each, and a stretch of time that holds both files.
pub data Pair { device: Size, file: Span, other: Size, other_file: Span, stretch: Span }
  where device != other and stretch.contains(file) and stretch.contains(other_file)

// Whether the connection `top` explains both of a pair's files.
pub spec fn explains(tree: Tree, devices: [Evidence], top: Int, pair: Pair) -> Bool {
  first = devices.get(pair.device) else return false
  second = devices.get(pair.other) else return false
  have_failed =
    times_in_runs(first.failed, pair.file) > 0 and times_in_runs(second.failed, pair.other_file) > 0
  are_behind =
    is_behind(tree, first.sender.connection, top) and is_behind(tree, second.sender.connection, top)
  none_was_heard = every it in devices {
    if is_behind(tree, it.sender.connection, top) { is_within(pair.stretch, it.sender.gaps) }
  }

  none_is_awaited = every it in devices {
    if is_behind(tree, it.sender.connection, top) { not is_within(pair.stretch, it.awaited) }
  }

  share_a_branch = any branch in 0..tree.nodes.size {
    tree.nodes[branch].parent == top
      and is_behind(tree, first.sender.connection, branch)
      and is_behind(tree, second.sender.connection, branch)
  }

  have_failed and are_behind and none_was_heard and (none_is_awaited or not share_a_branch)
}

// Whether `blamed` has the pair's first file, or else isn't `top` and has its second.
pub spec fn settles(incidents: [Incident], top: Int, blamed: Int, pair: Pair) -> Bool {
  is_blamed_on(incidents, blamed, pair.device, pair.file)
    or (blamed != top and is_blamed_on(incidents, blamed, pair.other, pair.other_file))
}

pub spec fn is_blamed_on(incidents: [Incident], connection: Int, device: Int, file: Span) -> Bool {
  any it in incidents {
    it.suspect is :connection(blamed)
      and blamed == connection
      and times_in_silences(it.silences, device, file) > 0
  }
}

proof fn blame_adds_up(earlier: [Incident], later: [Incident]) {
  claim every connection: Int {
    every device: Int {
      every file: Span {
        if is_blamed_on(earlier, connection, device, file)
            or is_blamed_on(later, connection, device, file) {
          is_blamed_on(earlier + later, connection, device, file)
        }
      }
    }
  }
}

spec fn has_member(members: [Member], device: Int) -> Bool {
  any it in members { it.device == device }
}

spec fn is_member(tree: Tree, devices: [Evidence], top: Int, member: Member) -> Bool {
  home = devices.get(member.device)?.sender.connection else return false
  is_behind(tree, home, top)
    and if member.branch is some(branch) {
      branch < tree.nodes.size
        and tree.nodes[branch].parent == top
        and is_behind(tree, home, branch)
    }
}

// Whether a pair's devices are members that leave no doubt that the fault isn't lower down.
spec fn points_here(members: [Member], devices: [Evidence], pair: Pair) -> Bool {
  any first in members {
    any second in members {
      first.device == pair.device
        and second.device == pair.other
        and (first.branch is none or first.branch != second.branch or every it in members {
          it.device < devices.size and not is_within(pair.stretch, devices[it.device].awaited)
        })
    }
  }
}

spec fn is_unexplained(unexplained: [List<Run>], pair: Pair) -> Bool {
  pair.device < unexplained.size
    and pair.other < unexplained.size
    and times_in_runs(unexplained[pair.device], pair.file) > 0
    and times_in_runs(unexplained[pair.other], pair.other_file) > 0
}

// Whether a member is listed for each quiet span that holds one of these files.
spec fn is_noted(silent: [List<Member>], quiet: [Span], member: Member, runs: [Run]) -> Bool {
  silent.size == quiet.size and every at in 0..quiet.size {
    every file: Span {
      if times_in_runs(runs, file) > 0 and quiet[at].contains(file) { silent[at].has(member) }
    }
  }
}

spec fn has_none_inside(unexplained: [List<Run>], device: Int, spans: [Span]) -> Bool {
  runs = unexplained.get(device) else return true
  every run in runs {
    every file: Span {
      if has_file(run, file) { not is_within(file, spans) }
    }
  }
}
