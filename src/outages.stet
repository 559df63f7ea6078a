// Decides in which of its quiet spans a connection is the likeliest thing to have failed.
import ./blame { Evidence }
import ./blame_terms { Pair, have_failed, is_not_due }
import ./outlook { Outlook }
import ./pieces { cut, times_in_runs }
import ./quiet
import ./span { Span }
import ./span_lists { is_in_order, is_within }
import ./tree { Tree, is_behind, is_behind_both }

// A device behind a connection, and the child connection that leads to it. That's none if the
// device is attached directly.
pub data Member { device: Size, branch: Size? }

pub fn members_by_connection(tree: Tree, devices: [Evidence]) -> List<List<Member>> {
  claim result.size == tree.nodes.size
  claim every top, members in result {
    every it in members { is_member(tree, devices, top, it) }
  }

  claim every top, members in result {
    every device, it in devices {
      if is_behind(tree, it.sender.connection, top) { has_member(members, device) }
    }
  }

  var members = List<List<Member>>.filled(tree.nodes.size, [])
  for device, it in devices {
    var branch: Size? = none, next: Size? = it.sender.connection
    while next is some(at) {
      invariant if next is some(above) {
        is_member(tree, devices, above, Member { device, branch })
      }

      invariant every top, listed in members {
        if is_behind(tree, it.sender.connection, top) {
          has_member(listed, device) or (next is some(above) and is_behind(tree, above, top))
        }
      }

      members[at].push(Member { device, branch })
      proof is_behind_both(tree, it.sender.connection, at, tree.nodes[at].parent else at)
      branch = at
      next = tree.nodes[at].parent
    }
  }

  members
}

// Returns those of a connection's quiet spans in which it's the likeliest thing to have failed.
// Files that a higher connection explains count too, since a report may not see that outage.
pub fn shared_outages(quiet: [Span], members: [Member], devices: [Evidence]) -> List<Span> {
  claim every span in result { quiet.has(span) }

  claim if is_in_order(quiet) { is_in_order(result) }
  claim every pair: Pair {
    if is_in_order(quiet)
        and is_within(pair.stretch, quiet)
        and points_here(quiet, members, devices, pair)
        and have_failed(devices, pair) {
      is_within(pair.stretch, result)
    }
  }

  silent = silent_members(quiet, members, devices)
  outlooks = members.map(it => Outlook.of(devices[it.device]))
  var outages = List<Span>()
  for at, span in quiet {
    invariant if is_in_order(quiet) { is_in_order(outages) }
    invariant every it in outages { quiet[..at].has(it) }
    invariant every pair: Pair {
      if is_in_order(quiet)
          and is_within(pair.stretch, quiet[..at])
          and points_here(quiet, members, devices, pair)
          and have_failed(devices, pair) {
        is_within(pair.stretch, outages)
      }
    }

    if silent[at].size < 2 { continue }

    // While the silence is all down one branch, a device whose file may still come could show that
    // the fault is lower down, so the connection isn't blamed yet.
    if is_one_branch(silent[at]) and outlooks.any(it => it.may_still_send(span)) { continue }

    outages.push(span)
  }

  outages
}

// Returns, for each quiet span, the members that have overdue files inside it.
fn silent_members(quiet: [Span], members: [Member], devices: [Evidence]) -> List<List<Member>> {
  claim result.size == quiet.size
  claim if is_in_order(quiet) {
    every it in members { is_noted(result, quiet, it, devices[it.device]) }
  }

  var silent = List<List<Member>>.filled(quiet.size, [])
  for done, member in members {
    invariant if is_in_order(quiet) {
      every it in members[..done] { is_noted(silent, quiet, it, devices[it.device]) }
    }

    pieces = cut(devices[member.device].overdue(), quiet)
    for seen, piece in pieces {
      invariant every it in pieces[..seen] {
        if it.within is some(at) { silent[at].has(member) }
      }

      at = piece.within else continue
      if silent[at].last() != member { silent[at].push(member) }
    }
  }

  silent
}

fn is_one_branch(members: [Member]) -> Bool {
  members.all(it => it.branch is not none and it.branch == members[0].branch)
}

pub spec fn has_member(members: [Member], device: Int) -> Bool {
  any it in members { it.device == device }
}

pub spec fn is_member(tree: Tree, devices: [Evidence], top: Int, member: Member) -> Bool {
  home = devices.get(member.device)?.sender.connection else return false
  is_behind(tree, home, top)
    and if member.branch is some(branch) {
      branch < tree.nodes.size
        and tree.nodes[branch].parent == top
        and is_behind(tree, home, branch)
    }
}

// Whether a pair's devices are members that leave no doubt that the fault isn't lower down.
pub spec fn points_here(quiet: [Span], members: [Member], devices: [Evidence], pair: Pair) -> Bool {
  any first in members {
    any second in members {
      first.device == pair.device
        and second.device == pair.other
        and (first.branch is none or first.branch != second.branch or every it in members {
          it.device < devices.size and every span in quiet {
            if span.contains(pair.stretch) { not is_not_due(devices[it.device], span) }
          }
        })
    }
  }
}

// Whether a member is listed for each quiet span that holds one of its overdue files.
spec fn is_noted(silent: [List<Member>], quiet: [Span], member: Member, device: Evidence) -> Bool {
  silent.size == quiet.size and every at in 0..quiet.size {
    every file: Span {
      if times_in_runs(device.failed + device.fetched, file) > 0 and quiet[at].contains(file) {
        silent[at].has(member)
      }
    }
  }
}
