// Decides which of a device's files planned work excuses, and which it holds up.
import ./pieces { cut, times_in_pieces }
import ./run { Run, has_file }
import ./span { Second, Span }
import ./span_lists { is_in_order, is_within }

// A piece of work as it bears on one device, which it either switches off or cuts off. A list of
// plans goes by start and then by id, so the first that covers a file is the one that gets it.
pub data Plan { id: Text, span: Span, is_off: Bool }

pub fn Plan.excuses(self, file: Span) -> Bool { @is_off and @span.contains(file) }

// The ways in which work covers a file. `falls_due` has the device's usual delay.
type Tie = holds | overlaps | falls_due(Second)

fn Plan.tied_files(self, tie: Tie, run: Run) -> Run? {
  claim every file: Span {
    has_file(result, file) == (has_file(run, file) and is_tied(self, tie, file))
  }

  claim if result is some(tied) {
    run.span.contains(tied.span) and every file: Span {
      if has_file(run, file) and tied.span.contains(file) { has_file(tied, file) }
    }
  }

  match tie {
    :holds => if @is_off { run.inside(@span) } else { none }
    :overlaps => if @is_off { run.overlapping(@span) } else { none }
    :falls_due(delay) => {
      (try run.ending_after(@span.start - delay - 1)).ending_by(@span.end - delay - 1)
    }
  }
}

// The stretches of a run that are tied to work, in order, and the first plan that each is tied to.
data Stretches { spans: List<Span> = [], plans: List<Size> = [] }

fn Stretches.of(run: Run, plans: [Plan], tie: Tie) -> Stretches {
  claim is_in_order(result.spans) and result.spans.size == result.plans.size
  claim every it in result.plans { it < plans.size }
  claim if are_by_start(plans) { are_first_ties(result, run, plans, tie, plans.size) }

  var found = Stretches {}, rest: Run? = run
  for at, plan in plans {
    invariant if are_by_start(plans) { are_first_ties(found, run, plans, tie, at) }

    invariant if rest is some(left) {
      (every it in found.spans { it.end <= left.span.start }) and every file: Span {
        if has_file(run, file) and file.end > left.span.start { has_file(left, file) }
      }
    }

    invariant if are_by_start(plans) {
      every file: Span {
        if has_file(run, file) and not has_file(rest, file) and not is_within(file, found.spans) {
          every it in plans { not is_tied(it, tie, file) }
        }
      }
    }

    left = rest else break
    tied = plan.tied_files(tie, left) else continue
    found.spans.push(tied.span)
    found.plans.push(at)

    // The files before these are too early for this plan, and so for all of the later ones.
    rest = left.ending_after(tied.span.end)
    prove if rest is some(later) { later.span.start >= tied.span.end }
  }

  found
}

// Returns a run's files that aren't excused.
pub fn made_files(run: Run, plans: [Plan]) -> List<Run> {
  claim if are_by_start(plans) {
    every file: Span {
      (any it in result { has_file(it, file) })
        == (has_file(run, file) and every it in plans { not excuses(it, file) })
    }
  }

  pieces = cut([run], Stretches.of(run, plans, :holds).spans)
  pieces.filter(it => it.within is none).map(it => it.files)
}

// `held` has the position of the plan that gets the file.
pub type Fate = excused | held(Size) | uncovered

// Returns the fate of a file that's also tied to the plan at this position.
fn Fate.with_tie(self, tie: Tie, plan: Size) -> Fate {
  if tie is :holds { return :excused }
  match self {
    :excused => :excused
    :held(other) => :held(min(other, plan))
    :uncovered => :held(plan)
  }
}

pub data Part { files: Run, fate: Fate }

// Cuts a run wherever the fate of its files changes. `delay` is the device's usual one.
pub fn sort_out(run: Run, plans: [Plan], delay: Second) -> List<Part> {
  claim every file: Span {
    times_in_parts(result, file) == if has_file(run, file) { 1 } else { 0 }
  }

  claim if are_by_start(plans) {
    every part in result {
      every file: Span {
        if has_file(part.files, file) { has_fate(plans, delay, file, part.fate) }
      }
    }
  }

  whole = [Part { files: run, fate: :uncovered }]
  if plans.is_empty() { return whole }

  excused = mark(whole, run, plans, :holds)
  overlapped = mark(excused, run, plans, :overlaps)
  join_alike(mark(overlapped, run, plans, :falls_due(delay)))
}

// Cuts the parts of a run further, by one of the ties.
fn mark(parts: [Part], run: Run, plans: [Plan], tie: Tie) -> List<Part> {
  claim every file: Span { times_in_parts(result, file) == times_in_parts(parts, file) }
  claim if are_by_start(plans) {
    every it in result { is_marked(it, parts, run, plans, tie) }
  }

  tied = Stretches.of(run, plans, tie)
  var marked = List<Part>()
  for done, part in parts {
    invariant every file: Span {
      times_in_parts(marked, file) == times_in_parts(parts[..done], file)
    }

    pieces = cut([part.files], tied.spans)
    for seen, piece in pieces {
      invariant every file: Span {
        times_in_parts(marked, file)
          == times_in_parts(parts[..done], file) + times_in_pieces(pieces[..seen], file)
      }

      invariant if are_by_start(plans) {
        every it in marked { is_marked(it, parts, run, plans, tie) }
      }

      fate = piece.within.map(at => part.fate.with_tie(tie, tied.plans[at])) else part.fate
      marked.push(Part { files: piece.files, fate })
    }
  }

  marked
}

fn join_alike(parts: [Part]) -> List<Part> {
  claim every file: Span { times_in_parts(result, file) == times_in_parts(parts, file) }
  claim every it in result { keeps_its_fate(it, parts) }

  var joined = List<Part>()
  for part in parts {
    if joined.last() is some(last)
        and last.fate == part.fate
        and last.files.followed_by(part.files) is some(files) {
      joined[joined.size - 1] = Part { ..part, files }
    } else {
      joined.push(part)
    }
  }

  joined
}

pub spec fn are_by_start(plans: [Plan]) -> Bool {
  every j in 0..plans.size {
    every i in 0..j { plans[i].span.start <= plans[j].span.start }
  }
}

pub spec fn excuses(plan: Plan, file: Span) -> Bool {
  plan.is_off and plan.span.start <= file.start and file.end <= plan.span.end
}

pub spec fn covers(plan: Plan, delay: Int, file: Span) -> Bool {
  plan.span.start <= file.end + delay < plan.span.end or (plan.is_off and plan.span.overlaps(file))
}

pub spec fn has_fate(plans: [Plan], delay: Int, file: Span, fate: Fate) -> Bool {
  match fate {
    :excused => any it in plans { excuses(it, file) }
    :held(at) => at < plans.size
      and covers(plans[at], delay, file)
      and (every i in 0..at { not covers(plans[i], delay, file) })
      and every it in plans { not excuses(it, file) }
    :uncovered => every it in plans { not covers(it, delay, file) }
  }
}

pub spec fn times_in_parts(parts: [Part], file: Span) -> Int {
  parts.count(part => has_file(part.files, file))
}

spec fn is_tied(plan: Plan, tie: Tie, file: Span) -> Bool {
  match tie {
    :holds => excuses(plan, file)
    :overlaps => plan.is_off and plan.span.overlaps(file)
    :falls_due(delay) => plan.span.start <= file.end + delay < plan.span.end
  }
}

spec fn is_first_tied(plans: [Plan], at: Int, tie: Tie, file: Span) -> Bool {
  0 <= at < plans.size
    and is_tied(plans[at], tie, file)
    and every i in 0..at { not is_tied(plans[i], tie, file) }
}

// Whether the stretches are right about the first `count` of the plans.
spec fn are_first_ties(found: Stretches, run: Run, plans: [Plan], tie: Tie, count: Int) -> Bool {
  found.spans.size == found.plans.size and every file: Span {
    if has_file(run, file) {
      (every at, span in found.spans {
        if span.contains(file) { is_first_tied(plans, found.plans[at], tie, file) }
      })
        and every at, plan in plans {
          if at < count and is_tied(plan, tie, file) { is_within(file, found.spans) }
        }
    }
  }
}

// Whether each file of `marked` has the fate that it had among the parts, along with this tie.
spec fn is_marked(marked: Part, parts: [Part], run: Run, plans: [Plan], tie: Tie) -> Bool {
  every file: Span {
    if has_file(marked.files, file) and has_file(run, file) {
      any it in parts {
        has_file(it.files, file)
          and if every plan in plans { not is_tied(plan, tie, file) } {
            marked.fate == it.fate
          } else {
            any at in 0..plans.size {
              is_first_tied(plans, at, tie, file) and marked.fate == it.fate.with_tie(tie, at)
            }
          }
      }
    }
  }
}

spec fn keeps_its_fate(joined: Part, parts: [Part]) -> Bool {
  every file: Span {
    if has_file(joined.files, file) {
      any it in parts { has_file(it.files, file) and it.fate == joined.fate }
    }
  }
}
