// Decides which of a device's files planned work excuses, and which it holds up.
import ./pieces { cut }
import ./run { Run }
import ./span { Second, Span }

// A piece of work as it bears on one device, which it either switches off or cuts off. A list of
// plans goes by start and then by id, so the first that covers a file is the one that gets it.
pub data Plan { id: Text, span: Span, is_off: Bool }

pub fn Plan.excuses(self, file: Span) -> Bool { @is_off and @span.contains(file) }

// The ways in which work covers a file. `falls_due` has the device's usual delay.
type Tie = holds | overlaps | falls_due(Second)

fn Plan.tied_files(self, tie: Tie, run: Run) -> Run? {
  match tie {
    :holds => if @is_off { run.inside(@span) } else { none }
    :overlaps => if @is_off { run.overlapping(@span) } else { none }
    :falls_due(delay) => {
      (try run.ending_after(@span.start - delay - 1)).ending_by(@span.end - delay - 1)
    }
  }
}

// The stretches of a run that are tied to work, in order, and the first plan that each is tied to.
data Stretches { spans: List<Span> = [], plans: List<Size> = [] }

fn Stretches.of(run: Run, plans: [Plan], tie: Tie) -> Stretches {
  var found = Stretches {}, rest: Run? = run
  for at, plan in plans {
    left = rest else break
    tied = plan.tied_files(tie, left) else continue
    found.spans.push(tied.span)
    found.plans.push(at)

    // The files before these are too early for this plan, and so for all of the later ones.
    rest = left.ending_after(tied.span.end)
  }

  found
}

// Returns a run's files that aren't excused.
pub fn made_files(run: Run, plans: [Plan]) -> List<Run> {
  pieces = cut([run], Stretches.of(run, plans, :holds).spans)
  pieces.filter(it => it.within is none).map(it => it.files)
}

// `held` has the position of the plan that gets the file.
pub type Fate = excused | held(Size) | uncovered

// Returns the fate of a file that's also tied to the plan at this position.
fn Fate.with_tie(self, tie: Tie, plan: Size) -> Fate {
  if tie is :holds { return :excused }
  match self {
    :excused => :excused
    :held(other) => :held(min(other, plan))
    :uncovered => :held(plan)
  }
}

pub data Part { files: Run, fate: Fate }

// Cuts a run wherever the fate of its files changes. `delay` is the device's usual one.
pub fn sort_out(run: Run, plans: [Plan], delay: Second) -> List<Part> {
  whole = [Part { files: run, fate: :uncovered }]
  if plans.is_empty() { return whole }

  excused = mark(whole, run, plans, :holds)
  overlapped = mark(excused, run, plans, :overlaps)
  join_alike(mark(overlapped, run, plans, :falls_due(delay)))
}

// Cuts the parts of a run further, by one of the ties.
fn mark(parts: [Part], run: Run, plans: [Plan], tie: Tie) -> List<Part> {
  tied = Stretches.of(run, plans, tie)
  var marked = List<Part>()
  for part in parts {
    for piece in cut([part.files], tied.spans) {
      fate = piece.within.map(at => part.fate.with_tie(tie, tied.plans[at])) else part.fate
      marked.push(Part { files: piece.files, fate })
    }
  }

  marked
}

fn join_alike(parts: [Part]) -> List<Part> {
  var joined = List<Part>()
  for part in parts {
    if joined.last() is some(last)
        and last.fate == part.fate
        and last.files.followed_by(part.files) is some(files) {
      joined[joined.size - 1] = Part { ..part, files }
    } else {
      joined.push(part)
    }
  }

  joined
}
