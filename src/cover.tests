import random

// README.md's rules for planned work, applied to one file.
fn plain_fate(file: Span, plans: [Plan], delay: Int) -> Fate {
  if plans.any(it => it.is_off and it.span.start <= file.start and file.end <= it.span.end) {
    return :excused
  }

  first = plans.find_where(it => {
    it.span.start <= file.end + delay < it.span.end
      or (it.is_off and it.span.start < file.end and file.start < it.span.end)
  })

  :held(first else return :uncovered)
}

fn files_of(run: Run) -> List<Span> {
  List.filled_by(run.file_count(), at => {
    start = run.span.start + at * run.file_length
    Span { start, end: min(start + run.file_length, run.span.end) }
  })
}

test "a run is sorted out as each of its files would be, in as few parts as can be" (seed: u64) {
  var rng = random.new(seed)
  for _ in 0..50 {
    run = Run { span: Span { start: 5, end: 6 + rng.below(30) }, file_length: 1 + rng.below(6) }
    delay = rng.below(3) * rng.below(8)
    var plans = List<Plan>()
    for _ in 0..rng.below(6) {
      start = rng.below(45)
      span = Span { start, end: start + 1 + rng.below(12) }
      plans.push(Plan { id: "w", span, is_off: rng.below(2) == 0 })
    }

    plans.sort_by(it => it.span.start)
    expected = files_of(run).map(file => (file, plain_fate(file, plans, delay)))
    parts = sort_out(run, plans, delay)
    expect parts.flat_map(part => files_of(part.files).map(file => (file, part.fate))) == expected
    for at in 1..parts.size { expect parts[at - 1].fate != parts[at].fate }

    made = expected.filter(it => it.1 is not :excused).map(it => it.0)
    expect made_files(run, plans).flat_map(files_of) == made
    expect files_of(run).filter(file => not plans.any(it => it.excuses(file))) == made
  }
}

// The fates of four ten-second files, from 10 to 50, under work that's given as its start, its end
// and whether it switches the device off.
fn fates(work: [(Second, Second, Bool)], delay: Second = 0) -> List<Fate> {
  plans = work.map(((start, end, is_off)) => Plan { id: "w", span: Span { start, end }, is_off })
  parts = sort_out(Run { span: Span { start: 10, end: 50 }, file_length: 10 }, plans, delay)
  parts.flat_map(part => List.filled(part.files.file_count(), part.fate))
}

test "work includes its start and not its end" {
  expect fates([(20, 40, false)]) == [:held(0), :held(0), :uncovered, :uncovered]
  expect fates([(20, 40, true)]) == [:held(0), :excused, :excused, :uncovered]
}

test "two pieces of work that hold a file between them don't excuse it" {
  expect fates([(21, 35, true), (35, 39, true)]) == [:uncovered, :held(0), :held(0), :uncovered]
}

test "short work covers a slow device's file that's being made, and the one that's being sent" {
  expect fates([(41, 44, true)], delay: 22) == [:held(0), :uncovered, :uncovered, :held(0)]
}
