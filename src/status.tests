// The status of a 15-minute file that usually takes two minutes, and is kept for a day.
fn status_at(age: Int) -> Status {
  Deadlines.of(Rhythm { period: 900, delay: 120 }, 86_400, grace: none).status(9000, 9000 + age)
}

test status_at {
  -1     => :pending
  344    => :pending
  345    => :late
  1244   => :late
  1245   => :missing
  86_399 => :missing
  86_400 => :lost
}

// The same file's deadlines, if its device has a grace.
fn deadlines_with(grace: Grace) -> (Int, Int, Int) {
  deadlines = Deadlines.of(Rhythm { period: 900, delay: 120 }, 86_400, grace)
  (deadlines.late, deadlines.missing, deadlines.lost)
}

test deadlines_with {
  1       => (345, 1245, 86_400)
  1245    => (345, 1245, 86_400)
  1246    => (345, 1246, 86_400)
  64_799  => (345, 64_799, 86_400)
  64_801  => (345, 64_800, 86_400)
  86_400  => (345, 64_800, 86_400)
  604_800 => (345, 64_800, 86_400)
}

test "a device whose first file is from 1970 is still missed in time" {
  deadlines = Deadlines.of(Rhythm { period: 900, delay: 1_800_000_000 }, 3600, grace: none)
  expect deadlines == Deadlines { late: 2700, missing: 2700, lost: 3600 }
}

test "a run's missing and lost files are those with that status, to the second" {
  deadlines = Deadlines { late: 1, missing: 3, lost: 9 }
  run = Run { span: Span { start: 2, end: 13 }, file_length: 4 }
  now = each(0..25)
  for (start, end) in [(2, 6), (6, 10), (10, 13)] {
    file = Span { start, end }
    status = deadlines.status(end, now)
    is_listed = deadlines.missing_files(run, now) is some(it) and it.span.contains(file)
    has_failed = deadlines.failed_files(run, now) is some(it) and it.span.contains(file)
    expect is_listed == (status is :missing) and has_failed == (status is :missing | :lost)
  }
}
