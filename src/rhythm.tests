// Returns the period and the delay that are learned from files of (start, end, arrival).
fn learned(files: [(Second, Second, Second)]) -> (Int, Int) {
  var habits: Habits? = none
  for (start, end, arrived) in files { habits = learn(habits, Span { start, end }, arrived) }

  rhythm = (habits else panic("there's a file")).rhythm()
  (rhythm.period, rhythm.delay)
}

// The files numbered `from` up to `to` of a device whose period is 900 s.
fn files(from: Size, to: Size, arrival: fn(Second) -> Second) -> List<(Second, Second, Second)> {
  List.filled_by(to - from, i => {
    start = (from + i) * 900
    (start, start + 900, arrival(start + 900))
  })
}

fn steady() -> List<(Second, Second, Second)> { files(0, 10, end => end + 120) }

test "one file is enough for a first guess" { expect learned([(0, 900, 960)]) == (900, 60) }

test "a fast clock has no delay" { expect learned([(0, 900, 880)]) == (900, 0) }

test "missing files don't stretch the period" {
  expect learned([(0, 900, 960), (3600, 4500, 4560), (9000, 9900, 9960)]) == (900, 60)
}

test "one odd period is ignored, and a second is believed" {
  expect learned([(600, 900, 960), (900, 1800, 1860)]).0 == 900
  expect learned(steady() + [(9000, 9300, 9420)]).0 == 900
  expect learned(steady() + [(9000, 9300, 9420), (9300, 9600, 9720)]).0 == 300
  expect learned(steady() + [(9000, 12600, 12720), (12600, 16200, 16320)]).0 == 3600
}

// Returns the period that's learned from one file after another of these lengths.
fn period_after(lengths: [Length]) -> Int {
  var habits: Habits? = none, start = 0
  for length in lengths {
    habits = learn(habits, Span { start, end: start + length }, none)
    start += length
  }

  (habits else panic("there's a file")).rhythm().period
}

test "a steady period outlasts any two files that don't agree on another" (
  past: List<Length>,
  usual: Length,
  odd: Length,
  other: Length,
) {
  if odd == other { return }

  later = [odd, other, usual, usual, usual]
  expect period_after(past + [usual, usual, usual] + later[..each(0..=5)]) == usual
}

test "two files of one length set the period, whatever came before" (
  past: List<Length>,
  length: Length,
  next: Length,
) {
  expect period_after(past + [length, length]) == length
  expect period_after(past + [length, length, next]) == length
}

test "a new period is learned from three files, if their lengths wander" {
  expect period_after([900, 900, 900, 299, 301, 300]) == 301
  expect period_after([900, 900, 900, 3599, 3601, 3600]) == 3599
}

test "a lasting change in the delay is learned from five files" {
  expect learned(steady() + files(10, 14, end => end + 2400)).1 == 120
  expect learned(steady() + files(10, 15, end => end + 2400)).1 == 2400
}

test "catching up after an outage doesn't change the delay" {
  expect learned(steady() + files(10, 40, end => 36_100 + end / 900)) == (900, 120)
  expect learned(steady() + files(10, 40, _ => 36_100).reversed()) == (900, 120)
}

test "a new device's backlog isn't taken for its delay" {
  expect learned(files(0, 40, _ => 36_120)) == (900, 120)
}

test "a device that sends four files at a time is allowed the longest of their delays" {
  expect learned(files(0, 12, end => end.round_up(3600) + 60)) == (900, 2760)
}

test "a file from an operator doesn't set the delay" {
  habits = learn(none, Span { start: 0, end: 900 }, none)
  expect habits.rhythm() == Rhythm { period: 900, delay: 0 }
  expect learn(habits, Span { start: 900, end: 1800 }, 1920).rhythm().delay == 120
}

test "a file isn't part of a burst just because the server's clock was set back" {
  expect learned([(0, 900, 5000), (900, 1800, 1860), (1800, 2700, 2820)]) == (900, 120)
}
