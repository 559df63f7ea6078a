// The status of a 15-minute file that usually takes two minutes, and is kept for a day.
fn status_at(age: Int) -> Status {
  Deadlines.of(Rhythm { period: 900, delay: 120 }, 86_400).status(9000, 9000 + age)
}

test status_at {
  -1     => :pending
  344    => :pending
  345    => :late
  1244   => :late
  1245   => :missing
  86_399 => :missing
  86_400 => :lost
}

test "a device whose first file is from 1970 is still missed in time" {
  deadlines = Deadlines.of(Rhythm { period: 900, delay: 1_800_000_000 }, 3600)
  expect deadlines == Deadlines { late: 2700, missing: 2700, lost: 3600 }
}
