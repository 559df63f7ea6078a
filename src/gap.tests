import ./span { Second }

fn gap(start: Second, end: Second, period: Length?) -> Gap {
  Gap { span: Span { start, end }, period }
}

test "a first file starts the expectation" {
  expect all_time.fill(Span { start: 10, end: 20 }, 10)
    == (some(gap(0, 10, none)), some(gap(20, end_of_time, 10)))
}

test "a file from before the first leaves expected files between the two" {
  expect gap(0, 50, none).fill(Span { start: 10, end: 20 }, 10)
    == (some(gap(0, 10, none)), some(gap(20, 50, 10)))
}

test "a new period applies after the newest file, and not to an old gap" {
  expect gap(10, end_of_time, 10).fill(Span { start: 10, end: 15 }, 5)
    == (none, some(gap(15, end_of_time, 5)))
  expect gap(10, 40, 10).fill(Span { start: 20, end: 30 }, 5)
    == (some(gap(10, 20, 10)), some(gap(30, 40, 10)))
}

test "a silence that ends takes the longer of the periods on each side of it" {
  expect gap(10, end_of_time, 10).fill(Span { start: 40, end: 45 }, 5)
    == (some(gap(10, 40, 10)), some(gap(45, end_of_time, 5)))
  expect gap(10, end_of_time, 10).fill(Span { start: 40, end: 60 }, 20)
    == (some(gap(10, 40, 20)), some(gap(60, end_of_time, 20)))
}

test "the last late file closes its gap" {
  expect gap(10, 20, 10).fill(Span { start: 10, end: 20 }, 10) == (none, none)
}
