test "a window begins a day before its end, wherever that is" {
  expect read_window(none, none, 200_000) == Span { start: 113_600, end: 200_000 }
  expect read_window(none, "1970-01-03T00:00:00Z", 900_000) == Span { start: 86_400, end: 172_800 }
}
