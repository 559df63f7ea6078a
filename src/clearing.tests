import ./span { end_of_time }

type Early = Int where 0 <= it <= 20

data Pick { connection: Bool, from: Early, to: Early }

fn Pick.span(self) -> Span { Span { start: min(@from, @to), end: max(@from, @to) + 1 } }

test "a connection is cleared for just its own files' seconds" (files: List<Pick>, asked: Pick) {
  var cleared: Clearances = store.Table()
  for file in files { clear(edit cleared, "{file.connection}", file.span()) }

  // The plain way looks at each second. The last uncleared span runs to the end of time.
  var expected = List<Span>()
  for second in 0..=21 {
    span = Span { start: second, end: if second == 21 { end_of_time } else { second + 1 } }
    if files.any(it => it.connection == asked.connection and it.span().overlaps(span)) { continue }

    if expected.last()?.end == second {
      expected[expected.size - 1].end = span.end
    } else {
      expected.push(span)
    }
  }

  (connection, window) = ("{asked.connection}", asked.span())
  expected.retain(it => it.overlaps(window))
  expect uncleared_during(cleared, connection, window) == expected
  expect is_cleared(cleared, connection, window) == expected.is_empty()
}
