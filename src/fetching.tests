// A device's files in order, each with the period that it was expected with.
const files: List<(Second, Second, Length)> = [
  (0, 10, 10),
  (10, 20, 10),
  (20, 30, 10),
  (30, 40, 10),
  (40, 44, 10),
  (44, 48, 4),
  (48, 52, 4),
  (60, 64, 4),
]

type Position = Int where 0 <= it < 8

test "the runs hold just the files that are left, in the fewest rows" (steps: List<Position>) {
  var fetched: FetchedRows = store.Table(), present = Set<Int>()
  add(edit fetched, "another", Span { start: 0, end: 10 }, 10)
  for at in steps {
    (start, end, period) = files[at]
    if present.swap_remove(at) {
      remove(edit fetched, "device", Span { start, end })
    } else {
      add(edit fetched, "device", Span { start, end }, period)
      present.add(at)
    }
  }

  var expected = List<DueRun>()
  for at in present.keys().sorted() {
    (start, end, period) = files[at]
    if at is 1 | 2 | 3 | 6 and present.has(at - 1) {
      expected[expected.size - 1].files.span.end = end
    } else {
      expected.push(DueRun {
        files: Run { span: Span { start, end }, file_length: end - start },
        expected_period: period,
      })
    }
  }

  expect runs_from(fetched, "device", Span { start: 0, end: 100 }) == expected
  for second in 0..70 {
    expect run_at(fetched, "device", second)
      == expected.first_where(it => it.files.span.start <= second < it.files.span.end)
  }
}
