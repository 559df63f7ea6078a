fn files_of(run: Run?) -> List<Span> {
  var files = List<Span>(), rest = run
  while rest is some(left) {
    files.push(left.first_file())
    rest = left.without_first_file()
  }

  files
}

test "the last file of a run may be short" {
  run = Run { span: Span { start: 10, end: 35 }, file_length: 10 }
  expect files_of(run).map(file => (file.start, file.end)) == [(10, 20), (20, 30), (30, 35)]
}

test "every way of cutting a small run agrees with filtering its files" {
  run = Run { span: Span { start: 3, end: each(4..12) }, file_length: each(1..6) }
  files = files_of(run)
  expect run.file_count() == files.size
  for start in 0..14 {
    expect files_of(run.ending_by(start)) == files.filter(file => file.end <= start)
    expect files_of(run.ending_after(start)) == files.filter(file => file.end > start)
    for end in start + 1..15 {
      span = Span { start, end }
      expect files_of(run.inside(span)) == files.filter(it => start <= it.start and it.end <= end)
      expect files_of(run.overlapping(span))
        == files.filter(it => start < it.end and it.start < end)
    }
  }
}
