// Keeps track of the fetched files, which are those that only an operator has sent. They prove
// nothing about a connection, so blame treats them as files that haven't come.
import server/store
import ./rows { beginning_in, last_before }
import ./run { DueRun, Run }
import ./span { Length, Second, Span, span_of }

// A DueRun of fetched files, which begins at the time in its key.
pub data FetchedRow { end: Second, file_length: Length, expected_period: Length }

// Saved data has these fields under their first names.
pub FetchedRow is store.Row {
  file_length as "length"
  expected_period as "period"
}

// By device and start. Like files that follow one another share a row, so a report on a whole
// archive costs no more than one on a single file.
pub type FetchedRows = store.Table<(Text, Int), FetchedRow>

fn run_of(start: Int, row: FetchedRow) -> DueRun {
  DueRun {
    files: Run { span: span_of(start, row.end), file_length: row.file_length },
    expected_period: row.expected_period,
  }
}

// Returns the run of fetched files that holds this second of a device's time.
pub fn run_at(fetched: FetchedRows, device: Str, second: Int) -> DueRun? {
  claim if result is some(found) {
    is_saved(fetched, device, found) and found.files.span.start <= second < found.files.span.end
  }

  claim if are_disjoint(fetched) { (result is not none) == is_fetched(fetched, device, second) }

  (start, row) = try last_before(fetched, device, second + 1)
  if second < row.end { run_of(start, row) } else { none }
}

// Returns a device's runs of fetched files that begin inside a span, in order.
pub fn runs_from(fetched: FetchedRows, device: Str, span: Span) -> List<DueRun> {
  claim every it in result { is_saved(fetched, device, it) }
  claim every start: Int {
    if fetched.row((device, start)) is not none and span.start <= start < span.end {
      any it in result { it.files.span.start == start }
    }
  }

  beginning_in(fetched, device, span).map(((start, row)) => run_of(start, row))
}

// Records a new file, which was expected with this period.
pub fn add(edit fetched: FetchedRows, device: Str, file: Span, expected_period: Length) {
  require Length.of(file.end - file.start) is not none

  spec is_new = are_disjoint(old fetched) and has_none_in(old fetched, device, file)
  claim if is_new {
    are_disjoint(fetched) and divides_no_file(old fetched, fetched, device, file)
  }

  claim if is_new {
    every id: Text {
      every second: Int {
        is_fetched(fetched, id, second)
          == (is_fetched(old fetched, id, second)
            or (id == device and file.start <= second < file.end))
      }
    }
  }

  file_length = file.end - file.start
  var start = file.start, end = file.end
  if run_at(fetched, device, file.start - 1) is some(earlier)
      and (earlier.files.file_length, earlier.expected_period) == (file_length, expected_period) {
    start = earlier.files.span.start
  }

  if fetched.get((device, file.end)) is some(later)
      and (later.file_length, later.expected_period) == (file_length, expected_period) {
    end = later.end
    fetched.remove((device, file.end))
  }

  fetched.put((device, start), FetchedRow { end, file_length, expected_period })
}

// Takes a stored file out of its run, if it's in one.
pub fn remove(edit fetched: FetchedRows, device: Str, file: Span) {
  spec is_whole =
    are_disjoint(old fetched) and is_undivided(old fetched, device, file.start, file.end)
  claim if is_whole {
    are_disjoint(fetched) and divides_no_file(old fetched, fetched, device, file)
  }

  claim if is_whole {
    every id: Text {
      every second: Int {
        is_fetched(fetched, id, second)
          == (is_fetched(old fetched, id, second)
            and not (id == device and file.start <= second < file.end))
      }
    }
  }

  DueRun { files, expected_period } = run_at(fetched, device, file.start) else return
  row = FetchedRow { end: files.span.end, file_length: files.file_length, expected_period }
  if files.span.start < file.start {
    fetched.put((device, files.span.start), FetchedRow { ..row, end: file.start })
  } else {
    fetched.remove((device, file.start))
  }

  if file.end < row.end { fetched.insert((device, file.end), row) }
}

pub spec fn is_saved(fetched: FetchedRows, device: Text, due: DueRun) -> Bool {
  fetched.row((device, due.files.span.start)) == FetchedRow {
    end: due.files.span.end,
    file_length: due.files.file_length,
    expected_period: due.expected_period,
  }
}

// Whether this second of a device's time is in a file that only an operator has sent.
pub spec fn is_fetched(fetched: FetchedRows, device: Text, second: Int) -> Bool {
  any start: Int {
    fetched.row((device, start)) is some(row) and start <= second < row.end
  }
}

pub spec fn has_none_in(fetched: FetchedRows, device: Text, span: Span) -> Bool {
  every start: Int {
    if fetched.row((device, start)) is some(row) { row.end <= span.start or span.end <= start }
  }
}

pub spec fn are_disjoint(fetched: FetchedRows) -> Bool {
  every device: Text {
    every start: Int {
      if fetched.row((device, start)) is some(row) {
        0 <= start < row.end and every later: Int {
          if start < later < row.end { fetched.row((device, later)) is none }
        }
      }
    }
  }
}

// Whether no row begins or ends between these two times.
pub spec fn is_undivided(fetched: FetchedRows, device: Text, from: Int, to: Int) -> Bool {
  every start: Int {
    if fetched.row((device, start)) is some(row) { not (from < start < to or from < row.end < to) }
  }
}

// Whether a row's edges are all old ones, or those of the file that was added or removed.
pub spec fn divides_no_file(
  before: FetchedRows,
  after: FetchedRows,
  device: Text,
  file: Span,
) -> Bool {
  every id: Text {
    every from: Int {
      every to: Int {
        if is_undivided(before, id, from, to)
            and not (id == device and (from < file.start < to or from < file.end < to)) {
          is_undivided(after, id, from, to)
        }
      }
    }
  }
}
