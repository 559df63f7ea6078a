// Keeps track of the files that only an operator has sent. They prove nothing about a connection,
// so blame treats them as files that haven't come.
import server/store
import ./run { Run }
import ./span { Length, Second, Span, span_of }

// A Batch, which begins at the time in its key.
pub data BatchRow { end: Second, length: Length, period: Length }

// By device and start. Like files that follow one another share a row, so a report on a whole
// archive costs no more than one on a single file.
pub type Batches = store.Table<(Text, Int), BatchRow>

// Consecutive files of one length. `period` is the one that was expected of the device, which sets
// their deadlines whatever their own length is.
pub data Batch { files: Run, period: Length }

fn batch_of(start: Int, row: BatchRow) -> Batch {
  Batch { files: Run { span: span_of(start, row.end), period: row.length }, period: row.period }
}

// Returns the batch that holds this second of a device's time.
pub fn batch_at(batches: Batches, device: Str, second: Int) -> Batch? {
  claim if result is some(batch) {
    is_saved(batches, device, batch) and batch.files.span.start <= second < batch.files.span.end
  }

  claim if are_disjoint(batches) { (result is not none) == is_fetched(batches, device, second) }

  latest = batches.all().under(device).before((device, second + 1)).reversed().limit(1).to_list()
  prove every (key, row) in latest {
    batches.row(key) == row and key.0 == device and key.1 <= second
  }

  prove every start: Int {
    if batches.row((device, start)) is not none and start <= second { latest.size == 1 }
  }

  prove every start: Int {
    if batches.row((device, start)) is not none and start <= second {
      latest.size == 1 and latest[0].0.1 >= start
    }
  }

  ((_, start), row) = try latest.first()
  if second < row.end { batch_of(start, row) } else { none }
}

// Returns a device's batches that begin inside a span, in order.
pub fn batches_from(batches: Batches, device: Str, span: Span) -> List<Batch> {
  claim every it in result { is_saved(batches, device, it) }
  claim every start: Int {
    if batches.row((device, start)) is not none and span.start <= start < span.end {
      any it in result { it.files.span.start == start }
    }
  }

  rows = batches.all().from((device, span.start)).before((device, span.end)).to_list()
  prove every (key, row) in rows { batches.row(key) == row }
  prove every (key, _) in rows { key.0 == device }
  prove every start: Int {
    if batches.row((device, start)) is not none and span.start <= start < span.end {
      any (key, _) in rows { key.1 == start }
    }
  }

  rows.map((((_, start), row)) => batch_of(start, row))
}

// Records a new file, which was expected with this period.
pub fn add(edit batches: Batches, device: Str, file: Span, period: Length) {
  require Length.of(file.end - file.start) is not none

  spec is_new = are_disjoint(old batches) and has_none_in(old batches, device, file)
  claim if is_new {
    are_disjoint(batches) and divides_no_file(old batches, batches, device, file)
  }

  claim if is_new {
    every id: Text {
      every second: Int {
        is_fetched(batches, id, second)
          == (is_fetched(old batches, id, second)
            or (id == device and file.start <= second < file.end))
      }
    }
  }

  length = file.end - file.start
  var start = file.start, end = file.end
  if batch_at(batches, device, file.start - 1) is some(earlier)
      and (earlier.files.period, earlier.period) == (length, period) {
    start = earlier.files.span.start
  }

  if batches.get((device, file.end)) is some(later)
      and (later.length, later.period) == (length, period) {
    end = later.end
    batches.remove((device, file.end))
  }

  batches.put((device, start), BatchRow { end, length, period })
}

// Takes a stored file out of its batch, if it's in one.
pub fn remove(edit batches: Batches, device: Str, file: Span) {
  spec is_whole =
    are_disjoint(old batches) and is_undivided(old batches, device, file.start, file.end)
  claim if is_whole {
    are_disjoint(batches) and divides_no_file(old batches, batches, device, file)
  }

  claim if is_whole {
    every id: Text {
      every second: Int {
        is_fetched(batches, id, second)
          == (is_fetched(old batches, id, second)
            and not (id == device and file.start <= second < file.end))
      }
    }
  }

  Batch { files, period } = batch_at(batches, device, file.start) else return
  row = BatchRow { end: files.span.end, length: files.period, period }
  if files.span.start < file.start {
    batches.put((device, files.span.start), BatchRow { ..row, end: file.start })
  } else {
    batches.remove((device, file.start))
  }

  if file.end < row.end { batches.insert((device, file.end), row) }
}

pub spec fn is_saved(batches: Batches, device: Text, batch: Batch) -> Bool {
  batches.row((device, batch.files.span.start))
    == BatchRow { end: batch.files.span.end, length: batch.files.period, period: batch.period }
}

// Whether this second of a device's time is in a file that only an operator has sent.
pub spec fn is_fetched(batches: Batches, device: Text, second: Int) -> Bool {
  any start: Int {
    batches.row((device, start)) is some(row) and start <= second < row.end
  }
}

pub spec fn has_none_in(batches: Batches, device: Text, span: Span) -> Bool {
  every start: Int {
    if batches.row((device, start)) is some(row) { row.end <= span.start or span.end <= start }
  }
}

pub spec fn are_disjoint(batches: Batches) -> Bool {
  every device: Text {
    every start: Int {
      if batches.row((device, start)) is some(row) {
        0 <= start < row.end and every later: Int {
          if start < later < row.end { batches.row((device, later)) is none }
        }
      }
    }
  }
}

// Whether no batch begins or ends between these two times.
pub spec fn is_undivided(batches: Batches, device: Text, from: Int, to: Int) -> Bool {
  every start: Int {
    if batches.row((device, start)) is some(row) { not (from < start < to or from < row.end < to) }
  }
}

// Whether a batch's edges are all old ones, or those of the file that was added or removed.
pub spec fn divides_no_file(before: Batches, after: Batches, device: Text, file: Span) -> Bool {
  every id: Text {
    every from: Int {
      every to: Int {
        if is_undivided(before, id, from, to)
            and not (id == device and (from < file.start < to or from < file.end < to)) {
          is_undivided(after, id, from, to)
        }
      }
    }
  }
}
