// Keeps track of the files that only an operator has sent. They prove nothing about a connection,
// so blame treats them as files that haven't come.
import server/store
import ./run { Run }
import ./span { Length, Second, Span, span_of }

// A Batch, which begins at the time in its key.
pub data BatchRow { end: Second, length: Length, period: Length }

// By device and start. Like files that follow one another share a row, so a report on a whole
// archive costs no more than one on a single file.
pub type Batches = store.Table<(Text, Int), BatchRow>

// Consecutive files of one length. `period` is the one that was expected of the device, which sets
// their deadlines whatever their own length is.
pub data Batch { files: Run, period: Length }

fn batch_of(start: Int, row: BatchRow) -> Batch {
  Batch { files: Run { span: span_of(start, row.end), period: row.length }, period: row.period }
}

// Returns the batch that holds this second of a device's time.
pub fn batch_at(batches: Batches, device: Str, second: Int) -> Batch? {
  latest = batches.all().under(device).before((device, second + 1)).reversed().limit(1).to_list()
  ((_, start), row) = try latest.first()
  if second < row.end { batch_of(start, row) } else { none }
}

// Returns a device's batches that begin inside a span, in order.
pub fn batches_from(batches: Batches, device: Str, span: Span) -> List<Batch> {
  rows = batches.all().from((device, span.start)).before((device, span.end)).to_list()
  rows.map((((_, start), row)) => batch_of(start, row))
}

// Records a new file, which was expected with this period.
pub fn add(edit batches: Batches, device: Str, file: Span, period: Length) {
  require Length.of(file.end - file.start) is not none

  length = file.end - file.start
  var start = file.start, end = file.end
  if batch_at(batches, device, file.start - 1) is some(earlier)
      and (earlier.files.period, earlier.period) == (length, period) {
    start = earlier.files.span.start
  }

  if batches.get((device, file.end)) is some(later)
      and (later.length, later.period) == (length, period) {
    end = later.end
    batches.remove((device, file.end))
  }

  batches.put((device, start), BatchRow { end, length, period })
}

// Takes a stored file out of its batch, if it's in one.
pub fn remove(edit batches: Batches, device: Str, file: Span) {
  Batch { files, period } = batch_at(batches, device, file.start) else return
  row = BatchRow { end: files.span.end, length: files.period, period }
  if files.span.start < file.start {
    batches.put((device, files.span.start), BatchRow { ..row, end: file.start })
  } else {
    batches.remove((device, file.start))
  }

  if file.end < row.end { batches.insert((device, file.end), row) }
}
