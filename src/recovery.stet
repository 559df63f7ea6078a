// Orders missing files by when their devices will overwrite them.
import ./run { Run }
import ./status { Retention }

// Consecutive files that are missing, and that their device still has.
pub data Backlog { device: Text, files: Run, retention: Retention }

// A place in the recovery list. A device's files all end at different times, so no two share one.
pub data Place is Ordered { overwritten_at: Int, device: Text }

// The place of the backlog's first file.
pub fn Backlog.place(self) -> Place {
  Place { overwritten_at: @files.first_file().end + @retention, device: @device }
}

fn Backlog.after(self, place: Place) -> Backlog? {
  // Files that are overwritten at the same time go in the order of their devices.
  last_listed = if @device <= place.device {
    place.overwritten_at
  } else {
    place.overwritten_at - 1
  }

  Backlog { ..self, files: try @files.ending_after(last_listed - @retention) }
}

// Returns the first `limit` files after a place, each as the backlog that begins with it.
pub fn most_urgent(backlogs: [Backlog], after: Place, limit: Size) -> List<Backlog> {
  // No file is listed ahead of one that will be overwritten sooner.
  claim every i in 1..result.size { overwrite_time(result[i - 1]) <= overwrite_time(result[i]) }

  var queue = Heap.of(backlogs.filter_map(it => it.after(after)), is_more_urgent)
  var listed = List<Backlog>()
  while listed.size < limit {
    invariant is_heap(queue.items(), is_more_urgent)
    invariant every i in 1..listed.size {
      overwrite_time(listed[i - 1]) <= overwrite_time(listed[i])
    }

    invariant if listed.last() is some(last) {
      every it in queue.items() { overwrite_time(last) <= overwrite_time(it) }
    }

    backlog = queue.pop(is_more_urgent) else break
    if backlog.files.without_first_file() is some(files) {
      queue.push(Backlog { ..backlog, files }, is_more_urgent)
    }

    listed.push(backlog)
  }

  listed
}

fn is_more_urgent(a: Backlog, b: Backlog) -> Bool { a.place() < b.place() }

// When the device overwrites the backlog's first file.
spec fn overwrite_time(backlog: Backlog) -> Int {
  min(backlog.files.span.start + backlog.files.period, backlog.files.span.end) + backlog.retention
}
