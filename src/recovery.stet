// Orders missing files by when their devices will overwrite them.
import ./run { Run }
import ./status { Retention }

// Consecutive files that are missing, and that their device still has.
pub data Backlog { device: Text, files: Run, retention: Retention }

// A place in the recovery list. A device's files all end at different times, so no two share one.
pub data Place is Ordered { overwritten_at: Int, device: Text }

// The place of the backlog's first file.
pub fn Backlog.place(self) -> Place {
  Place { overwritten_at: @files.first_file().end + @retention, device: @device }
}

fn Backlog.after(self, place: Place) -> Backlog? {
  // Files that are overwritten at the same time go in the order of their devices.
  last_listed = if @device <= place.device {
    place.overwritten_at
  } else {
    place.overwritten_at - 1
  }

  Backlog { ..self, files: try @files.ending_after(last_listed - @retention) }
}

// Returns the first `limit` files after a place, each as the backlog that begins with it.
pub fn most_urgent(backlogs: [Backlog], after: Place, limit: Size) -> List<Backlog> {
  var queue = Heap.of(backlogs.filter_map(it => it.after(after)), is_more_urgent)
  var listed = List<Backlog>()
  while listed.size < limit and queue.pop(is_more_urgent) is some(backlog) {
    if backlog.files.without_first_file() is some(files) {
      queue.push(Backlog { ..backlog, files }, is_more_urgent)
    }

    listed.push(backlog)
  }

  listed
}

fn is_more_urgent(a: Backlog, b: Backlog) -> Bool { a.place() < b.place() }
