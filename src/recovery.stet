// Orders missing files by when their devices will overwrite them.
import ./run { Run, has_file }
import ./span { Span }
import ./status { Retention }

// Consecutive files that are missing, and that their device still has.
pub data Backlog { device: Text, files: Run, retention: Retention }

// A place in the recovery list. A device's files all end at different times, so no two share one.
pub data Place is Ordered { overwritten_at: Int, device: Text }

// The place of the backlog's first file.
pub fn Backlog.place(self) -> Place {
  claim result.overwritten_at == overwrite_time(self) and result.device == @device

  Place { overwritten_at: @files.first_file().end + @retention, device: @device }
}

fn Backlog.after(self, place: Place) -> Backlog? {
  claim if result is some(rest) { rest.device == @device and rest.retention == @retention }
  claim every file: Span {
    has_file(result?.files, file) == (has_file(@files, file) and is_after(self, file, place))
  }

  // Files that are overwritten at the same time go in the order of their devices.
  last_listed = if @device <= place.device {
    place.overwritten_at
  } else {
    place.overwritten_at - 1
  }

  Backlog { ..self, files: try @files.ending_after(last_listed - @retention) }
}

// Returns the first `limit` files after a place, each as the backlog that begins with it.
pub fn most_urgent(backlogs: [Backlog], after: Place, limit: Size) -> List<Backlog> {
  // No file is listed ahead of one that will be overwritten sooner.
  claim every i in 1..result.size { overwrite_time(result[i - 1]) <= overwrite_time(result[i]) }

  // Only the backlogs' own files are listed, and none from an earlier page.
  claim result.size <= limit
  claim every it in result {
    is_after(it, it.files.first_file(), after) and is_part_of(it, backlogs)
  }

  // A file is left out only if the page is full of files that come no later.
  claim every backlog in backlogs {
    every file: Span {
      if has_file(backlog.files, file) and is_after(backlog, file, after) {
        is_listed(backlog, file, result)
          or (result.size == limit
            and every it in result { not is_before(backlog, file, it.place()) })
      }
    }
  }

  var queue = Heap.of(backlogs.filter_map(it => it.after(after)), is_more_urgent)
  var listed = List<Backlog>()
  while listed.size < limit {
    invariant is_heap(queue.items(), is_more_urgent)
    invariant every i in 1..listed.size {
      overwrite_time(listed[i - 1]) <= overwrite_time(listed[i])
    }

    invariant if listed.last() is some(last) {
      every it in queue.items() { overwrite_time(last) <= overwrite_time(it) }
    }

    invariant listed.size <= limit
    invariant every it in listed {
      every next in queue.items() { not (next.place() < it.place()) }
    }

    invariant every it in listed {
      is_after(it, it.files.first_file(), after) and is_part_of(it, backlogs)
    }

    invariant every it in queue.items() {
      is_after(it, it.files.first_file(), after) and is_part_of(it, backlogs)
    }

    invariant every backlog in backlogs {
      every file: Span {
        if has_file(backlog.files, file) and is_after(backlog, file, after) {
          is_listed(backlog, file, listed) or is_waiting(backlog, file, queue.items())
        }
      }
    }

    spec waiting = queue.items()
    spec earlier = listed
    backlog = queue.pop(is_more_urgent) else break
    spec others = queue.items()
    prove every it in waiting { it == backlog or others.has(it) }
    if backlog.files.without_first_file() is some(files) {
      queue.push(Backlog { ..backlog, files }, is_more_urgent)
    }

    prove every it in others { queue.items().has(it) }
    prove every file: Span {
      if has_file(backlog.files, file) and file != backlog.files.first_file() {
        is_waiting(backlog, file, queue.items())
      }
    }

    listed.push(backlog)
    prove every whole in backlogs {
      every file: Span {
        if is_waiting(whole, file, waiting) {
          is_listed(whole, file, listed) or is_waiting(whole, file, queue.items())
        }
      }
    }

    prove every whole in backlogs {
      every file: Span {
        if is_listed(whole, file, earlier) { is_listed(whole, file, listed) }
      }
    }
  }

  prove every whole in backlogs {
    every file: Span {
      if is_waiting(whole, file, queue.items()) {
        any next in queue.items() { not is_before(whole, file, next.place()) }
      }
    }
  }

  listed
}

fn is_more_urgent(a: Backlog, b: Backlog) -> Bool { a.place() < b.place() }

// When the device overwrites the backlog's first file.
spec fn overwrite_time(backlog: Backlog) -> Int {
  min(backlog.files.span.start + backlog.files.period, backlog.files.span.end) + backlog.retention
}

// Whether one of a backlog's files comes after a place in the list, or before it.
pub spec fn is_after(backlog: Backlog, file: Span, place: Place) -> Bool {
  time = file.end + backlog.retention
  time > place.overwritten_at or (time == place.overwritten_at and backlog.device > place.device)
}

pub spec fn is_before(backlog: Backlog, file: Span, place: Place) -> Bool {
  time = file.end + backlog.retention
  time < place.overwritten_at or (time == place.overwritten_at and backlog.device < place.device)
}

spec fn have_same_device(a: Backlog, b: Backlog) -> Bool {
  a.device == b.device and a.retention == b.retention
}

pub spec fn is_part_of(part: Backlog, backlogs: [Backlog]) -> Bool {
  any whole in backlogs {
    have_same_device(part, whole) and every file: Span {
      if has_file(part.files, file) { has_file(whole.files, file) }
    }
  }
}

pub spec fn is_listed(backlog: Backlog, file: Span, page: [Backlog]) -> Bool {
  any it in page {
    have_same_device(it, backlog) and it.files.first_file() == file
  }
}

spec fn is_waiting(backlog: Backlog, file: Span, queue: [Backlog]) -> Bool {
  any it in queue { have_same_device(it, backlog) and has_file(it.files, file) }
}
