// Orders missing files by when their devices will overwrite them.
import ./run { Run, has_file }
import ./span { Span }
import ./status { Retention }

// Consecutive files that are missing, and that their device still has.
pub data Backlog { device: Text, files: Run, retention: Retention }

// A place in the recovery list. A device's files all end at different times, so no two share one.
pub data Place is Ordered { overwritten_at: Int, device: Text }

// The place of the backlog's first file.
pub fn Backlog.place(self) -> Place {
  claim result.overwritten_at == overwrite_time(self) and result.device == @device

  Place { overwritten_at: @files.first_file().end + @retention, device: @device }
}

fn Backlog.after(self, place: Place) -> Backlog? {
  claim if result is some(rest) { rest.device == @device and rest.retention == @retention }
  claim every file: Span {
    has_file(result?.files, file) == (has_file(@files, file) and is_after(self, file, place))
  }

  // Files that are overwritten at the same time go in the order of their devices.
  last_listed = if @device <= place.device {
    place.overwritten_at
  } else {
    place.overwritten_at - 1
  }

  Backlog { ..self, files: try @files.ending_after(last_listed - @retention) }
}

// Of any number of backlogs, keeps the few that a page of `limit` files after a place can come
// from. Each has at least one file, so those are the `limit` that begin first.
pub type Shortlist {
  pub readonly after: Place,
  pub readonly limit: Size,
  pub readonly kept: Heap<Backlog> = Heap(),  // with the least urgent on top
}
  claim @kept.size <= @limit and is_heap(@kept.items(), is_less_urgent)
  claim every it in @kept.items() { is_after(it, it.files.first_file(), @after) }

pub fn Shortlist.new(after: Place, limit: Size) -> Shortlist { Shortlist { after, limit } }

pub fn Shortlist.add_all(edit self, backlogs: [Backlog]) {
  claim loses_no_file(old self, self) and gains_just(old self, self, backlogs)

  for backlog in backlogs { @add(backlog) }
}

fn Shortlist.add(edit self, backlog: Backlog) {
  claim loses_no_file(old self, self) and gains_just(old self, self, [backlog])

  rest = backlog.after(@after) else return
  if @kept.size < @limit {
    @kept.push(rest, is_less_urgent)
  } else if @kept.peek() is some(last) and is_more_urgent(rest, last) {
    @kept.replace_first(rest, is_less_urgent)
  }
}

// Returns the page's files, each as the backlog that begins with it.
pub fn Shortlist.page(self) -> List<Backlog> {
  // No file is listed ahead of one that will be overwritten sooner.
  claim is_most_urgent_first(result)

  // Only the backlogs' own files are listed, and none from an earlier page.
  claim result.size <= @limit
  claim every it in result {
    is_after(it, it.files.first_file(), @after) and is_part_of(it, @kept.items())
  }

  // A file is left out only if the page is full of files that come no later.
  claim every backlog: Backlog {
    every file: Span {
      if accounts_for(self, backlog, file) and is_after(backlog, file, @after) {
        is_listed(backlog, file, result) or is_crowded_out(backlog, file, result, @limit)
      }
    }
  }

  most_urgent(@kept.unordered(), @limit)
}

fn most_urgent(backlogs: [Backlog], limit: Size) -> List<Backlog> {
  claim is_most_urgent_first(result) and result.size <= limit
  claim every it in result { is_part_of(it, backlogs) }
  claim every backlog in backlogs {
    every file: Span {
      if has_file(backlog.files, file) {
        is_listed(backlog, file, result) or is_crowded_out(backlog, file, result, limit)
      }
    }
  }

  claim every other: Backlog {
    every file: Span {
      if is_crowded_out(other, file, backlogs, limit) { is_crowded_out(other, file, result, limit) }
    }
  }

  var queue = Heap.of(copy backlogs, is_more_urgent)
  var listed = List<Backlog>()
  while listed.size < limit {
    invariant is_heap(queue.items(), is_more_urgent)
    invariant if listed.last() is some(last) {
      every it in queue.items() { overwrite_time(last) <= overwrite_time(it) }
    }

    invariant every it in listed {
      every next in queue.items() { not (next.place() < it.place()) }
    }

    invariant every it in queue.items() { is_part_of(it, backlogs) }

    // Each file that's listed uses up one of the backlogs at most.
    invariant every other: Backlog {
      every file: Span {
        if is_crowded_out(other, file, backlogs, limit) {
          listed.size + count_ahead(other, file, queue.items()) >= limit
            and every it in listed { not is_before(other, file, it.place()) }
        }
      }
    }

    invariant every backlog in backlogs {
      every file: Span {
        if has_file(backlog.files, file) {
          is_listed(backlog, file, listed) or is_waiting(backlog, file, queue.items())
        }
      }
    }

    spec waiting = queue.items()
    spec earlier = listed
    backlog = queue.pop(is_more_urgent) else break
    spec others = queue.items()
    prove every it in waiting { it == backlog or others.has(it) }
    prove every it in waiting { not (it.place() < backlog.place()) }
    prove every other: Backlog {
      every file: Span {
        if count_ahead(other, file, waiting) > 0 { not is_before(other, file, backlog.place()) }
      }
    } by {
      count_range(waiting, it => not is_before(other, file, it.place()))
    }

    if backlog.files.without_first_file() is some(files) {
      queue.push(Backlog { ..backlog, files }, is_more_urgent)
    }

    prove every it in others { queue.items().has(it) }
    prove every file: Span {
      if has_file(backlog.files, file) and file != backlog.files.first_file() {
        is_waiting(backlog, file, queue.items())
      }
    }

    listed.push(backlog)
    prove every whole in backlogs {
      every file: Span {
        if is_waiting(whole, file, waiting) {
          is_listed(whole, file, listed) or is_waiting(whole, file, queue.items())
        }
      }
    }

    prove every whole in backlogs {
      every file: Span {
        if is_listed(whole, file, earlier) { is_listed(whole, file, listed) }
      }
    }
  }

  prove every whole in backlogs {
    every file: Span {
      if is_waiting(whole, file, queue.items()) {
        any next in queue.items() { not is_before(whole, file, next.place()) }
      }
    }
  }

  listed
}

fn is_more_urgent(a: Backlog, b: Backlog) -> Bool { a.place() < b.place() }
fn is_less_urgent(a: Backlog, b: Backlog) -> Bool { b.place() < a.place() }

pub spec fn is_most_urgent_first(page: [Backlog]) -> Bool {
  every i in 1..page.size { overwrite_time(page[i - 1]) <= overwrite_time(page[i]) }
}

// Whether there are a full page of others that begin no later than a backlog's file.
pub spec fn is_crowded_out(backlog: Backlog, file: Span, others: [Backlog], limit: Int) -> Bool {
  others.size == limit and every it in others { not is_before(backlog, file, it.place()) }
}

// Whether a backlog's file is in the shortlist, or else can't be on its page.
pub spec fn accounts_for(shortlist: Shortlist, backlog: Backlog, file: Span) -> Bool {
  is_waiting(backlog, file, shortlist.kept.items())
    or is_crowded_out(backlog, file, shortlist.kept.items(), shortlist.limit)
    or not is_after(backlog, file, shortlist.after)
}

// Whether a shortlist is for the same page as it was, and accounts for all that it did.
pub spec fn loses_no_file(before: Shortlist, after: Shortlist) -> Bool {
  after.after == before.after and after.limit == before.limit and every backlog: Backlog {
    every file: Span {
      if accounts_for(before, backlog, file) { accounts_for(after, backlog, file) }
    }
  }
}

// Whether it now accounts for the backlogs' files, and has gained no others.
pub spec fn gains_just(before: Shortlist, after: Shortlist, backlogs: [Backlog]) -> Bool {
  (every it in after.kept.items() { before.kept.items().has(it) or is_part_of(it, backlogs) })
    and every backlog in backlogs {
      every file: Span {
        if has_file(backlog.files, file) { accounts_for(after, backlog, file) }
      }
    }
}

// When the device overwrites the backlog's first file.
spec fn overwrite_time(backlog: Backlog) -> Int {
  min(backlog.files.span.start + backlog.files.file_length, backlog.files.span.end)
    + backlog.retention
}

// Whether one of a backlog's files comes after a place in the list, or before it.
pub spec fn is_after(backlog: Backlog, file: Span, place: Place) -> Bool {
  time = file.end + backlog.retention
  time > place.overwritten_at or (time == place.overwritten_at and backlog.device > place.device)
}

pub spec fn is_before(backlog: Backlog, file: Span, place: Place) -> Bool {
  time = file.end + backlog.retention
  time < place.overwritten_at or (time == place.overwritten_at and backlog.device < place.device)
}

spec fn have_same_device(a: Backlog, b: Backlog) -> Bool {
  a.device == b.device and a.retention == b.retention
}

pub spec fn is_part_of(part: Backlog, backlogs: [Backlog]) -> Bool {
  any whole in backlogs {
    have_same_device(part, whole) and every file: Span {
      if has_file(part.files, file) { has_file(whole.files, file) }
    }
  }
}

pub spec fn is_listed(backlog: Backlog, file: Span, page: [Backlog]) -> Bool {
  any it in page {
    have_same_device(it, backlog) and it.files.first_file() == file
  }
}

spec fn is_waiting(backlog: Backlog, file: Span, queue: [Backlog]) -> Bool {
  any it in queue { have_same_device(it, backlog) and has_file(it.files, file) }
}

spec fn count_ahead(backlog: Backlog, file: Span, queue: [Backlog]) -> Int {
  queue.count(it => not is_before(backlog, file, it.place()))
}
