import ./span { Length, Second, Span }

// Consecutive files of one device. Each covers `file_length` seconds, except that the last may be
// shorter. Runs are cut by arithmetic, so a year's silence costs no more than an hour's.
pub data Run { span: Span, file_length: Length }

// Files, and the period that was expected of their device. That sets their deadlines, whatever
// their own length is.
pub data DueRun { files: Run, expected_period: Length }

// Whether there's a run, and `file` is one of its files.
pub spec fn has_file(run: Run?, file: Span) -> Bool {
  run is some(it)
    and it.span.start <= file.start
    and (file.start - it.span.start) % it.file_length == 0
    and file.end == min(file.start + it.file_length, it.span.end)
}

pub fn Run.file_count(self) -> Int { (@span.end - @span.start).ceil_div(@file_length) }

pub fn Run.first_file(self) -> Span {
  claim has_file(self, result) and result.start == @span.start

  Span { start: @span.start, end: min(@span.start + @file_length, @span.end) }
}

pub fn Run.without_first_file(self) -> Run? {
  // Stepping through a run skips no time, and repeats none.
  claim match result {
    some(rest) => rest.span.start == @first_file().end and rest.span.end == @span.end
    none => @first_file() == @span
  }

  claim every file: Span {
    has_file(result, file) == (has_file(self, file) and file != @first_file())
  }

  @between(@first_file().end, @span.end)
}

// The files that lie wholly inside a span.
pub fn Run.inside(self, span: Span) -> Run? {
  claim if result is some(part) { span.contains(part.span) and @span.contains(part.span) }
  claim every file: Span {
    has_file(result, file) == (has_file(self, file) and span.contains(file))
  }

  @between(@edge_after(span.start), @edge_before(span.end))
}

// The files that have any time in common with a span.
pub fn Run.overlapping(self, span: Span) -> Run? {
  claim every file: Span {
    has_file(result, file) == (has_file(self, file) and span.overlaps(file))
  }

  @between(@edge_before(span.start), @edge_after(span.end))
}

pub fn Run.ending_by(self, time: Int) -> Run? {
  claim every file: Span {
    has_file(result, file) == (has_file(self, file) and file.end <= time)
  }

  @between(@span.start, @edge_before(time))
}

pub fn Run.ending_after(self, time: Int) -> Run? {
  claim every file: Span {
    has_file(result, file) == (has_file(self, file) and file.end > time)
  }

  @between(@edge_before(time), @span.end)
}

// Returns both runs as one, if the second carries on from the first.
pub fn Run.followed_by(self, next: Run) -> Run? {
  claim every file: Span {
    if result is not none {
      has_file(result, file) == (has_file(self, file) or has_file(next, file))
        and not (has_file(self, file) and has_file(next, file))
    }
  }

  carries_on = next.span.start == @span.end
    and next.file_length == @file_length
    and (@span.end - @span.start) % @file_length == 0

  if carries_on { @between(@span.start, next.span.end) } else { none }
}

// An edge is a time at which one of the files begins or ends. These two return the nearest edge on
// that side of `time`, which may be `time` itself, or the nearest of all if that side has none.
fn Run.edge_before(self, time: Int) -> Second {
  if time <= @span.start { return @span.start }
  if time >= @span.end { return @span.end }
  time - (time - @span.start) % @file_length
}

fn Run.edge_after(self, time: Int) -> Second {
  edge = @edge_before(time)
  if edge >= time { edge } else { min(edge + @file_length, @span.end) }
}

fn Run.between(self, start: Second, end: Second) -> Run? {
  Run { span: try Span.between(start, end), file_length: @file_length }
}
