// Remembers the time that each connection has carried a file for. That's kept by the connection's
// id, apart from the network, so no later network can take it back.
import server/store
import ./rows { beginning_in, first_from, last_before }
import ./span { Second, Span, span_of }
import ./span_lists { is_in_order, is_within, time_outside }

// A stretch of time for which a connection is cleared. It begins at the time in its key.
pub data Clearance { end: Second }

// By connection and start. Stretches that meet are joined, so a connection has one for each time
// that all of its devices fell silent, and not one for each file.
pub type Clearances = store.Table<(Text, Int), Clearance>

// Returns, in order, the stretches that begin inside a span and the nearest on each side of those.
pub fn stretches_around(cleared: Clearances, connection: Str, span: Span) -> List<Span> {
  claim every it in result { cleared.row((connection, it.start))?.end == it.end }
  claim every j in 0..result.size {
    every i in 0..j { result[i].start < result[j].start }
  }

  claim every start: Int {
    if cleared.row((connection, start)) is not none {
      any it in result {
        it.start == start or start < it.start < span.start or span.end <= it.start < start
      }
    }
  }

  var rows = beginning_in(cleared, connection, span)
  if last_before(cleared, connection, span.start) is some(earlier) { rows.insert(0, earlier) }
  if first_from(cleared, connection, span.end) is some(later) { rows.push(later) }
  rows.map(((start, row)) => span_of(start, row.end))
}

pub fn is_cleared(cleared: Clearances, connection: Str, span: Span) -> Bool {
  stretches_around(cleared, connection, span).any(it => it.contains(span))
}

pub fn clear(edit cleared: Clearances, connection: Str, period: Span) {
  claim if are_apart(old cleared) {
    are_apart(cleared) and has_clearance(cleared, connection, period)
  }

  claim if are_apart(old cleared) { keeps_clearances(old cleared, cleared) }

  // No other time is cleared, and no other connection.
  claim every id: Text {
    every span: Span {
      if is_uncleared(old cleared, id, span) and not (id == connection and span.overlaps(period)) {
        is_uncleared(cleared, id, span)
      }
    }
  }

  neighbors = stretches_around(cleared, connection, period).filter(it => it.meets(period))
  prove every it in neighbors {
    cleared.row((connection, it.start))?.end == it.end and it.meets(period)
  }

  prove if are_apart(cleared) {
    every start: Int {
      if cleared.row((connection, start)) is some(row)
          and start <= period.end
          and period.start <= row.end {
        any it in neighbors { it.start == start }
      }
    }
  }

  if neighbors.any(it => it.contains(period)) { return }

  start = min(period.start, neighbors.first()?.start else period.start)
  end = max(period.end, neighbors.last()?.end else period.end)
  prove if are_apart(cleared) {
    every it in neighbors { start <= it.start and it.end <= end }
  }

  for done, it in neighbors {
    invariant every key: (Text, Int) {
      cleared.row(key)
        == if key.0 == connection and any gone in neighbors[..done] { gone.start == key.1 } {
          none
        } else {
          (old cleared).row(key)
        }
    }

    cleared.remove((connection, it.start))
  }

  cleared.insert((connection, start), Clearance { end })
}

// Returns the spans in which a connection isn't cleared that overlap the window, in order and
// whole.
pub fn uncleared_during(cleared: Clearances, connection: Str, window: Span) -> List<Span> {
  claim if are_apart(cleared) { is_its_uncleared_time(cleared, connection, result, window) }

  stretches = stretches_around(cleared, connection, window)
  outside = time_outside(stretches)
  prove if are_apart(cleared) {
    every it in outside {
      if it.overlaps(window) { is_uncleared(cleared, connection, it) }
    }
  }

  outside.filter(it => it.overlaps(window))
}

// No two of a connection's stretches meet. `State.rules` proves that every change keeps this true.
pub spec fn are_apart(cleared: Clearances) -> Bool {
  every connection: Text {
    every start: Int {
      if cleared.row((connection, start)) is some(row) {
        0 <= start < row.end and every later: Int {
          if start < later <= row.end { cleared.row((connection, later)) is none }
        }
      }
    }
  }
}

// Whether the connection is cleared for all of the span.
pub spec fn has_clearance(cleared: Clearances, connection: Text, span: Span) -> Bool {
  any start: Int {
    cleared.row((connection, start)) is some(row) and start <= span.start and span.end <= row.end
  }
}

// Whether the connection is cleared for none of the span.
pub spec fn is_uncleared(cleared: Clearances, connection: Text, span: Span) -> Bool {
  every start: Int {
    if cleared.row((connection, start)) is some(row) { row.end <= span.start or span.end <= start }
  }
}

pub spec fn keeps_clearances(before: Clearances, after: Clearances) -> Bool {
  every connection: Text {
    every span: Span {
      if has_clearance(before, connection, span) { has_clearance(after, connection, span) }
    }
  }
}

pub spec fn is_its_uncleared_time(
  cleared: Clearances,
  id: Text,
  spans: [Span],
  window: Span,
) -> Bool {
  is_in_order(spans) and every span: Span {
    if is_within(span, spans) {
      is_uncleared(cleared, id, span)
    } else {
      not (span.overlaps(window) and is_uncleared(cleared, id, span))
    }
  }
}
