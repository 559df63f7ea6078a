// Remembers the time that each connection has carried a file for. That's kept by the connection's
// id, apart from the network, so no later network can take it back.
import server/store
import ./span { Second, Span, end_of_time, span_of }

// A stretch of time for which a connection is cleared. It begins at the time in its key.
pub data Clearance { end: Second }

// By connection and start. Stretches that meet are joined, so a connection has one for each time
// that all of its devices fell silent, and not one for each file.
pub type Clearances = store.Table<(Text, Int), Clearance>

// Returns, in order, the stretches that begin inside a span and the nearest on each side of those.
pub fn stretches_around(cleared: Clearances, connection: Str, span: Span) -> List<Span> {
  earlier = cleared.all().under(connection).before((connection, span.start)).reversed().limit(1)
  inside = cleared.all().from((connection, span.start)).before((connection, span.end))
  later = cleared.all().under(connection).from((connection, span.end)).limit(1)
  rows = earlier.to_list() + inside.to_list() + later.to_list()
  rows.map((((_, start), row)) => span_of(start, row.end))
}

pub fn is_cleared(cleared: Clearances, connection: Str, span: Span) -> Bool {
  stretches_around(cleared, connection, span).any(it => it.contains(span))
}

pub fn clear(edit cleared: Clearances, connection: Str, period: Span) {
  neighbors = stretches_around(cleared, connection, period).filter(it => it.meets(period))
  if neighbors.any(it => it.contains(period)) { return }

  start = min(period.start, neighbors.first()?.start else period.start)
  end = max(period.end, neighbors.last()?.end else period.end)
  for it in neighbors { cleared.remove((connection, it.start)) }
  cleared.insert((connection, start), Clearance { end })
}

// Returns the spans in which a connection isn't cleared that overlap the window, in order and
// whole.
pub fn uncleared_during(cleared: Clearances, connection: Str, window: Span) -> List<Span> {
  time_outside(stretches_around(cleared, connection, window)).filter(it => it.overlaps(window))
}

// Returns all of the time that's in none of these spans, which have to be in order.
pub fn time_outside(spans: [Span]) -> List<Span> {
  var outside = List<Span>(), start: Second = 0
  for span in spans {
    if Span.between(start, span.start) is some(between) { outside.push(between) }
    start = span.end
  }

  if Span.between(start, end_of_time) is some(rest) { outside.push(rest) }
  outside
}
