// Plain work on lists of spans.
import ./span { Second, Span, end_of_time, span_of }

// Returns the time that's in both lists, which have to be in order.
pub fn intersection(left: [Span], right: [Span]) -> List<Span> {
  claim are_within(result, left) and are_within(result, right)
  spec has_order = is_in_order(left) and is_in_order(right)
  claim if has_order { is_in_order(result) }
  claim if has_order {
    every span: Span {
      if is_within(span, left) and is_within(span, right) { is_within(span, result) }
    }
  }

  var common = List<Span>(), i = 0, j = 0
  while i < left.size and j < right.size {
    invariant if has_order and i < left.size and j < right.size {
      every it in common { it.end <= max(left[i].start, right[j].start) }
    }

    start = max(left[i].start, right[j].start)
    end = min(left[i].end, right[j].end)
    if start < end { common.push(Span { start, end }) }
    if left[i].end < right[j].end { i += 1 } else { j += 1 }
  }

  common
}

// Returns the same time in order, with the spans that meet joined into one.
pub fn joined(spans: [Span]) -> List<Span> {
  claim never_meet(result)
  claim every second: Int { holds_second(result, second) == holds_second(spans, second) }

  sorted = spans.sorted_by(it => it.start)
  var whole = List<Span>()
  for done, span in sorted {
    invariant every it in whole {
      every later in sorted[done..] { it.start <= later.start }
    }

    invariant every second: Int {
      holds_second(whole, second) == holds_second(sorted[..done], second)
    }

    if whole.last() is some(last) and span.start <= last.end {
      whole[whole.size - 1] = Span { start: last.start, end: max(last.end, span.end) }
    } else {
      whole.push(span)
    }
  }

  whole
}

// Returns all of the time that's in none of these spans, which have to be in order.
pub fn time_outside(spans: [Span]) -> List<Span> {
  claim if is_in_order(spans) {
    is_in_order(result) and every span: Span {
      is_within(span, result) == every it in spans { not it.overlaps(span) }
    }
  }

  var outside = List<Span>(), start: Second = 0
  for span in spans {
    if Span.between(start, span.start) is some(between) { outside.push(between) }
    start = span.end
  }

  if Span.between(start, end_of_time) is some(rest) { outside.push(rest) }
  outside
}

// Returns the shortest span that holds each item's span, if there are any items.
pub fn extent<Item>(items: [Item], span_of: pure fn(Item) -> Span) -> Span? {
  claim (result is none) == items.is_empty()
  claim if result is some(whole) {
    (every it in items { whole.contains(span_of(it)) })
      and (any it in items { span_of(it).start == whole.start })
      and any it in items { span_of(it).end == whole.end }
  }

  first = try items.min_by(it => span_of(it).start)
  last = try items.max_by(it => span_of(it).end)
  Span { start: span_of(first).start, end: span_of(last).end }
}

pub spec fn is_within(span: Span, spans: [Span]) -> Bool {
  any other in spans { other.start <= span.start and span.end <= other.end }
}

pub spec fn is_in_order(spans: [Span]) -> Bool {
  every j in 0..spans.size {
    every i in 0..j { spans[i].end <= spans[j].start }
  }
}

pub spec fn are_within(inner: [Span], outer: [Span]) -> Bool {
  every span in inner { is_within(span, outer) }
}

pub spec fn holds_second(spans: [Span], second: Int) -> Bool {
  any it in spans { it.start <= second < it.end }
}

pub spec fn never_meet(spans: [Span]) -> Bool {
  every j in 0..spans.size {
    every i in 0..j { spans[i].end < spans[j].start }
  }
}
