// A device's silence runs from one of its own files to the next. It's made of gaps, and of the
// files that only an operator has sent.
import ./by_hand { batch_at }
import ./span { Span, span_of }
import ./state { State }

// Extends a window to the ends of the device's silences that reach it.
pub fn widen(state: State, device: Str, window: Span) -> Span {
  var start = window.start, end = window.end
  while part_at(state, device, start - 1) is some(part) { start = part.start }
  while part_at(state, device, end) is some(part) { end = part.end }

  Span { start, end }
}

// Returns the gap or the batch that holds this second.
fn part_at(state: State, device: Str, second: Int) -> Span? {
  latest = state.gaps.all().under(device).before((device, second + 1)).reversed().limit(1).to_list()
  if latest.first() is some(((_, start), gap)) and second < gap.end {
    return span_of(start, gap.end)
  }

  batch_at(state.fetched, device, second)?.files.span
}

// Returns the same time in order, with the spans that meet joined into one.
pub fn joined(spans: [Span]) -> List<Span> {
  var whole = List<Span>()
  for span in spans.sorted_by(it => it.start) {
    if whole.last() is some(last) and span.start <= last.end {
      whole[whole.size - 1] = Span { start: last.start, end: max(last.end, span.end) }
    } else {
      whole.push(span)
    }
  }

  whole
}
