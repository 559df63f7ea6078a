// A device's silence runs from one of its own files to the next. It's made of gaps, and of fetched
// files.
import ./fetching { is_fetched, run_at }
import ./rows { last_before }
import ./senders { is_valid, sent_nothing, was_heard }
import ./span { Span, end_of_time, span_of }
import ./span_lists { holds_second, is_within, never_meet }
import ./state { State }

// Extends a window to the ends of the device's silences that reach it.
pub fn widen(state: State, device: Str, window: Span) -> Span {
  claim result.contains(window)
  claim if is_valid(state) {
    not is_silent(state, device, result.start - 1) and not is_silent(state, device, result.end)
  }

  var start = window.start, end = window.end
  while part_at(state, device, start - 1) is some(part) { start = part.start }
  while part_at(state, device, end) is some(part) { end = part.end }

  Span { start, end }
}

// Returns the gap or the run of fetched files that holds this second.
fn part_at(state: State, device: Str, second: Int) -> Span? {
  claim if result is some(part) { part.start <= second < part.end }
  claim if is_valid(state) and result is none { not is_silent(state, device, second) }

  if last_before(state.gaps, device, second + 1) is some((start, gap)) and second < gap.end {
    return span_of(start, gap.end)
  }

  run_at(state.fetched, device, second)?.files.span
}

// Whether a gap or a fetched file holds this second.
pub spec fn is_silent(state: State, device: Text, second: Int) -> Bool {
  is_fetched(state.fetched, device, second) or any start: Int {
    state.gaps.row((device, start)) is some(gap) and start <= second < gap.end
  }
}

// This is what lets the report read gaps and fetched runs in place of files.
pub proof fn is_silent_unless_heard(state: State, device: Text, second: Int) {
  require is_valid(state), state.devices.row(device) is not none

  claim if 0 <= second < end_of_time {
    is_silent(state, device, second) != was_heard(state, device, second)
  }
}

// Whether the spans hold only silent time, and all of it that's in a widened window.
pub spec fn hold_its_silent_time(state: State, device: Text, spans: [Span], reach: Span) -> Bool {
  never_meet(spans)
    and not is_silent(state, device, reach.start - 1)
    and not is_silent(state, device, reach.end)
    and every second: Int {
      if holds_second(spans, second) {
        is_silent(state, device, second)
      } else {
        not (reach.start <= second < reach.end and is_silent(state, device, second))
      }
    }
}

pub proof fn silences_are_whole(state: State, device: Text, spans: [Span], reach: Span) {
  require is_valid(state), state.devices.row(device) is not none
  require hold_its_silent_time(state, device, spans, reach)

  claim every span: Span {
    if is_within(span, spans) { sent_nothing(state, device, span) }
  }

  claim every span: Span {
    if span.overlaps(reach) and sent_nothing(state, device, span) { is_within(span, spans) }
  }

  // The spans are made of gaps and fetched runs, and the claims are about files.
  prove every second: Int {
    if 0 <= second < end_of_time {
      is_silent(state, device, second) != was_heard(state, device, second)
    }
  } by {
    is_silent_unless_heard(state, device, second)
  }

  prove every span: Span {
    if span.overlaps(reach) and sent_nothing(state, device, span) { is_within(span, spans) }
  } by {
    prove every second in span.start..span.end { holds_second(spans, second) }
    prove every it in spans { not holds_second(spans, it.end) }
  }
}
