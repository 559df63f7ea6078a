import ./run { DueRun, Run }
import ./span { Length, Span, end_of_time }

// A stretch of time between two of a device's files, or before its first or after its last. Its
// files and its gaps cover all of time, and never overlap.
//
// `period` is the length of the files that are expected in it. None are expected before the first.
pub data Gap { span: Span, period: Length? }

// The only gap of a device that has sent nothing.
pub const all_time = Gap { span: Span { start: 0, end: end_of_time }, period: none }

pub fn Gap.expected(self) -> Run? { Run { span: @span, file_length: try @period } }

// A gap's files are as long as the period that's expected in it.
pub fn Gap.due(self) -> DueRun? {
  @expected().map(files => DueRun { files, expected_period: files.file_length })
}

// Returns what's left of the gap on each side of a file that has come. `usual` is the device's
// period, as learned with that file.
pub fn Gap.fill(self, file: Span, usual: Length) -> (Gap?, Gap?) {
  require @span.contains(file)

  // The file fills its own period and no other, and no second is left out or counted twice.
  claim every second: Int {
    times_holding(result.0?.span, second)
        + times_holding(file, second)
        + times_holding(result.1?.span, second)
      == times_holding(@span, second)
  }

  // From a device's first file on, something is always expected.
  claim if result.1 is some(later) { later.period is not none }
  claim if result.0 is some(earlier) { (earlier.period is none) == (@period is none) }

  // A gap between two files keeps the period of its own day, so a new rhythm doesn't rewrite it.
  period = if @span.end == end_of_time { usual } else { @period else usual }

  // A restart cuts files short on each side of a gap, so the longer period is the likelier.
  earlier_period = @period.map(before => max(before, period))
  earlier = Span.between(@span.start, file.start)
  later = Span.between(file.end, @span.end)
  (
    earlier.map(span => Gap { span, period: earlier_period }),
    later.map(span => Gap { span, period }),
  )
}

spec fn times_holding(span: Span?, second: Int) -> Int {
  if span is some(it) and it.start <= second < it.end { 1 } else { 0 }
}

pub spec fn are_in_order(gaps: [Gap]) -> Bool {
  every j in 0..gaps.size {
    every i in 0..j { gaps[i].span.end <= gaps[j].span.start }
  }
}
