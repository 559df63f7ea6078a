// Times are whole seconds since 1970 began, in UTC.
import error
import time { Timestamp }

// The last second of the year 9999, which is the latest time that RFC 3339 can write.
pub const end_of_time = 253_402_300_799

pub type Second = Int where 0 <= it <= end_of_time

// The length of a reporting period. The most is 31 days.
pub type Length = Int where 1 <= it <= 2_678_400

// A stretch of time. It includes `start` and not `end`, so one period's end is the next one's
// start.
pub data Span { start: Second, end: Second } where start < end

pub fn Span.between(start: Second, end: Second) -> Span? {
  if start < end { Span { start, end } } else { none }
}

pub fn Span.contains(self, other: Span) -> Bool { @start <= other.start and other.end <= @end }
pub fn Span.overlaps(self, other: Span) -> Bool { @start < other.end and other.start < @end }

// Whether the two overlap, or one begins where the other ends.
pub fn Span.meets(self, other: Span) -> Bool { @start <= other.end and other.start <= @end }

// Adds a margin on each side, as far as time goes.
pub fn Span.widened(self, margin: Size) -> Span {
  Span { start: max(@start - margin, 0), end: min(@end + margin, end_of_time) }
}

// The span of a saved row, whose key holds its start.
pub fn span_of(start: Int, end: Second) -> Span {
  Span { start: Second.of(start) else panic("a key holds a span's start"), end }
}

pub fn second_of(moment: Moment) -> Second {
  Second.of(moment.seconds()) else panic("the machine's clock is between 1970 and 9999")
}

pub fn timestamp(second: Second) -> Timestamp { Timestamp.of(Moment.from_seconds(second)) }

fn parse_second(text: Str) -> Second? {
  (second, nanoseconds) = (Timestamp.parse(text) catch _ { return none }).to_parts()
  if nanoseconds == 0 { Second.of(second) } else { none }
}

// Reads a time from a request, or fails with a 400 that names the field.
pub fn read_second(field: Str, text: Str) -> Second {
  error.check_field(
    field,
    parse_second(text),
    "must be a whole second from 1970 on, such as 2027-03-01T09:15:00Z",
  )
}

test parse_second {
  "1970-01-01T00:01:00Z"           => 60
  "1970-01-01T02:01:00.000+02:00"  => 60
  "9999-12-31T23:59:59Z"           => end_of_time
  "1970-01-01T00:01:00.000000001Z" => none
  "1969-12-31T23:59:59Z"           => none
  "1970-01-01T00:01:00"            => none
}
