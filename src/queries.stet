// What the queries of several routes have in common: the size of a page, and a window of time.
import error
import ./span { Second, Span, read_second }

pub type PageSize = Int where 1 <= it <= 1000

const seconds_in_day = 86_400

// A window ends now and lasts a day, unless the query says otherwise.
pub fn read_window(from: Text?, to: Text?, now: Second) -> Span {
  end = if to is some(text) { read_second("to", text) } else { now }
  start = if from is some(text) { read_second("from", text) } else { max(end - seconds_in_day, 0) }
  Span.between(start, end) else fail error.bad_request("`from` must be before `to`.", "bad_window")
}
