// Finds rows in the tables whose keys are an id and the time at which the row begins. Each function
// returns the rows of one id, with those times.
import server/store
import ./span { Span }

// Returns the last row that begins before a time.
pub fn last_before<Row: Copy + Owned + Equal>(
  rows: store.Table<(Text, Int), Row>,
  id: Str,
  time: Int,
) -> (Int, Row)? {
  claim if result is some((start, row)) { rows.row((id, start)) == row and start < time }
  claim every start: Int {
    if rows.row((id, start)) is not none and start < time {
      result is some((last, _)) and last >= start
    }
  }

  found = rows.all().under(id).before((id, time)).reversed().limit(1).to_list()
  prove every (key, row) in found { rows.row(key) == row and key.0 == id and key.1 < time }
  prove every start: Int {
    if rows.row((id, start)) is not none and start < time { found.size == 1 }
  }

  prove every start: Int {
    if rows.row((id, start)) is not none and start < time {
      found.size == 1 and found[0].0.1 >= start
    }
  }

  ((_, start), row) = try found.first()
  (start, row)
}

// Returns the first row that begins at a time or after it.
pub fn first_from<Row: Copy + Owned + Equal>(
  rows: store.Table<(Text, Int), Row>,
  id: Str,
  time: Int,
) -> (Int, Row)? {
  claim if result is some((start, row)) { rows.row((id, start)) == row and start >= time }
  claim every start: Int {
    if rows.row((id, start)) is not none and start >= time {
      result is some((first, _)) and first <= start
    }
  }

  found = rows.all().under(id).from((id, time)).limit(1).to_list()
  prove every (key, row) in found { rows.row(key) == row and key.0 == id and key.1 >= time }
  prove every start: Int {
    if rows.row((id, start)) is not none and start >= time { found.size == 1 }
  }

  prove every start: Int {
    if rows.row((id, start)) is not none and start >= time {
      found.size == 1 and found[0].0.1 <= start
    }
  }

  ((_, start), row) = try found.first()
  (start, row)
}

// Returns the rows that begin inside a span, in order.
pub fn beginning_in<Row: Copy + Owned + Equal>(
  rows: store.Table<(Text, Int), Row>,
  id: Str,
  span: Span,
) -> List<(Int, Row)> {
  claim every (start, row) in result {
    rows.row((id, start)) == row and span.start <= start < span.end
  }

  claim every j in 0..result.size {
    every i in 0..j { result[i].0 < result[j].0 }
  }

  claim every start: Int {
    if rows.row((id, start)) is not none and span.start <= start < span.end {
      any it in result { it.0 == start }
    }
  }

  found = rows.all().from((id, span.start)).before((id, span.end)).to_list()
  prove every (key, row) in found { rows.row(key) == row }
  prove every (key, _) in found { key.0 == id and span.start <= key.1 < span.end }
  prove every start: Int {
    if rows.row((id, start)) is not none and span.start <= start < span.end {
      any (key, _) in found { key.1 == start }
    }
  }

  prove every j in 0..found.size {
    every i in 0..j { found[i].0.1 < found[j].0.1 }
  }

  found.map((((_, start), row)) => (start, row))
}
