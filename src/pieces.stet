// Cuts runs of files along a list of spans.
import ./run { Run, has_file }
import ./span { Span }
import ./span_lists { is_in_order, is_within }

// `within` is the position of the span that these files lie inside, if any.
pub data Piece { files: Run, within: Size? }

// Cuts runs into the files that lie wholly inside each of the spans, and the rest. The spans have
// to be in order.
pub fn cut(runs: [Run], spans: [Span]) -> List<Piece> {
  claim every piece in result {
    if piece.within is some(at) { at < spans.size and spans[at].contains(piece.files.span) }
  }

  claim every file: Span { times_in_pieces(result, file) == times_in_runs(runs, file) }

  claim if is_in_order(spans) {
    every piece in result { leaves_none_inside(piece, spans) }
  }

  var pieces = List<Piece>()
  for done, run in runs {
    invariant every file: Span {
      times_in_pieces(pieces, file) == times_in_runs(runs[..done], file)
    }

    invariant if is_in_order(spans) {
      every piece in pieces { leaves_none_inside(piece, spans) }
    }

    var rest: Run? = run
    for at in spans.partition_point(span => span.end <= run.span.start)..spans.size {
      invariant if is_in_order(spans) {
        every piece in pieces { leaves_none_inside(piece, spans) }
      }

      invariant if is_in_order(spans) {
        every file: Span {
          every i in 0..at { not (has_file(rest, file) and spans[i].contains(file)) }
        }
      }

      invariant every file: Span {
        times_in_pieces(pieces, file) + (if has_file(rest, file) { 1 } else { 0 })
          == times_in_runs(runs[..done + 1], file)
      }

      left = rest else break
      if spans[at].start >= left.span.end { break }

      inside = left.inside(spans[at]) else continue
      if left.ending_by(inside.span.start) is some(files) {
        pieces.push(Piece { files, within: none })
      }

      pieces.push(Piece { files: inside, within: at })
      rest = left.ending_after(inside.span.end)
    }

    if rest is some(files) { pieces.push(Piece { files, within: none }) }
  }

  pieces
}

// How many times a list has a file.
pub spec fn times_in_runs(runs: [Run], file: Span) -> Int { runs.count(run => has_file(run, file)) }

pub spec fn times_in_pieces(pieces: [Piece], file: Span) -> Int {
  pieces.count(piece => has_file(piece.files, file))
}

// If a piece is among the rest, none of its files lies inside a span.
pub spec fn leaves_none_inside(piece: Piece, spans: [Span]) -> Bool {
  every file: Span {
    if piece.within is none and has_file(piece.files, file) { not is_within(file, spans) }
  }
}
