pub fn spans(pairs: [(Second, Second)]) -> List<Span> {
  pairs.map(((start, end)) => Span { start, end })
}

test "spans that only touch have nothing in common" {
  expect intersection(spans([(0, 5), (8, 20)]), spans([(5, 9), (10, 12), (19, 30)]))
    == spans([(8, 9), (10, 12), (19, 20)])
}
