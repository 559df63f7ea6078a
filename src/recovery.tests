const top = Place { overwritten_at: 0, device: "" }

type Small = Int where 1 <= it <= 9
data Shape { start: Small, length: Small, period: Small, retention: Small }

fn page_of(backlogs: [Backlog], after: Place, limit: Size) -> List<Backlog> {
  var shortlist = Shortlist(after, limit)
  shortlist.add_all(backlogs)
  shortlist.page()
}

test "the pages are every file once, in the order of a plain sort" (shapes: [Shape], limit: Small) {
  var backlogs = List<Backlog>(), expected = List<(Int, Text)>()
  for at, shape in shapes {
    end = shape.start + shape.length
    files = Run { span: Span { start: shape.start, end }, file_length: shape.period }
    backlogs.push(Backlog { device: "d{at}", files, retention: shape.retention })
    for start in shape.start..end by shape.period {
      expected.push((min(start + shape.period, end) + shape.retention, "d{at}"))
    }
  }

  var after = top
  for page in expected.sorted().chunks(limit) {
    places = page_of(backlogs, after, limit).map(backlog => backlog.place())
    expect places.map(place => (place.overwritten_at, copy place.device)) == page
    after = places[places.size - 1]
  }

  expect page_of(backlogs, after, limit).is_empty()
}

test "a page of a huge backlog is found at once" {
  files = Run { span: Span { start: 0, end: 300_000_000 }, file_length: 1 }
  backlogs = [Backlog { device: "a", files, retention: 10 }]
  listed = page_of(backlogs, Place { overwritten_at: 200_000_010, device: "a" }, 2)
  expect listed.map(backlog => backlog.files.first_file().end) == [200_000_001, 200_000_002]
}
