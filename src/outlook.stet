// Says whether a device may yet show that its connection was working.
import ./blame { Evidence }
import ./blame_terms { is_not_due }
import ./span { Span }

// A device's evidence, ready to be asked about many spans. A long grace can hold thousands of
// separate runs, and the answer for each of those doesn't go through all of the others.
pub type Outlook { pub readonly device: read Evidence, last_overdue_end: Int }
  claim every it in @device.failed { it.span.end <= @last_overdue_end }
  claim every it in @device.fetched { it.span.end <= @last_overdue_end }

pub fn Outlook.of(device: Evidence) -> Outlook {
  claim result.device == device

  last_overdue_end = max(
    device.failed.max_by(it => it.span.end)?.span.end else 0,
    device.fetched.max_by(it => it.span.end)?.span.end else 0,
  )

  Outlook { device, last_overdue_end }
}

// Whether the device has files in this span, and none of them is overdue yet.
pub fn Outlook.may_still_send(self, span: Span) -> Bool {
  claim if result { is_not_due(@device, span) }

  (@has_awaited_file(span) or @has_covered_file(span)) and not @has_overdue_file(span)
}

fn Outlook.has_awaited_file(self, span: Span) -> Bool {
  next = @device.awaited.partition_point(it => it.span.end <= span.start)
  @device.awaited.get(next) is some(files) and files.span.overlaps(span)
}

fn Outlook.has_covered_file(self, span: Span) -> Bool {
  @device.covered.any(it => it.span.overlaps(span))
}

fn Outlook.has_overdue_file(self, span: Span) -> Bool {
  span.start < @last_overdue_end and @device.overdue().any(it => it.span.overlaps(span))
}
