// The report of which files to fetch first.
import error
import json { Json }
import time { Timestamp }
import server/http { Request }
import server/verbs { Verbs }
import ./access { Operator }
import ./recovery { Backlog, Place }
import ./reports { PageSize }
import ./span { Second, Span, second_of, timestamp }
import ./state { State, database }

pub fn add_routes(edit router: http.Router<Text>) {
  router.with(http.Options { cpu: 5s }, group => { group.read("GET /recovery", list_recovery) })
}

data RecoveryQuery is http.Query { cursor: Text?, limit: PageSize = 100 }

data MissingFile { device: Text, start: Timestamp, end: Timestamp, overwritten_at: Timestamp }

data RecoveryPage { total: Int, files: List<MissingFile>, next: Text? }
RecoveryPage is Json { writes_null = true }

fn list_recovery(_: Operator, request: Request, query: RecoveryQuery) -> RecoveryPage {
  now = second_of(Clock.now())
  after = error.check_field("cursor", parse_cursor(query.cursor else "0:"), "isn't a cursor")
  database.read(request, state => {
    backlogs = find_backlogs(state, now)
    listed = recovery.most_urgent(backlogs, after, query.limit + 1)
    RecoveryPage {
      total: backlogs.sum(backlog => backlog.files.file_count()),
      files: listed.first_items(query.limit).map(first_file),
      next: if listed.size > query.limit { cursor(listed[query.limit - 1].place()) } else { none },
    }
  })
}

fn cursor(place: Place) -> Text { "{place.overwritten_at}:{place.device}" }

fn parse_cursor(text: Str) -> Place? {
  (second, device) = text.cut(':')
  Place { overwritten_at: try Second.of(try second.to_int()), device: try device }
}

fn find_backlogs(state: State, now: Second) -> List<Backlog> {
  var backlogs = List<Backlog>()
  for row in state.devices.all() {
    (id, device) = (row.key(), row.value())
    if device.is_retired() { continue }

    still_kept = Span { start: max(now - device.retention, 0), end: now + 1 }
    for gap in state.gaps_during(id, still_kept) {
      run = gap.expected() else continue
      files = device.deadlines(run.period).missing_files(run, now) else continue
      backlogs.push(Backlog { device: id, files, retention: device.retention })
    }
  }

  backlogs
}

fn first_file(backlog: Backlog) -> MissingFile {
  file = backlog.files.first_file()
  MissingFile {
    device: backlog.device,
    start: timestamp(file.start),
    end: timestamp(file.end),
    overwritten_at: timestamp(backlog.place().overwritten_at),
  }
}
