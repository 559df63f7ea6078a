// The report of which files to fetch first.
import error
import json { Json }
import time { Timestamp }
import server/http { Request }
import server/verbs { Verbs }
import ./access { Operator }
import ./cover { made_files }
import ./expected { has_status, has_status_by_age, is_expected }
import ./recovery { Backlog, Place }
import ./reports { PageSize }
import ./run { Run, extent_of, has_file }
import ./schedule { is_booked, is_excused }
import ./span { Second, Span, second_of, timestamp }
import ./state { Device, State, database }
import ./tiling { is_tiled }

pub fn add_routes(edit router: http.Router<Text>) {
  router.with(http.Options { cpu: 5s }, group => { group.read("GET /recovery", list_recovery) })
}

data RecoveryQuery is http.Query { cursor: Text?, limit: PageSize = 100 }

data MissingFile { device: Text, start: Timestamp, end: Timestamp, overwritten_at: Timestamp }

data RecoveryPage { total: Int, files: List<MissingFile>, next: Text? }
RecoveryPage is Json { writes_null = true }

fn list_recovery(_: Operator, request: Request, query: RecoveryQuery) -> RecoveryPage {
  now = second_of(Clock.now())
  after = error.check_field("cursor", parse_cursor(query.cursor else "0:"), "isn't a cursor")
  database.read(request, state => find_page(state, now, after, query.limit))
}

fn find_page(state: State, now: Second, after: Place, limit: PageSize) -> RecoveryPage {
  backlogs = find_backlogs(state, now)
  listed = recovery.most_urgent(backlogs, after, limit + 1)
  RecoveryPage {
    total: backlogs.sum(backlog => backlog.files.file_count()),
    files: listed.first_items(limit).map(first_file),
    next: if listed.size > limit { cursor(listed[limit - 1].place()) } else { none },
  }
}

fn cursor(place: Place) -> Text { "{place.overwritten_at}:{place.device}" }

fn parse_cursor(text: Str) -> Place? {
  (second, device) = text.cut(':')
  Place { overwritten_at: try Second.of(try second.to_int()), device: try device }
}

fn find_backlogs(state: State, now: Second) -> List<Backlog> {
  claim if is_booked(state.schedule) {
    every it in result { is_all_missing(state, it, now) }
  }

  claim if is_tiled(state) and is_booked(state.schedule) {
    every id: Text { lists_every_missing_file(state, id, result, now) }
  }

  var backlogs = List<Backlog>()
  for row in state.devices.all() {
    invariant if is_tiled(state) and is_booked(state.schedule) {
      every id: Text {
        _rest.rows_left().has(id) or lists_every_missing_file(state, id, backlogs, now)
      }
    }

    (id, device) = (row.key(), row.value())
    if not device.is_retired() { backlogs.append(backlogs_of(state, id, device, now)) }
  }

  backlogs
}

fn backlogs_of(state: State, id: Str, device: Device, now: Second) -> List<Backlog> {
  proved require state.devices.row(id) == device and device.connection is not none

  claim if is_booked(state.schedule) {
    every it in result { is_all_missing(state, it, now) }
  }

  claim if is_tiled(state) and is_booked(state.schedule) {
    lists_every_missing_file(state, id, result, now)
  }

  overdue = missing_by_age(state, id, device, now)
  time_off = state.schedule.time_off(id, extent_of(overdue) else return [])
  var backlogs = List<Backlog>()
  for done, run in overdue {
    invariant if is_booked(state.schedule) {
      every earlier in overdue[..done] {
        every file: Span {
          if has_file(earlier, file) and not is_excused(state.schedule, id, file) {
            any it in backlogs { it.device == id and has_file(it.files, file) }
          }
        }
      }
    }

    made = made_files(run, time_off)
    backlogs.append(made.map(files => Backlog { device: id, files, retention: device.retention }))
  }

  backlogs
}

// Returns the files that are missing unless work excuses them.
fn missing_by_age(state: State, id: Str, device: Device, now: Second) -> List<Run> {
  proved require state.devices.row(id) == device and device.connection is not none

  claim every it in result {
    every file: Span {
      if has_file(it, file) { has_status_by_age(state, id, file, now, :missing) }
    }
  }

  claim if is_tiled(state) {
    every file: Span {
      if has_status_by_age(state, id, file, now, :missing) {
        any it in result { has_file(it, file) }
      }
    }
  }

  still_kept = Span { start: max(now - device.retention, 0), end: now + 1 }
  gaps = state.gaps_during(id, still_kept)
  var overdue = List<Run>()
  for done, gap in gaps {
    invariant every earlier in gaps[..done] {
      every file: Span {
        if earlier.expected() is some(run)
            and has_file(run, file)
            and device.habits is not none
            and device.deadlines(run.period).status(file.end, now) is :missing {
          any it in overdue { has_file(it, file) }
        }
      }
    }

    run = gap.expected() else continue
    if device.deadlines(run.period).missing_files(run, now) is some(files) { overdue.push(files) }
  }

  overdue
}

// Whether a backlog has only files that are missing, and has its device's retention.
spec fn is_all_missing(state: State, backlog: Backlog, now: Second) -> Bool {
  state.devices.row(backlog.device)?.retention == backlog.retention and every file: Span {
    if has_file(backlog.files, file) { has_status(state, backlog.device, file, now, :missing) }
  }
}

spec fn lists_every_missing_file(state: State, id: Text, backlogs: [Backlog], now: Second) -> Bool {
  every file: Span {
    if has_status(state, id, file, now, :missing) {
      any it in backlogs { it.device == id and has_file(it.files, file) }
    }
  }
}

fn first_file(backlog: Backlog) -> MissingFile {
  file = backlog.files.first_file()
  MissingFile {
    device: backlog.device,
    start: timestamp(file.start),
    end: timestamp(file.end),
    overwritten_at: timestamp(backlog.place().overwritten_at),
  }
}
