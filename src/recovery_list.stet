// The report of which files to fetch first.
import error
import json { Json }
import time { Timestamp }
import server/http { Request }
import server/verbs { Verbs }
import ./access { Operator }
import ./cover { made_files }
import ./expected { has_status, has_status_by_age }
import ./queries { PageSize }
import ./recovery {
  Backlog, Place, Shortlist, accounts_for, is_after, is_crowded_out, is_listed,
  is_most_urgent_first, loses_no_file,
}
import ./run { Run, has_file }
import ./schedule { is_booked, is_excused }
import ./span { Second, Span, second_of, timestamp }
import ./span_lists { extent }
import ./state { Device, State, database }
import ./tiling { is_tiled }

// A device may have millions of gaps, so they're read a few at a time.
const gaps_at_once = 200

pub fn add_routes(edit router: http.Router<Text>) {
  router.with(http.Options { cpu: 5s }, group => { group.read("GET /recovery", list_recovery) })
}

data RecoveryQuery is http.Query { cursor: Text?, limit: PageSize = 100 }

data MissingFile { device: Text, start: Timestamp, end: Timestamp, overwritten_at: Timestamp }

data RecoveryPage { total: Int, files: List<MissingFile>, next: Text? }
RecoveryPage is Json { writes_null = true }

fn list_recovery(_: Operator, request: Request, query: RecoveryQuery) -> RecoveryPage {
  now = second_of(Clock.now())
  after = error.check_field("cursor", parse_cursor(query.cursor else "0:"), "isn't a cursor")
  database.read(request, state => find_page(state, now, after, query.limit))
}

fn find_page(state: State, now: Second, after: Place, limit: PageSize) -> RecoveryPage {
  (total, listed) = find_files(state, now, after, limit + 1)
  RecoveryPage {
    total,
    files: listed.first_items(limit).map(first_file),
    next: if listed.size > limit { cursor(listed[limit - 1].place()) } else { none },
  }
}

fn cursor(place: Place) -> Text { "{place.overwritten_at}:{place.device}" }

fn parse_cursor(text: Str) -> Place? {
  (second, device) = text.cut(':')
  Place { overwritten_at: try Second.of(try second.to_int()), device: try device }
}

// Returns how many files are missing, and the first `limit` of those that come after a place.
fn find_files(state: State, now: Second, after: Place, limit: Size) -> (Int, List<Backlog>) {
  claim is_most_urgent_first(result.1) and result.1.size <= limit
  claim every it in result.1 { is_after(it, it.files.first_file(), after) }
  claim if is_booked(state.schedule) { are_all_missing(state, result.1, now) }

  // A missing file is left out only if the page is full of files that come no later.
  claim if is_tiled(state) and is_booked(state.schedule) {
    every backlog: Backlog {
      every file: Span {
        if is_missing(state, backlog, file, now) and is_after(backlog, file, after) {
          is_listed(backlog, file, result.1) or is_crowded_out(backlog, file, result.1, limit)
        }
      }
    }
  }

  var total = 0, shortlist = Shortlist(after, limit)
  for row in state.devices.all() {
    invariant if is_booked(state.schedule) { are_all_missing(state, shortlist.kept.items(), now) }
    invariant if is_tiled(state) and is_booked(state.schedule) {
      every backlog: Backlog {
        every file: Span {
          if is_missing(state, backlog, file, now) and not _rest.rows_left().has(backlog.device) {
            accounts_for(shortlist, backlog, file)
          }
        }
      }
    }

    (id, device) = (row.key(), row.value())
    if not device.is_retired() { total += add_device(edit shortlist, state, id, device, now) }
  }

  (total, shortlist.page())
}

// Adds a device's missing files to the shortlist, and returns how many it has.
fn add_device(
  edit shortlist: Shortlist,
  state: State,
  id: Str,
  device: Device,
  now: Second,
) -> Int {
  proved require state.devices.row(id) == device and device.connection is not none

  claim loses_no_file(old shortlist, shortlist)
    and gains_only_missing_files(old shortlist, shortlist, state, now)
  claim if is_tiled(state) and is_booked(state.schedule) {
    every backlog: Backlog {
      every file: Span {
        if backlog.device == id and is_missing(state, backlog, file, now) {
          accounts_for(shortlist, backlog, file)
        }
      }
    }
  }

  var total = 0, start: Second = max(now - device.retention, 0)
  while Span.between(start, now + 1) is some(rest) {
    invariant loses_no_file(old shortlist, shortlist)
      and gains_only_missing_files(old shortlist, shortlist, state, now)
    invariant if is_tiled(state) and is_booked(state.schedule) {
      every backlog: Backlog {
        every file: Span {
          if backlog.device == id and is_missing(state, backlog, file, now) and file.end <= start {
            accounts_for(shortlist, backlog, file)
          }
        }
      }
    }

    window = state.first_gaps(id, rest, gaps_at_once)
    backlogs = backlogs_of(state, id, device, now, window)
    total += backlogs.sum(it => it.files.file_count())
    shortlist.add_all(backlogs)
    start = window.end
  }

  total
}

// Returns the missing files of those gaps that overlap the window.
fn backlogs_of(state: State, id: Str, device: Device, now: Second, window: Span) -> List<Backlog> {
  proved require state.devices.row(id) == device and device.connection is not none

  claim if is_booked(state.schedule) { are_all_missing(state, result, now) }
  claim if is_tiled(state) and is_booked(state.schedule) {
    every file: Span {
      if has_status(state, id, file, now, :missing) and file.overlaps(window) {
        any it in result { it.device == id and has_file(it.files, file) }
      }
    }
  }

  overdue = missing_by_age(state, id, device, now, window)
  time_off = state.schedule.time_off(id, extent(overdue, it => it.span) else return [])
  var backlogs = List<Backlog>()
  for done, run in overdue {
    invariant if is_booked(state.schedule) {
      every earlier in overdue[..done] {
        every file: Span {
          if has_file(earlier, file) and not is_excused(state.schedule, id, file) {
            any it in backlogs { it.device == id and has_file(it.files, file) }
          }
        }
      }
    }

    made = made_files(run, time_off)
    backlogs.append(made.map(files => Backlog { device: id, files, retention: device.retention }))
  }

  backlogs
}

// Returns the files that are missing unless work excuses them.
fn missing_by_age(state: State, id: Str, device: Device, now: Second, window: Span) -> List<Run> {
  proved require state.devices.row(id) == device and device.connection is not none

  claim every it in result {
    every file: Span {
      if has_file(it, file) { has_status_by_age(state, id, file, now, :missing) }
    }
  }

  claim if is_tiled(state) {
    every file: Span {
      if has_status_by_age(state, id, file, now, :missing) and file.overlaps(window) {
        any it in result { has_file(it, file) }
      }
    }
  }

  gaps = state.gaps_during(id, window)
  var overdue = List<Run>()
  for done, gap in gaps {
    invariant every earlier in gaps[..done] {
      every file: Span {
        if earlier.expected() is some(run)
            and has_file(run, file)
            and device.habits is not none
            and device.deadlines(run.file_length).status(file.end, now) is :missing {
          any it in overdue { has_file(it, file) }
        }
      }
    }

    run = gap.expected() else continue
    if device.deadlines(run.file_length).missing_files(run, now) is some(files) {
      overdue.push(files)
    }
  }

  overdue
}

// Whether a file of the backlog's device is missing, and the backlog has that device's retention.
spec fn is_missing(state: State, backlog: Backlog, file: Span, now: Second) -> Bool {
  state.devices.row(backlog.device)?.retention == backlog.retention
    and has_status(state, backlog.device, file, now, :missing)
}

spec fn are_all_missing(state: State, backlogs: [Backlog], now: Second) -> Bool {
  every it in backlogs {
    every file: Span {
      if has_file(it.files, file) { is_missing(state, it, file, now) }
    }
  }
}

spec fn gains_only_missing_files(
  before: Shortlist,
  after: Shortlist,
  state: State,
  now: Second,
) -> Bool {
  if is_booked(state.schedule) and are_all_missing(state, before.kept.items(), now) {
    are_all_missing(state, after.kept.items(), now)
  }
}

fn first_file(backlog: Backlog) -> MissingFile {
  file = backlog.files.first_file()
  MissingFile {
    device: backlog.device,
    start: timestamp(file.start),
    end: timestamp(file.end),
    overwritten_at: timestamp(backlog.place().overwritten_at),
  }
}
