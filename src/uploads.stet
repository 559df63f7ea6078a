// The drop box. A file is known by its device and the period that it covers, and never by when it
// arrived.
import error
import json { Json }
import time { Timestamp }
import server/attachments
import server/http { Request, Response, SignedIn }
import server/rules
import server/verbs { Verbs }
import ./access
import ./clearing { has_clearance, is_uncleared, keeps_clearances }
import ./fetching { has_none_in }
import ./gap { Gap }
import ./rhythm
import ./senders {
  fetches_whole_files, is_on_path, is_valid, none_fetched_without_files, was_heard,
}
import ./span { Length, Second, Span, read_second, second_of, timestamp }
import ./state { Device, GapRow, State, Upload, database }
import ./tiling {
  gaps_are_where_no_file_is, has_no_file, has_no_holes, has_no_overlaps, has_sound_tiles, is_in_gap,
  is_tiled,
}

const max_file_bytes = 64 << 20

// How far ahead of ours a device's clock may be, in seconds.
const max_clock_error = 300

// Each device's quota.
pub const quota = attachments.Options {
  max_bytes_per_owner: 1 << 40,
  max_files_per_owner: 10_000_000,
}

pub fn add_routes(edit router: http.Router<Text>) {
  // A long file may join thousands of clearances on each of its connections.
  router.with(http.Options { max_body: max_file_bytes, stream_body: true, cpu: 10s }, group => {
    group.write_stream("PUT /devices/:device/files/:start/:end", upload)
  })

  router.stream("GET /devices/:device/files/:start/:end", download)
}

fn read_period(start_text: Str, end_text: Str) -> Span {
  start = read_second("start", start_text)
  end = read_second("end", end_text)
  if Length.of(end - start) is none {
    fail error.bad_request("A period lasts from a second to 31 days.", code: "bad_period")
  }

  Span { start, end }
}

fn upload(
  caller: SignedIn<Text>,
  edit out: http.Stream,
  device: Str,
  start: Str,
  end: Str,
  request: Request,
) {
  claim before find_file(_, owner, _) { access.check_acts_for(caller, owner) returned _ }
  claim before attachments.receive { access.check_acts_for(caller, device) returned _ }

  access.check_acts_for(caller, device)
  period = read_period(start, end)
  is_from_device = not access.is_operator(caller)

  // A repeat may have a file to put right, so it's never answered from its idempotency key.
  is_repeat = find_file(request, device, period) is not none
  author = rules.caller(caller)
  attachments.receive(
    request,
    if is_repeat { author.ignore_idempotency_key() } else { author },
    database.upload_folder(),
    max_file_bytes,
    edit out,
    database,
    (state, tx) => {
      _ = state.active_device(device)
      check_has_ended(period, second_of(tx.now))
      copy device
    },
    (state, tx, content) => {
      if is_repeat { tx.allow_when_full() }  // It only swaps one copy for another.
      keep(edit state, device, period, content, second_of(tx.now), is_from_device)
    },
  )
}

fn find_file(request: Request, device: Str, period: Span) -> Upload? {
  database.read(request, state => state.upload_for(device, period))
}

// A file from the future would hide a silence that hasn't happened yet.
fn check_has_ended(period: Span, now: Second) {
  if period.end > now + max_clock_error {
    fail error.bad_request("That period hasn't ended. Check the clock.", code: "not_ended")
  }
}

fn keep(
  edit state: State,
  device: Str,
  period: Span,
  take content: attachments.File,
  now: Second,
  is_from_device: Bool,
) -> Response {
  // Whenever it comes, a file is kept under its own period, and no other period gets one. An upload
  // that succeeds never relies on a copy that was stored before, which may have been damaged.
  claim if succeeds {
    state.uploads.row((device, period.start)) is some(kept)
      and kept.end == period.end
      and identical(kept.content, old content)
  }

  claim every key: (Text, Int) {
    key == (device, period.start) or identical(state.uploads.row(key), (old state).uploads.row(key))
  }

  // One that's older than the device's newest isn't taken for the current one.
  claim if (old state).devices.row(device) is some(known)
      and known.habits is some(learned)
      and period.end <= learned.newest_end {
    state.devices.row(device) == known
  }

  // Whether a new file was late is decided as if its device had no grace.
  claim if succeeds and is_tiled(old state) {
    every start: Int {
      if (old state).gaps.row((device, start)) is some(held)
          and start <= period.start < held.end
          and (old state).devices.row(device) is some(known) {
        state.uploads.row((device, period.start))?.was_late
          == is_late_without_grace(known, held.period, period, now)
      }
    }
  }

  claim if succeeds and is_tiled(old state) { is_tiled(state) }

  claim if succeeds and is_valid(old state) {
    is_valid(state) and keeps_clearances((old state).cleared, state.cleared)
  }

  // A device's upload clears every connection that it's behind, and nothing else is ever cleared.
  claim if succeeds and is_from_device and is_valid(old state) {
    every id: Text {
      if is_on_path(old state, device, id) { has_clearance(state.cleared, id, period) }
    }
  }

  claim every id: Text {
    every span: Span {
      if is_uncleared((old state).cleared, id, span) and not is_uncleared(state.cleared, id, span) {
        is_from_device and span.overlaps(period) and is_on_path(old state, device, id)
      }
    }
  }

  // A file is its device's own once the device has sent it, and never before.
  claim if succeeds and is_valid(old state) {
    every id: Text {
      every second: Int {
        was_heard(state, id, second)
          == (was_heard(old state, id, second)
            or (is_from_device and id == device and period.start <= second < period.end))
      }
    }
  }

  // However late it is, a file isn't refused if its period is free.
  claim if is_tiled(old state)
      and (old state).devices.row(device) is some(listed)
      and listed.connection is not none
      and (old content).blob.size > 0
      and has_no_file(old state, device, period) {
    succeeds
  }

  prove if is_tiled(state)
      and state.devices.row(device) is not none
      and has_no_file(state, device, period) {
    is_in_gap(state, device, period)
  } by {
    gaps_are_where_no_file_is(state, device, period)
  }

  // An empty file would take the place of the real one for good.
  if content.blob.size == 0 {
    fail error.bad_request("The file is empty.", code: "empty_file")
  }

  if state.upload_for(device, period) is some(earlier) {
    if not earlier.has_bytes_of(content) {
      fail error.conflict("That period already has a different file.", code: "different_file")
    }

    // The stored copy may have been damaged, so this one takes its place.
    state.uploads.put((device, period.start), Upload { ..earlier, content })

    // An operator may have sent it before, or it may have come another way.
    if is_from_device {
      fetching.remove(edit state.fetched, device, period)
      state.clear_path(device, period)
    }

    return http.json_of(200, receipt(period, earlier))
  }

  gap = state.gaps_during(device, period).first_where(it => it.span.contains(period))
    else fail error.conflict("Another file covers part of that period.", code: "overlap")

  prove if is_valid(state) { has_none_in(state.fetched, device, period) } by {
    none_fetched_without_files(state, device, period)
  }

  // The file is judged by what was known before it came.
  var row = state.active_device(device)
  expected = gap.period else period.end - period.start
  was_late = row.habits is not none and row.deadlines(expected).status(period.end, now) != :pending
  kept = Upload { end: period.end, arrived: now, was_late, content }
  habits = rhythm.learn(row.habits, period, if is_from_device { now } else { none })
  row.habits = habits
  state.devices.put(device, row)
  prove if is_tiled(old state) { is_tiled(state) }
  fill_gap(edit state, device, gap, period, kept, habits.rhythm().period)

  if is_from_device {
    state.clear_path(device, period)
  } else {
    fetching.add(edit state.fetched, device, period, expected)
  }

  prove if is_valid(old state) { fetches_whole_files(state) }
  http.json_of(201, receipt(period, kept))
}

// `expected` is the period of the gap that the file fills.
spec fn is_late_without_grace(device: Device, expected: Length?, file: Span, now: Second) -> Bool {
  length = Length.of(expected else file.end - file.start) else return false
  device.habits is not none
    and now >= file.end + Device { ..device, grace: none }.deadlines(length).late
}

fn fill_gap(
  edit state: State,
  device: Str,
  gap: Gap,
  period: Span,
  take file: Upload,
  usual: Length,
) {
  proved require state.gaps.row((device, gap.span.start))
    == GapRow { end: gap.span.end, period: gap.period }
  proved require state.devices.row(device)?.habits is not none and file.end == period.end

  claim if is_tiled(old state) { is_tiled(state) }
  claim identical(state.uploads.row((device, period.start)), some(old file))
  claim state.uploads.differs_only_at((old state).uploads, (device, period.start))

  (earlier, later) = gap.fill(period, usual)
  state.uploads.insert((device, period.start), file)
  state.gaps.remove((device, gap.span.start))
  if earlier is some(rest) { state.add_gap(device, rest) }
  if later is some(rest) { state.add_gap(device, rest) }

  prove if is_tiled(old state) { has_sound_tiles(state) }
  prove if is_tiled(old state) { has_no_overlaps(state) }
  prove if is_tiled(old state) { has_no_holes(state) }
}

data Receipt is Json {
  start: Timestamp,
  end: Timestamp,
  arrived_at: Timestamp,
  bytes: Int,
  sha256: Text,
}

fn receipt(period: Span, kept: Upload) -> Receipt {
  Receipt {
    start: timestamp(period.start),
    end: timestamp(period.end),
    arrived_at: timestamp(kept.arrived),
    bytes: kept.content.blob.size,
    sha256: kept.content.sha256,
  }
}

fn download(
  caller: SignedIn<Text>,
  edit out: http.Stream,
  device: Str,
  start: Str,
  end: Str,
  request: Request,
) {
  // Nothing is looked up or sent for another device, so not even a 404 tells of its files.
  claim before State.upload_for(_, owner, _) { access.check_acts_for(caller, owner) returned _ }
  claim before attachments.send { access.check_acts_for(caller, device) returned _ }

  access.check_acts_for(caller, device)
  period = read_period(start, end)
  name = "{device}_{period.start}_{period.end}"
  folder = database.upload_folder()
  var content = error.found(find_file(request, device, period)).content
  loop {
    attachments.send(request, folder, content, "application/octet-stream", name, edit out) catch e {
      // A repeat may have replaced that copy before it was opened.
      latest = error.found(find_file(request, device, period)).content
      if out.status() != 0 or latest == content { fail e }
      content = latest
      continue
    }

    return
  }
}
