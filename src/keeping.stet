// What an upload does to the stored data, once all of its body has come.
import error
import server/attachments
import ./fetching { has_none_in }
import ./gap { Gap }
import ./keeping_terms {
  clears_its_path, clears_nothing_else, has_room_for, has_this_copy, judges_lateness,
  learns_nothing_from_old_file, leaves_other_files, records_its_sender,
}
import ./rhythm
import ./senders { fetches_whole_files, is_valid, none_fetched_without_files }
import ./span { Length, Second, Span }
import ./state { GapRow, State, Upload }
import ./tiling {
  gaps_are_where_no_file_is, has_no_holes, has_no_overlaps, has_sound_tiles, is_in_gap, is_tiled,
}

// An upload, apart from its bytes. It's an operator's unless it's from the device.
pub data Delivery { device: Str, period: Span, now: Second, is_from_device: Bool }

// `is_new` is false for a repeat.
pub data Kept { file: Upload, is_new: Bool }

// Every upload is saved by this function, so its claims are about new files and repeats alike.
pub fn keep(edit state: State, delivery: Delivery, take content: attachments.File) -> Kept {
  // The file.
  claim if has_room_for(old state, delivery) and (old content).blob.size > 0 { succeeds }
  claim if succeeds { has_this_copy(state, delivery, old content) }
  claim leaves_other_files(old state, state, delivery)
  claim learns_nothing_from_old_file(old state, state, delivery)
  claim if succeeds and is_tiled(old state) {
    is_tiled(state) and judges_lateness(old state, state, delivery)
  }

  // The way that it came.
  claim clears_nothing_else(old state, state, delivery)
  claim if succeeds and is_valid(old state) {
    is_valid(state)
      and clears_its_path(old state, state, delivery)
      and records_its_sender(old state, state, delivery)
  }

  // An empty file would take the place of the real one for good.
  if content.blob.size == 0 {
    fail error.bad_request("The file is empty.", code: "empty_file")
  }

  match state.upload_for(delivery.device, delivery.period) {
    some(stored) => Kept { file: keep_repeat(edit state, delivery, stored, content), is_new: false }
    none => Kept { file: keep_new(edit state, delivery, content), is_new: true }
  }
}

fn keep_repeat(
  edit state: State,
  delivery: Delivery,
  stored: Upload,
  take content: attachments.File,
) -> Upload {
  Delivery { device, period, is_from_device, .. } = delivery
  if not stored.has_bytes_of(content) {
    fail error.conflict("That period already has a different file.", code: "different_file")
  }

  // The stored copy may have been damaged, so this one takes its place.
  file = Upload { ..stored, content }
  state.uploads.put((device, period.start), file)

  // An operator may have sent it before, or it may have come another way.
  if is_from_device {
    fetching.remove(edit state.fetched, device, period)
    state.clear_path(device, period)
  }

  file
}

fn keep_new(edit state: State, delivery: Delivery, take content: attachments.File) -> Upload {
  claim if has_room_for(old state, delivery) { succeeds }

  Delivery { device, period, now, is_from_device } = delivery
  prove if has_room_for(state, delivery) { is_in_gap(state, device, period) } by {
    gaps_are_where_no_file_is(state, device, period)
  }

  gap = state.gaps_during(device, period).first_where(it => it.span.contains(period))
    else fail error.conflict("Another file covers part of that period.", code: "overlap")

  prove if is_valid(state) { has_none_in(state.fetched, device, period) } by {
    none_fetched_without_files(state, device, period)
  }

  // The file is judged by what was known before it came.
  var row = state.active_device(device)
  expected = gap.period else period.end - period.start
  was_late = row.habits is not none and row.deadlines(expected).status(period.end, now) != :pending
  file = Upload { end: period.end, arrived: now, was_late, content }
  habits = rhythm.learn(row.habits, period, if is_from_device { now } else { none })
  row.habits = habits
  state.devices.put(device, row)
  prove if is_tiled(old state) { is_tiled(state) }
  fill_gap(edit state, device, gap, period, file, habits.rhythm().period)

  if is_from_device {
    state.clear_path(device, period)
  } else {
    fetching.add(edit state.fetched, device, period, expected)
  }

  prove if is_valid(old state) { fetches_whole_files(state) }
  file
}

fn fill_gap(
  edit state: State,
  device: Str,
  gap: Gap,
  period: Span,
  take file: Upload,
  usual: Length,
) {
  proved require state.gaps.row((device, gap.span.start))
    == GapRow { end: gap.span.end, period: gap.period }
  proved require state.devices.row(device)?.habits is not none and file.end == period.end

  claim if is_tiled(old state) { is_tiled(state) }
  claim identical(state.uploads.row((device, period.start)), some(old file))
  claim state.uploads.differs_only_at((old state).uploads, (device, period.start))

  (earlier, later) = gap.fill(period, usual)
  state.uploads.insert((device, period.start), file)
  state.gaps.remove((device, gap.span.start))
  if earlier is some(rest) { state.add_gap(device, rest) }
  if later is some(rest) { state.add_gap(device, rest) }

  // The file and what's left of the gap take just the gap's place.
  prove if is_tiled(old state) { has_sound_tiles(state) }
  prove if is_tiled(old state) { has_no_overlaps(state) }
  prove if is_tiled(old state) { has_no_holes(state) }
}
