// The planned work that operators have recorded. Nothing else that's saved depends on it, so
// deleting it leaves no trace.
import server/store
import ./cover { Plan, are_by_start, excuses }
import ./name { Name }
import ./span { Second, Span }

// The longest that work may last, which is 31 days.
pub const max_work_seconds = 2_678_400

pub type Note = Text where it.char_count() <= 1000, "must be at most 1,000 characters"

// Either a connection is down, and its devices still make files, or some devices are switched off.
pub data Work { span: Span, note: Note?, connection: Name?, devices: List<Name> }
  where span.end - span.start <= max_work_seconds and (connection is none) != devices.is_empty()

fn Work.connections(self) -> List<Name> {
  if @connection is some(id) { [id] } else { [] }
}

pub data WorkIndexes { latest_first: store.Index<(Int, Text)> }

WorkIndexes is store.Indexes<Text, Work> {
  fn add_keys(edit self, id: Text, work: Work) { @latest_first.add((-work.span.start, id)) }
}

// The time of each piece of work, by a name that it lists, its end and its id. That order lets a
// report skip the work that's over, and the work on other parts of the network.
pub data Booking { span: Span }
pub type Bookings = store.Table<(Text, Int, Text), Booking>

pub type Schedule {
  pub readonly work: store.Table<Text, Work, store.InMemory, WorkIndexes> = store.Table(),
  pub readonly switched_off: Bookings = store.Table(),  // by device
  pub readonly cut_off: Bookings = store.Table(),       // by connection
}

pub Schedule is store.Tables

pub fn Schedule.new() -> Schedule { Schedule {} }

// Records work under an id. Returns whether that replaced any.
pub fn Schedule.put(edit self, id: Str, take work: Work) -> Bool {
  claim if is_booked(old self) { is_booked(self) }
  claim @work.row(id) == old work and @work.differs_only_at(old @work, id)

  did_replace = @remove(id)
  book(edit @switched_off, work.devices, id, work.span)
  book(edit @cut_off, work.connections(), id, work.span)
  @work.insert(id, work)
  did_replace
}

// Returns false if there's no such work.
pub fn Schedule.remove(edit self, id: Str) -> Bool {
  claim if is_booked(old self) { is_booked(self) }
  claim @work.row(id) is none and @work.differs_only_at(old @work, id)

  work = @work.get(id) else return false
  cancel(edit @switched_off, work.devices, id, work.span)
  cancel(edit @cut_off, work.connections(), id, work.span)
  @work.remove(id)
  true
}

fn book(edit bookings: Bookings, names: [Name], id: Str, span: Span) {
  claim is_set(old bookings, bookings, names, id, span, Booking { span })

  for name in names { bookings.put((name, span.end, id), Booking { span }) }
}

fn cancel(edit bookings: Bookings, names: [Name], id: Str, span: Span) {
  claim is_set(old bookings, bookings, names, id, span, none)

  for name in names { bookings.remove((name, span.end, id)) }
}

// Returns the work that switches a device off for any part of a span.
pub fn Schedule.time_off(self, device: Str, span: Span) -> List<Plan> {
  claim are_by_start(result)
  claim if is_booked(self) {
    every file: Span {
      if file.overlaps(span) {
        is_excused(self, device, file) == any it in result { excuses(it, file) }
      }
    }
  }

  @plans_for(device, [], span)
}

// Returns the work on a device or on any of these connections that overlaps a span, by start and
// then by id.
pub fn Schedule.plans_for(self, device: Str, connections: [Text], span: Span) -> List<Plan> {
  claim are_by_start(result) and are_by_id(result)
  claim if is_booked(self) { are_its_plans(self, device, connections, span, result) }

  var plans = booked(@switched_off, device, span, is_off: true)
  for done, id in connections {
    invariant if is_booked(self) {
      are_its_plans(self, device, connections[..done], span, plans)
    }

    plans.append(booked(@cut_off, id, span, is_off: false))
  }

  plans.sort_by(it => (it.span.start, it.id[..]))
  plans
}

// Returns when the last of the work on a connection ends, if it has any.
pub fn Schedule.last_end_on(self, connection: Str) -> Second? {
  claim if is_booked(self) {
    every id: Text {
      if @work.row(id) is some(it) and it.connection == connection {
        result is some(last) and it.span.end <= last
      }
    }
  }

  latest = @cut_off.all().under(connection).reversed().limit(1).to_list()
  prove every (key, row) in latest { @cut_off.row(key) == row and key.0 == connection }

  prove every key: (Text, Int, Text) {
    if @cut_off.row(key) is not none and key.0 == connection {
      latest.size == 1 and latest[0].0.1 >= key.1
    }
  }

  prove every id: Text {
    if is_booked(self) and @work.row(id) is some(it) and it.connection == connection {
      @cut_off.row((connection, it.span.end, id)) is not none
    }
  }

  (try latest.first()).1.span.end
}

fn booked(bookings: Bookings, name: Str, span: Span, is_off: Bool) -> List<Plan> {
  claim every it in result {
    it.is_off == is_off and any end: Int { bookings.row((name, end, it.id))?.span == it.span }
  }

  claim every id: Text {
    every time: Span {
      if bookings.row((name, time.end, id))?.span == time
          and time.end - time.start <= max_work_seconds
          and time.overlaps(span) {
        any it in result { it.id == id and it.span == time }
      }
    }
  }

  rows = bookings.all()
    .under(name)
    .from((name, span.start + 1))
    .before((name, span.end + max_work_seconds))
    .to_list()

  prove every (key, row) in rows { bookings.row(key) == row }
  prove every (key, _) in rows { key.0 == name }
  prove every end: Second {
    every id: Text {
      if bookings.row((name, end, id)) is not none
          and span.start < end < span.end + max_work_seconds {
        any (key, _) in rows { key.1 == end and key.2 == id }
      }
    }
  } by {
    goes_by_end(name, span.start + 1, end, id)
    goes_by_end(name, span.end + max_work_seconds, end, id)
  }

  plans = rows.map((((_, _, id), booking)) => Plan { id, span: booking.span, is_off })
  plans.filter(it => it.span.overlaps(span))
}

// A name's bookings are in the order of their ends, whatever their ids are.
proof fn goes_by_end(name: Text, time: Size, end: Size, id: Text) {
  claim comes_before((name, end, id), (name, time)) == (end < time)
}

spec fn comes_before(key: (Text, Int, Text), place: store.Prefix<(Text, Int, Text)>) -> Bool {
  place.follows(key)
}

pub spec fn is_named(work: Work, device: Text) -> Bool {
  any it in work.devices { it == device }
}

// Whether one piece of work names the device and holds the file's whole period.
pub spec fn is_excused(schedule: Schedule, device: Text, file: Span) -> Bool {
  any id: Text {
    schedule.work.row(id) is some(it)
      and is_named(it, device)
      and it.span.start <= file.start
      and file.end <= it.span.end
  }
}

// The bookings are just those of the work that's recorded. `State.rules` proves that every change
// keeps this true.
pub spec fn is_booked(schedule: Schedule) -> Bool {
  every name: Text {
    every end: Int {
      every id: Text {
        (off, cut) =
          (schedule.switched_off.row((name, end, id)), schedule.cut_off.row((name, end, id)))
        if schedule.work.row(id) is some(it) and it.span.end == end {
          off?.span == (if is_named(it, name) { it.span } else { none })
            and cut?.span == (if it.connection == name { it.span } else { none })
        } else {
          off is none and cut is none
        }
      }
    }
  }
}

pub proof fn new_schedule_is_booked() { claim is_booked(Schedule.new()) }

// Whether these names' rows for one piece of work are now `row`, and no others have changed.
spec fn is_set(
  before: Bookings,
  after: Bookings,
  names: [Name],
  id: Text,
  span: Span,
  row: Booking?,
) -> Bool {
  every key: (Text, Int, Text) {
    is_listed = key.1 == span.end and key.2 == id and any it in names { it == key.0 }
    after.row(key) == if is_listed { row } else { before.row(key) }
  }
}

pub spec fn are_by_id(plans: [Plan]) -> Bool {
  every j in 0..plans.size {
    every i in 0..j {
      if plans[i].span.start == plans[j].span.start { plans[i].id <= plans[j].id }
    }
  }
}

// Whether each plan is work on the device or the connections, and none in the span is left out.
pub spec fn are_its_plans(
  schedule: Schedule,
  device: Text,
  connections: [Text],
  span: Span,
  plans: [Plan],
) -> Bool {
  (every it in plans {
    schedule.work.row(it.id) is some(work)
      and work.span == it.span
      and it.is_off == is_named(work, device)
      and (it.is_off or any id in connections { work.connection == id })
  })
    and every id: Text {
      if schedule.work.row(id) is some(work)
          and work.span.overlaps(span)
          and (is_named(work, device) or any it in connections { work.connection == it }) {
        any it in plans { it.id == id }
      }
    }
}
