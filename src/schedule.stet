// The planned work that operators have recorded. Nothing else that's saved depends on it, so
// deleting it leaves no trace.
import server/store
import ./cover { Plan }
import ./name { Name }
import ./span { Second, Span }

// The longest that work may last, which is 31 days.
pub const max_work_seconds = 2_678_400

pub type Note = Text where it.char_count() <= 1000, "must be at most 1,000 characters"

// Either a connection is down, and its devices still make files, or some devices are switched off.
pub data Work { span: Span, note: Note?, connection: Name?, devices: List<Name> }
  where span.end - span.start <= max_work_seconds and (connection is none) != devices.is_empty()

fn Work.connections(self) -> List<Name> {
  if @connection is some(id) { [id] } else { [] }
}

pub data WorkIndexes { latest_first: store.Index<(Int, Text)> }

WorkIndexes is store.Indexes<Text, Work> {
  fn add_keys(edit self, id: Text, work: Work) { @latest_first.add((-work.span.start, id)) }
}

// The time of each piece of work, by a name that it lists, its end and its id. That order lets a
// report skip the work that's over, and the work on other parts of the network.
pub data Booking { span: Span }
pub type Bookings = store.Table<(Text, Int, Text), Booking>

pub type Schedule {
  pub readonly work: store.Table<Text, Work, store.InMemory, WorkIndexes> = store.Table(),
  pub readonly switched_off: Bookings = store.Table(),  // by device
  pub readonly cut_off: Bookings = store.Table(),       // by connection
}

pub Schedule is store.Tables

pub fn Schedule.new() -> Schedule { Schedule {} }

// Records work under an id. Returns whether that replaced any.
pub fn Schedule.put(edit self, id: Str, take work: Work) -> Bool {
  did_replace = @remove(id)
  book(edit @switched_off, work.devices, id, work.span)
  book(edit @cut_off, work.connections(), id, work.span)
  @work.insert(id, work)
  did_replace
}

// Returns false if there's no such work.
pub fn Schedule.remove(edit self, id: Str) -> Bool {
  work = @work.get(id) else return false
  cancel(edit @switched_off, work.devices, id, work.span)
  cancel(edit @cut_off, work.connections(), id, work.span)
  @work.remove(id)
  true
}

fn book(edit bookings: Bookings, names: [Name], id: Str, span: Span) {
  for name in names { bookings.put((name, span.end, id), Booking { span }) }
}

fn cancel(edit bookings: Bookings, names: [Name], id: Str, span: Span) {
  for name in names { bookings.remove((name, span.end, id)) }
}

// Returns the work that switches a device off for any part of a span.
pub fn Schedule.time_off(self, device: Str, span: Span) -> List<Plan> {
  @plans_for(device, [], span)
}

// Returns the work on a device or on any of these connections that overlaps a span, by start and
// then by id.
pub fn Schedule.plans_for(self, device: Str, connections: [Text], span: Span) -> List<Plan> {
  var plans = booked(@switched_off, device, span, is_off: true)
  for id in connections { plans.append(booked(@cut_off, id, span, is_off: false)) }

  plans.sort_by(it => (it.span.start, it.id[..]))
  plans
}

// Returns when the last of the work on a connection ends, if it has any.
pub fn Schedule.last_end_on(self, connection: Str) -> Second? {
  latest = @cut_off.all().under(connection).reversed().limit(1).to_list()
  (try latest.first()).1.span.end
}

fn booked(bookings: Bookings, name: Str, span: Span, is_off: Bool) -> List<Plan> {
  rows = bookings.all()
    .from((name, span.start + 1, ""))
    .before((name, span.end + max_work_seconds, ""))
    .to_list()

  plans = rows.map((((_, _, id), booking)) => Plan { id, span: booking.span, is_off })
  plans.filter(it => it.span.overlaps(span))
}
