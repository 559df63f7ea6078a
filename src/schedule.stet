// The planned work that operators have recorded. Nothing else that's saved depends on it, so
// deleting it leaves no trace.
import server/store
import ./name { Name }
import ./span { Span }

// The longest that work may last, which is 31 days.
pub const max_work_seconds = 2_678_400

pub type Note = Text where it.char_count() <= 1000, "must be at most 1,000 characters"

// Either a connection is down, and its devices still make files, or some devices are switched off.
pub data Work { span: Span, note: Note?, connection: Name?, devices: List<Name> }
  where span.end - span.start <= max_work_seconds and (connection is none) != devices.is_empty()

pub data WorkIndexes { latest_first: store.Index<(Int, Text)> }

WorkIndexes is store.Indexes<Text, Work> {
  fn add_keys(edit self, id: Text, work: Work) { @latest_first.add((-work.span.start, id)) }
}

pub type Schedule {
  pub readonly work: store.Table<Text, Work, store.InMemory, WorkIndexes> = store.Table(),
}

pub Schedule is store.Tables

pub fn Schedule.new() -> Schedule { Schedule {} }

// Records work under an id. Returns whether that replaced any.
pub fn Schedule.put(edit self, id: Str, take work: Work) -> Bool {
  did_replace = @remove(id)
  @work.insert(id, work)
  did_replace
}

// Returns false if there's no such work.
pub fn Schedule.remove(edit self, id: Str) -> Bool {
  if not @work.has(id) { return false }
  @work.remove(id)
  true
}
