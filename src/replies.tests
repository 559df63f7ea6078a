// Reads the server's reports into types, for the tests that run it. These types are written apart
// from the server's own, so that a change to what it sends is noticed.
import json { Json }
import time
import ./scene { minute, opening, operator }

pub fn read<T: Json + Owned>(path: Str) -> T {
  json.decode<T>(operator().get(path).body) catch e { panic("{e}") }
}

// Turns a time in a reply back into the minute of the scene.
pub fn minutes(text: Str) -> Int {
  found = ((time.parse(text) else panic("it's a time")).seconds() - opening) / 60
  expect minute(found) == text
  found
}

// Such as "09:15".
pub fn time_of_day(text: Str) -> Text { text[11..16] }

pub data ShownFile { start: Text, end: Text, status: Text }
pub data FilePage is Json { files: List<ShownFile>, next: Text? }

pub fn file_page(device: Str, query: Str = "") -> FilePage {
  read<FilePage>("/devices/{device}/files?{query}")
}

pub data ShownMissingFile { device: Text, start: Text, end: Text, overwritten_at: Text }
pub data RecoveryPage is Json { total: Int, files: List<ShownMissingFile>, next: Text? }

pub fn recovery_page(query: Str = "") -> RecoveryPage { read<RecoveryPage>("/recovery?{query}") }

// The whole recovery list, which has to fit on one page.
pub fn missing_files() -> List<ShownMissingFile> {
  page = recovery_page("limit=1000")
  expect page.total == page.files.size
  page.files
}

pub type ShownSuspect = connection(Text) | device(Text) | work(Text)

pub fn ShownSuspect.id(self) -> Text {
  match self {
    :connection(id) | :device(id) | :work(id) => id
  }
}

// Such as "connection hill".
pub fn ShownSuspect.label(self) -> Text {
  match self {
    :connection(id) => "connection {id}"
    :device(id) => "device {id}"
    :work(id) => "work {id}"
  }
}

pub data ShownRun { device: Text, start: Text, end: Text, files: Int }

pub data ShownIncident {
  suspect: ShownSuspect,
  start: Text,
  end: Text,
  devices: Int,
  files: Int,
  silences: List<ShownRun>,
}

pub data IncidentPage is Json { total: Int, incidents: List<ShownIncident> }

pub fn incident_page(query: Str = "") -> IncidentPage { read<IncidentPage>("/incidents?{query}") }

// All of the incidents, which have to fit on the page that the query asks for.
pub fn all_incidents(query: Str = "") -> List<ShownIncident> {
  page = incident_page(query)
  expect page.total == page.incidents.size
  page.incidents
}

// Each incident as its suspect, its number of files and its number of devices.
pub fn incident_sizes(query: Str = "") -> List<(Text, Int, Int)> {
  all_incidents(query).map(it => (it.suspect.label(), it.files, it.devices))
}
