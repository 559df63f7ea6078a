// Which files a silence is missing, when the files on each side of it have odd lengths.
import server/scenarios { TestClient, power_loss, start }
import ./replies { incident_sizes, recovery_page }
import ./scene { minute, new_device_client, operator, send, supply, window, with_server }

with scenarios

// Turns a time of day such as "09:30" into yesterday's minute.
fn yesterday(time: Str) -> Int {
  (hours, minutes) = (time[..2].to_int(), time[3..].to_int())
  ((hours else panic("it's a time")) - 33) * 60 + (minutes else panic("it's a time"))
}

// Returns the periods that are written as in "09:30-09:37", or as "08:00-09:00/15" for several.
fn periods(text: Str) -> List<(Int, Int)> {
  var found = List<(Int, Int)>()
  for word in text.words() {
    (from, to) = (yesterday(word[..5]), yesterday(word[6..11]))
    length = word.cut('/').1?.to_int() else to - from
    for at in from..to by length { found.push((at, at + length)) }
  }

  found
}

fn with_files(text: Str, scene: fn(TestClient)) {
  with_server(() => {
    _ = supply("east", "a<east", retention: 30 * 24h)
    a = new_device_client("a")
    for (from, to) in periods(text) { expect send(a, from, to).status() == 201 }

    scene(a)
  })
}

// Checks the files up to 14:00. The device's later ones are missing or not by its learned delay.
fn check_missing(text: Str) {
  listed = recovery_page().files.map(it => (copy it.start, copy it.end))
  expect listed.filter(it => it.0 < minute(yesterday("14:00")))
    == periods(text).map(((from, to)) => (minute(from), minute(to)))
}

test "a device that restarts on each side of a silence is missing its usual files" {
  with_files("08:15-09:30/15 09:30-09:37 09:37-09:45 12:40-12:45 12:45-14:00/15", a => {
    for _ in 0..2 {
      check_missing("09:45-12:30/15 12:30-12:40")
      expect incident_sizes(window(yesterday("00:00"), -540)) == [("device a", 12, 1)]
      power_loss()
      start([])
    }

    expect send(a, yesterday("10:00"), yesterday("10:15")).status() == 201
    check_missing("09:45-10:00 10:15-12:30/15 12:30-12:40")
  })
}

test "two short files of one length don't shorten the files between them" {
  with_files("08:15-09:30/15 09:30-09:35 12:40-12:45 12:45-14:00/15", _ => {
    check_missing("09:35-12:35/15 12:35-12:40")
  })
}

test "a silence takes a longer period that's learned as it ends" {
  with_files("09:37-09:45 10:15-14:00/15", _ => check_missing("09:45-10:15/15"))
  with_files("08:00-09:00/15 09:00-10:00 13:00-15:00/60", _ => check_missing("10:00-13:00/60"))
}

test "a shorter period that begins just before a silence isn't seen in it" {
  with_files("05:00-09:00/60 09:00-09:15 11:15-14:00/15", _ => {
    expect operator().get("/devices/a").int_at("period_seconds") == 900
    check_missing("09:15-11:15/60")
  })
}
