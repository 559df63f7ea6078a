// The reports on each device: its rhythm, and its files.
import error
import json { Json }
import time { Timestamp }
import server/http { Request }
import server/verbs { Verbs }
import ./access { Operator }
import ./queries { PageSize, read_window }
import ./span { second_of, timestamp }
import ./state { Device, database }
import ./timeline

pub fn add_routes(edit router: http.Router<Text>) {
  router.read("GET /devices", list_devices)
  router.read("GET /devices/:device", show_device)
  router.read("GET /devices/:device/files", list_files)
}

data Paging is http.Query { cursor: Text = "", limit: PageSize = 100 }

// The last three are null until the device's first file.
data DeviceView {
  id: Text,
  connection: Text?,
  retention_seconds: Int,
  grace_seconds: Int?,
  period_seconds: Int?,
  delay_seconds: Int?,
  newest_file_end: Timestamp?,
}

DeviceView is Json { writes_null = true }

fn device_view(id: Str, device: Device) -> DeviceView {
  rhythm = device.habits.map(habits => habits.rhythm())
  DeviceView {
    id,
    connection: device.connection,
    retention_seconds: device.retention,
    grace_seconds: device.grace,
    period_seconds: rhythm?.period,
    delay_seconds: rhythm?.delay,
    newest_file_end: device.habits.map(habits => timestamp(habits.newest_end)),
  }
}

data DevicePage { devices: List<DeviceView>, next: Text? }
DevicePage is Json { writes_null = true }

fn list_devices(_: Operator, request: Request, paging: Paging) -> DevicePage {
  database.read(request, state => {
    page = state.devices.all().page(paging.cursor, paging.limit, (id, row) => device_view(id, row))
    DevicePage { devices: page.items, next: page.next }
  })
}

fn show_device(_: Operator, request: Request, device: Str) -> DeviceView {
  device_view(device, error.found(database.read(request, state => state.devices.get(device))))
}

data FileQuery is http.Query { from: Text?, to: Text?, limit: PageSize = 100 }

// `next` is the `from` for the following page.
data FilePage { files: List<timeline.Entry>, next: Timestamp? }
FilePage is Json { writes_null = true }

fn list_files(_: Operator, request: Request, device: Str, query: FileQuery) -> FilePage {
  now = second_of(Clock.now())
  window = read_window(query.from, query.to, now)
  var files = database.read(request, state => {
    row = error.found(state.devices.get(device))
    timeline.list(state, device, row, window, now, query.limit + 1)
  })

  next = files.get(query.limit)?.start
  files.truncate(query.limit)
  FilePage { files, next }
}
