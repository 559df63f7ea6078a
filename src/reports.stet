// The routes that tell operators what the service has learned.
import error
import json { Json }
import time { Timestamp }
import server/http { Request }
import server/verbs { Verbs }
import ./access { Operator }
import ./span { timestamp }
import ./state { Device, database }

pub fn add_routes(edit router: http.Router<Text>) {
  router.read("GET /devices", list_devices)
  router.read("GET /devices/:device", show_device)
}

type PageSize = Int where 1 <= it <= 1000

data Paging is http.Query { cursor: Text = "", limit: PageSize = 100 }

// The last three are null until the device's first file.
data DeviceView {
  id: Text,
  connection: Text?,
  retention_seconds: Int,
  period_seconds: Int?,
  delay_seconds: Int?,
  newest_file_end: Timestamp?,
}

DeviceView is Json { writes_null = true }

fn device_view(id: Str, device: Device) -> DeviceView {
  rhythm = device.habits.map(habits => habits.rhythm())
  DeviceView {
    id,
    connection: device.connection,
    retention_seconds: device.retention,
    period_seconds: rhythm?.period,
    delay_seconds: rhythm?.delay,
    newest_file_end: device.habits.map(habits => timestamp(habits.newest_end)),
  }
}

data DevicePage { devices: List<DeviceView>, next: Text? }
DevicePage is Json { writes_null = true }

fn list_devices(_: Operator, request: Request, paging: Paging) -> DevicePage {
  database.read(request, state => {
    page = state.devices.all().page(paging.cursor, paging.limit, (id, row) => device_view(id, row))
    DevicePage { devices: page.items, next: page.next }
  })
}

fn show_device(_: Operator, request: Request, device: Str) -> DeviceView {
  device_view(device, error.found(database.read(request, state => state.devices.get(device))))
}
