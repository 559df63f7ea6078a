// A drop box for network equipment's counter files, which reports the ones that never came.
// NOTES.md lists the rules that must always hold, and README.md says what checks each of them.

import cores
import settings
import system
import server/config
import server/http
import server/saved_state
import server/saved_state_disk
import ./access
import ./device_reports
import ./incidents
import ./network
import ./old_files
import ./planned_work
import ./recovery_list
import ./state { database }
import ./uploads

// A network is replaced in one change, and the largest can write over 100 MB.
const store_options = saved_state.Options { files: uploads.quota, max_change_bytes: 256 << 20 }

fn add_routes(edit router: http.Router<Text>) {
  access.add_routes(edit router)
  device_reports.add_routes(edit router)
  incidents.add_routes(edit router)
  network.add_routes(edit router)
  planned_work.add_routes(edit router)
  recovery_list.add_routes(edit router)
  uploads.add_routes(edit router)
  router.health("/healthz", () => true)
}

fn main() {
  system.private_file_modes()  // so that this machine's other users can't read what it saves
  host = settings.host("HOST") else "127.0.0.1"
  port = settings.port("PORT") else 8080
  operators = config.tokens_from_env("OPERATOR_TOKENS")
  http_config = http.Config {
    max_body: 65_536,
    staff_role: access.operator_role,
    calls_per_tenant: access.max_open_calls,
  }

  // Check the settings first, since opening the data may upgrade it, and that can't be undone.
  http_config.validate(host)
  with saved_state.Store = saved_state_disk.open(database, store_options) {
    old_files.clear_their_paths()
    cores.each(config.core_count(port), _ => {
      http.serve(
        host,
        port,
        http_config,
        request => access.sign_in(operators, request),
        http.coded_errors,
        add_routes,
        store: database.upkeep(),
      )
    })
  }
}
