// A library of product manuals. NOTES.md lists the rules that must always hold, and README.md says
// what checks each.
import cores
import settings
import system
import server/attachments
import server/config
import server/http
import server/saved_state
import ./access
import ./lookup
import ./manuals
import ./privacy
import ./products
import ./reports
import ./state { database }

const max_bytes_per_writer = 100 << 30

fn add_routes(edit router: http.Router<Text>, max_check_time: http.CpuTime) {
  lookup.add_routes(edit router)
  manuals.add_routes(edit router, max_check_time)
  products.add_routes(edit router)
  reports.add_routes(edit router)
  router.health("/healthz", () => true)
}

fn main() { serve(max_check_time: 10s) }

// A change is refused if it takes more CPU time than `max_check_time`.
fn serve(max_check_time: http.CpuTime) {
  system.private_file_modes()  // so that this machine's other users can't read what it saves
  host = settings.host("HOST") else "127.0.0.1"
  port = settings.port("PORT") else 8080
  team = access.Team.from_settings()
  http_config = http.Config {
    max_body: 65_536,
    staff_role: access.editor_role,
    logged_params: ["id"],
  }

  // Check the settings first, since opening the data may upgrade it, and that can't be undone.
  http_config.validate(host)
  files = attachments.Options { max_bytes_per_owner: max_bytes_per_writer }
  with saved_state.Store = database.open(saved_state.Options { files }) {
    cores.each(config.core_count(port), _ => {
      http.serve(
        host,
        port,
        http_config,
        request => team.sign_in(request),
        http.coded_errors,
        router => add_routes(edit router, max_check_time),
        store: database.upkeep(),
      )
    })
  }
}
