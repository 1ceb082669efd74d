// Indexes a month's statement file, and serves each agent their own pages. NOTES.md has the rules,
// and README.md says what checks each of them.

import cores
import settings
import system
import server/auth
import server/config
import server/http
import server/members
import server/saved_state
import server/saved_state_disk
import server/slots
import ./access
import ./changes
import ./directory
import ./indexer
import ./missing
import ./operations
import ./people
import ./run_files
import ./state { database }
import ./statements
import ./uploads

// A download's bytes are either a page whose header was checked, or go to staff.
claim never uses http.BodyWriter.add except [run_files.Delivery.send_page, run_files.send_raw]
claim never uses http.BodyWriter.add_now
claim never uses run_files.Delivery.send_page except [run_files.send_statement]

// A download holds memory for as long as its client likes, so each one runs in a limited slot.
claim before run_files.send_statement(_, _, _) inside slots.try_run { true }

fn add_routes(edit router: http.Router<Text>) {
  people.add_routes(edit router)
  directory.add_routes(edit router)
  uploads.add_routes(edit router)
  operations.add_routes(edit router)
  statements.add_routes(edit router)
  indexer.add_jobs(edit router)
  router.health("/healthz", () => true)

  // One reply may go through all of a month's accounts and reruns, and staff can't ask for less.
  router.with(http.Options { time_limit: 5m, cpu: 60s }, group => {
    changes.add_routes(edit group)
    missing.add_routes(edit group)
  })
}

fn sign_in(request: http.SignInRequest) -> auth.SignIn<Text> {
  members.identify_caller(request, database.members())
}

fn main() {
  system.private_file_modes()  // so that this machine's other users can't read what it saves
  host = settings.host("HOST") else "127.0.0.1"
  port = settings.port("PORT") else 8080
  data_folder = settings.path("DATA") else "data"
  http_config = http.Config {
    max_body: 65_536,
    staff_role: access.staff_role,
    logged_params: ["account", "id", "month"],
  }

  // Check the settings first, since opening the data may upgrade it, and that can't be undone.
  http_config.validate(host)
  with saved_state.Store = saved_state_disk.open(database) {
    members.add_admin_from_env("ADMIN_NAME", "ADMIN_PASSWORD", database, access.admin_role)
    with settings.Given = settings.give(run_files.Folder.open("{data_folder}/runs")) {
      for name in database.state().loose_files.all().keys() { run_files.remove_if_loose(name) }

      cores.each(config.core_count(port), _ => {
        http.serve(
          host,
          port,
          http_config,
          sign_in,
          http.coded_errors,
          add_routes,
          store: database.upkeep(),
        )
      })
    }
  }
}
