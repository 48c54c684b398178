// A store for sequencing files, which catches mislabeled uploads by their genetic markers.
// NOTES.md lists what must always hold, and README.md says how each of those is checked.

must only panic explicitly

import cores
import settings
import system
import server/attachments
import server/auth
import server/config
import server/http
import server/members
import server/saved_state
import ./accounts
import ./approvals
import ./corrections
import ./downloads
import ./files
import ./matches
import ./plates
import ./roles { Role }
import ./state { database }
import ./suggestions
import ./tolerances
import ./wrong_downloads

// A file's bytes only leave by the route that records who gets them.
claim never uses attachments.send except [downloads.send]

// A file is only described by the routes that are proved to hide it from a researcher, and by the
// upload, which they can't call.
claim never uses files.view_of except [files.show, files.list, files.receive]
claim never uses matches.view_of except [matches.list]

// Only the route that's proved to check its caller changes an account's access. The other two that
// set a role are making a new account.
claim never uses members.disable except [accounts.set_access]
claim never uses members.enable except [accounts.set_access]

claim never uses members.set_role except [
  accounts.set_access,
  accounts.add,
  members.add_admin_from_env,
]

claim never uses members.remove_account

fn add_routes(edit router: http.Router<Text>) {
  // No route can reach the stored bytes in another way.
  claim never uses files except [saved_state.Store, attachments.send, attachments.receive]

  accounts.add_routes(edit router)
  plates.add_routes(edit router)
  files.add_routes(edit router)
  downloads.add_routes(edit router)
  matches.add_routes(edit router)
  corrections.add_routes(edit router)
  suggestions.add_routes(edit router)
  approvals.add_routes(edit router)
  tolerances.add_routes(edit router)
  wrong_downloads.add_routes(edit router)
  router.health("/healthz", () => true)
}

fn sign_in(request: http.SignInRequest) -> auth.SignIn<Text> {
  members.identify_caller(request, database.members())
}

fn main() {
  system.private_file_modes()  // so that this machine's other users can't read what it saves
  host = settings.host("HOST") else "127.0.0.1"
  port = settings.port("PORT") else 8080
  http_config = http.Config {
    max_body: 65_536,
    max_path_bytes: 49_152,  // An upload lists its markers in the query.
    max_header_bytes: 65_536,
    logged_params: ["id"],
    staff_role: Role.admin.rank,
  }

  // The library's usual quota is smaller than one sequencing run.
  quota = attachments.Options { max_bytes_per_owner: 1 << 50, max_files_per_owner: 1_000_000 }

  // A correction rewrites every file that it releases in one change, and they have no limit.
  store_options = saved_state.Options { files: quota, max_change_bytes: system.no_limit }

  // Check the settings first, since opening the data may upgrade it, and that can't be undone.
  http_config.validate(host)
  with saved_state.Store = database.open(store_options) {
    members.add_admin_from_env("ADMIN_NAME", "ADMIN_PASSWORD", database, role: Role.admin.rank)
    cores.each(config.core_count(port), _ => {
      http.serve(
        host,
        port,
        http_config,
        sign_in,
        http.coded_errors,
        add_routes,
        store: database.upkeep(),
      )
    })
  }
}
