// Rechecks laboratories' accredited scopes when a reference certificate changes. NOTES.md lists
// the rules that must always hold, and README.md says what checks each of them.

import cores
import settings
import system
import tasks
import server/auth
import server/config
import server/http
import server/mail
import server/members
import server/private_rows
import server/saved_state
import ./access
import ./accounts
import ./admins
import ./labs
import ./lines
import ./mailing
import ./notices
import ./recheck_jobs
import ./rechecks
import ./standards
import ./state { database, staff_role }
import ./deliveries

// A lab's rows are read only for one of its managers, by a recheck, or by the store's rules.
claim never uses private_rows.read_as except [
  access.viewer_for_member,
  access.viewer_for_recheck,
  state.State.rules,
]

fn add_routes(edit router: http.Router<Text>) {
  accounts.add_routes(edit router)
  labs.add_routes(edit router)
  standards.add_routes(edit router)
  lines.add_routes(edit router)
  rechecks.add_routes(edit router)
  recheck_jobs.add_jobs(edit router)
  deliveries.add_jobs(edit router)
  router.health("/healthz", () => true)
}

fn sign_in(request: http.SignInRequest) -> auth.SignIn<Text> {
  members.identify_caller(request, database.members())
}

fn main() {
  system.private_file_modes()  // so that this machine's other users can't read what it saves
  host = settings.host("HOST") else "127.0.0.1"
  port = settings.port("PORT") else 8080
  http_config = http.Config { max_body: 65_536, staff_role }

  // Check the settings first, since opening the data may upgrade it, and that can't be undone.
  http_config.validate(host)
  sender = mailing.sender_from_settings()
  _ = mailing.relay_from_settings()
  staff = admins.from_settings()

  options = saved_state.Options { members: members.Options { names: :emails } }
  with saved_state.Store = database.open(options),
      settings.Given = settings.give(sender),
      recheck_jobs.Workers = recheck_jobs.new_work_queue() {
    staff.apply()

    // Each core has a worker for as long as it serves.
    cores.each(config.core_count(port), _ => {
      with mail.Transport = mailing.relay_from_settings() {
        tasks.cancel_when(
          () => http.serve(
            host,
            port,
            http_config,
            sign_in,
            http.coded_errors,
            add_routes,
            store: database.upkeep(),
          ),
          recheck_jobs.run_worker,
        )
      }
    })
  }
}
