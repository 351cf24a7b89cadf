// Reconciles the scans of a library's return kiosks with its loans and holds. NOTES.md lists the
// rules that must always hold, and README.md says what checks each of them.

import cores
import settings
import system
import server/auth
import server/config
import server/http
import server/members
import server/saved_state
import ./accounts
import ./catalog
import ./closings
import ./daily_sheet
import ./downtime
import ./holds
import ./kiosks
import ./loans
import ./notices
import ./renewals
import ./scans
import ./state { database }
import ./time_zone

fn add_routes(edit router: http.Router<Text>, mailer: notices.Mailer) {
  from mailer

  accounts.add_routes(edit router)
  catalog.add_routes(edit router)
  kiosks.add_routes(edit router)
  loans.add_routes(edit router)
  renewals.add_routes(edit router)
  scans.add_routes(edit router)
  downtime.add_routes(edit router)
  holds.add_routes(edit router)
  daily_sheet.add_routes(edit router)
  closings.add_routes(edit router)
  router.background(() => notices.send_all(mailer))
  router.background(() => notices.retry_daily())
  router.health("/healthz", () => true)
}

fn sign_in(request: http.SignInRequest) -> auth.SignIn<Text> {
  members.identify_caller(request, database.members())
}

fn main() {
  system.private_file_modes()
  host = settings.host("HOST") else "127.0.0.1"
  port = settings.port("PORT") else 8080
  named_zone = time_zone.from_settings()
  head_admin = accounts.HeadAdmin.from_settings()
  http_config = http.Config {
    max_body: 65_536,
    logged_params: ["id"],
    staff_role: accounts.admin_role,
  }

  // Check the settings first, since opening the data may upgrade it, and that can't be undone.
  http_config.validate(host)
  _ = notices.Mailer.from_settings()
  with saved_state.Store = database.open() {
    members.add_admin_from_env("ADMIN_NAME", "ADMIN_PASSWORD", database)
    with settings.Given = settings.give(time_zone.settle(named_zone)),
        settings.Given = settings.give(head_admin) {
      cores.each(config.core_count(port), _ => {
        mailer = notices.Mailer.from_settings()
        http.serve(
          host,
          port,
          http_config,
          sign_in,
          http.coded_errors,
          router => add_routes(edit router, mailer),
          store: database.upkeep(),
        )
      })
    }
  }
}
