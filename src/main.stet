// Starts the server. NOTES.md lists the rules that must always hold.
// - Each kind of caller has a module of routes, and access.stet says who is which kind.
// - rides.stet saves what apps post and keeps the trips up to date, and declining_cars.stet does
//   the same for declines and their cars. rows.stet reads for the reports.
// - state.stet has the stored tables and lists their rules. decline_rules.stet, trip_rules.stet and
//   idle_rules.stet spell those out, with a helper from changes.stet.
// - recounts.stet brings the stored trips up to date at the start, if their rules have changed.
// - These never run. trip_claims.stet, trip_pieces.stet and trip_declines.stet are the proofs about
//   trips. totals_spec.stet says what analysts are told, and city_lines.stet and privacy.stet are
//   the proofs about that, with lemmas from sums.stet.
// - The rest is plain calculation: bookings, trips and cars make sense of what's posted, and
//   tallies, shortages and disclosure make the reports, over grid's cells and periods' slots.
// - scenes/ has the tests that run the whole server, with a file for each subject.
//   stories.tests has what the tests of single modules share.
import cores
import settings
import system
import server/config
import server/http
import server/saved_state
import server/saved_state_disk
import ./access
import ./analyst_routes
import ./app_routes
import ./car_routes
import ./planner_routes
import ./recounts
import ./state { database }

fn add_routes(edit router: http.Router<Text>) {
  app_routes.add_routes(edit router)
  car_routes.add_routes(edit router)

  // A report may read a whole day of a city's trips.
  router.with(http.Options { cpu: 5s }, reports => {
    planner_routes.add_routes(edit reports)
    analyst_routes.add_routes(edit reports)
  })

  router.health("/healthz", () => true)
}

fn main() {
  system.private_file_modes()  // so that this machine's other users can't read what it saves
  host = settings.host("HOST") else "127.0.0.1"
  port = settings.port("PORT") else 8080
  callers = access.Callers.from_settings()
  http_config = http.Config { max_body: 65_536 }

  // A recount joins trips in one change, however many there are.
  store_options = saved_state.Options { max_change_bytes: system.no_limit }

  // Check the settings first, since opening the data may upgrade it, and that can't be undone.
  http_config.validate(host)
  with saved_state.Store = saved_state_disk.open(database, store_options) {
    saved_state_disk.run_engine(recounts.finish)
    cores.each(config.core_count(port), _ => {
      http.serve(
        host,
        port,
        http_config,
        request => callers.sign_in(request),
        http.coded_errors,
        add_routes,
        store: database.upkeep(),
      )
    })
  }
}
