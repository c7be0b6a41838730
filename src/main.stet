// A service that groups failed subscription charges into recovery episodes, and measures what each
// retry brings in. NOTES.md lists the rules that must always hold.

import cores
import settings
import system
import server/config
import server/http
import server/saved_state
import ./access
import ./analysis
import ./episodes { GiveUpAfter }
import ./events
import ./query
import ./state { database }

// No route answers a request that has a parameter which it doesn't take, or saves anything for one.
// The health check's 200 isn't a route's answer.
claim before http.route_answers(_, request, answer) inside http.run_route {
  if answer is :passed(_) { query.is_understood(request) }
}

claim before saved_state.Database.write(_, request, _, _) { query.is_understood(request) }

// Whatever reads the data also writes its reply inside that read, where it may take long.
claim never uses saved_state.Database.read except [analysis.reply_from_state]

fn add_routes(edit router: http.Router<Text>) {
  // Every route but the health check needs a token, and one that saves anything needs billing's.
  claim before http.Router.adds(_, route, _) {
    route.entry is :staff
      or (not route.writes and (route.entry is :credential or route.text == "GET /healthz"))
  }

  events.add_routes(edit router)
  analysis.add_routes(edit router)
  router.health("/healthz", () => true)
}

// README.md lists the settings.
fn main() {
  system.private_file_modes()  // so that this machine's other users can't read what it saves
  host = settings.host("HOST") else "127.0.0.1"
  port = settings.port("PORT") else 8080
  http_config = http.Config { max_body: 65_536, staff_role: access.billing_role }
  callers = access.Callers.from_env()
  give_up_days = settings.int("GIVE_UP_DAYS", min: 1, max: 36_500) else 30
  give_up_after: GiveUpAfter = 24h * give_up_days

  // All posts come from the billing system, so a quota on one caller's keys would cap its day.
  store_options = saved_state.Options { max_idempotency_keys_per_caller: system.no_limit }

  // Check the settings first, since opening the data may upgrade it, and that can't be undone.
  http_config.validate(host)
  with saved_state.Store = database.open(store_options),
      settings.Given = settings.give(give_up_after) {
    cores.each(config.core_count(port), _ => {
      http.serve(
        host,
        port,
        http_config,
        request => callers.sign_in(request),
        http.coded_errors,
        add_routes,
        store: database.upkeep(),
      )
    })
  }
}
