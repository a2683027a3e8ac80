// An HTTP service that releases an Arctic store's weekly offers only when stock should cover them.
// NOTES.md lists the rules that must always hold.

import cores
import settings
import system
import zone
import server/auth
import server/config
import server/http
import server/members
import server/saved_state
import ./accounts
import ./books
import ./draft_routes
import ./flight_routes
import ./flyer_routes
import ./plan_routes
import ./privacy
import ./product_routes
import ./sales_routes
import ./state { database, manager_role }

fn add_routes(edit router: http.Router<Text>) {
  // A shopper can reach only these. privacy.stet has to cover each that reads the books.
  claim before http.Router.adds(_, route, _) {
    route.entry is :credential | :staff
      or route.text == "POST /login"
      or (not route.writes
        and (route.text == "GET /flyer"
          or route.text == "GET /flyers/:week"
          or route.text == "GET /flyers/:week/offers/:id/notices"
          or route.text == "GET /healthz"))
  }

  // Only the manager can reach these.
  claim before http.Router.adds(_, route, _) {
    if route.text == "POST /flyers/:week/publish"
        or route.text == "POST /flyers/:week/offers/:id/withdraw"
        or route.text == "PATCH /flyers/:week/offers/:id" {
      route.entry is :staff
    }
  }

  accounts.add_routes(edit router)
  flyer_routes.add_public_routes(edit router)

  // Redrafting four full flyers can take 20 s at worst, and a delay must never be refused for that.
  router.with(http.Options { cpu: 60s }, group => {
    product_routes.add_routes(edit group)
    sales_routes.add_routes(edit group)
    flight_routes.add_routes(edit group)
    draft_routes.add_routes(edit group)
    plan_routes.add_routes(edit group)
    flyer_routes.add_manager_routes(edit group)
  })

  router.background(() => books.open_each_day())
  router.background(() => books.check_clock_each_hour())
  router.health("/healthz", () => true)
}

fn sign_in(request: http.SignInRequest) -> auth.SignIn<Text> {
  members.identify_caller(request, database.members())
}

fn main() {
  system.private_file_modes()  // so that this machine's other users can't read what it saves
  host = settings.host("HOST") else "127.0.0.1"
  port = settings.port("PORT") else 8080
  store_zone = zone.local(system.time_zone())
  http_config = http.Config {
    max_body: 65_536,
    staff_role: manager_role,
    logged_params: ["sku", "week", "id"],
  }

  // Check the settings first, since opening the data may upgrade it, and that can't be undone.
  http_config.validate(host)
  with saved_state.Store = database.open(), settings.Given = settings.give(store_zone) {
    members.add_admin_from_env("MANAGER_NAME", "MANAGER_PASSWORD", database, manager_role)
    cores.each(config.core_count(port), _ => {
      http.serve(
        host,
        port,
        http_config,
        sign_in,
        http.coded_errors,
        add_routes,
        store: database.upkeep(),
      )
    })
  }
}
