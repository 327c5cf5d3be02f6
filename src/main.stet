// A service that mints and imports batches of coupon codes. NOTES.md lists the rules that must
// always hold, and `State.rules` in state.stet holds every change to them.

import cores
import settings
import system
import server/auth
import server/config
import server/http
import server/jobs
import server/members
import server/saved_state
import server/slots
import ./accounts
import ./batch_routes
import ./code_routes
import ./minting
import ./privacy
import ./recall_routes
import ./saving
import ./state { admin_rank, database }
import ./word_routes

fn add_routes(edit router: http.Router<Text>) {
  accounts.add_routes(edit router)
  batch_routes.add_routes(edit router)
  code_routes.add_routes(edit router)
  recall_routes.add_routes(edit router)
  word_routes.add_routes(edit router)
  router.health("/healthz", () => true)
  router.background(() => {
    jobs.when_due(database, state => state.queue.turns.times(it => it.due), minting.take_turn)
  })

  router.background(() => {
    jobs.when_due(database, state => state.spare_keys.times(it => it.expires), saving.forget_key)
  })
}

fn sign_in(request: http.SignInRequest) -> auth.SignIn<Text> {
  members.identify_caller(request, database.members())
}

const store_options = saved_state.Options {
  members: members.Options { max_sessions_per_member: 1_000 },  // for checkout's shared account
  idempotency_key_ttl: saving.key_lifetime,
  max_idempotency_keys_per_caller: system.no_limit,
}

fn main() {
  system.private_file_modes()  // so that this machine's other users can't read the codes
  host = settings.host("HOST") else "127.0.0.1"
  port = settings.port("PORT") else 8080
  http_config = http.Config { max_body: 65_536, staff_role: admin_rank, logged_params: ["id"] }

  // Check the settings first, since opening the data may upgrade it, and that can't be undone.
  http_config.validate(host)
  with saved_state.Store = database.open(store_options), slots.Slots = slots.SlotTable.new() {
    accounts.add_admin()
    cores.each(config.core_count(port), _ => {
      http.serve(
        host,
        port,
        http_config,
        sign_in,
        http.coded_errors,
        add_routes,
        store: database.upkeep(),
      )
    })
  }
}
