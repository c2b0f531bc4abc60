// A service that arranges and releases a film's credits for each territory. NOTES.md lists the
// rules that must always hold.
import cores
import settings
import system
import server/auth
import server/config
import server/http
import server/members
import server/private_rows
import server/saved_state
import server/saved_state_disk
import ./access
import ./accounts
import ./conditions
import ./credits
import ./drafts
import ./films
import ./privacy
import ./producers { Producers }
import ./proofing
import ./releases
import ./running_orders
import ./state { database }
import ./territories

// A film's private rows can only be read by way of these. Those in access.stet each claim whom
// they let in.
claim never uses private_rows.read_as except [
  access.reading,
  access.writing,
  access.own_credits,
  access.own_entry,
  state.State.rules,
]

// An account whose name is an email address may be a stranger's, so only the operator can name one.
claim never uses members.Members.any_by_name except [members.Members.by_name, producers.include]

fn add_routes(edit router: http.Router<Text>) {
  accounts.add_routes(edit router)
  films.add_routes(edit router)
  territories.add_routes(edit router)
  running_orders.add_routes(edit router)
  credits.add_routes(edit router)
  conditions.add_routes(edit router)
  drafts.add_routes(edit router)
  proofing.add_routes(edit router)
  releases.add_routes(edit router)
  router.health("/healthz", () => true)
}

fn sign_in(request: http.SignInRequest) -> auth.SignIn<Text> {
  members.identify_caller(request, database.members())
}

fn main() {
  system.private_file_modes()  // so that this machine's other users can't read the contracts
  host = settings.host("HOST") else "127.0.0.1"
  port = settings.port("PORT") else 8080
  listed = Producers.from_settings()
  http_config = http.Config { max_body: 65_536, logged_params: ["film", "id"] }

  // One request may release 21 editions, and the largest takes 26 MB.
  storage = saved_state.Options { max_change_bytes: 1 << 30 }

  // Check the settings first, since opening the data may upgrade it, and that can't be undone.
  http_config.validate(host)
  with settings.Given = settings.give(listed),
      saved_state.Store = saved_state_disk.open(database, storage) {
    cores.each(config.core_count(port), _ => {
      http.serve(
        host,
        port,
        http_config,
        sign_in,
        http.coded_errors,
        add_routes,
        store: database.upkeep(),
      )
    })
  }
}
