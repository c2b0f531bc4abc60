// Starts the built server on accounts with an @ in their names, which nobody can sign up today.
// Its data was saved by the build of commit 4108cd4. The account ann@example.org produces its
// one film, with Nora for North and Sam for South.
// - FR has 72 frames, North's credit for Ann, South's `on_card` for her, and one release.
// - JP has North's credit for the account @bob.
import exec
import io
import json
import settings
import web
import ./harness { get, Joined, must, put, restore, start }

const saved = embed "data/saved_with_email_accounts/"

fn anonymous() -> web.Client {
  web.Client { site: web.site(settings.url("URL") else panic("URL isn't set")) }
}

fn login_of(name: Str) -> Text {
  json.object().put("name", name).put("password", "a long secret").finish()
}

fn sign_in(path: Url, name: Str) -> web.Client {
  var api = anonymous()
  token = api.post_json<Joined>(path, login_of(name)).token
  api.auth = web.bearer_from_secret(copy token, settings.url("URL") else panic("URL isn't set"))
  api
}

// Returns the reply's status, a space, and its body.
fn call(api: web.Client, method: Str, path: Url, body: Str) -> Text {
  :response(reply) =
    api.send(path, web.Request { method, body: :json(body) }) else panic("it got no reply")
  "{reply.status} {reply.text()}"
}

type Crew { film: Text, ann: web.Client, nora: web.Client, sam: web.Client }

// The replies to entering a credit for an account, giving it one that exists, and appointing it.
fn Crew.try_naming(
  self,
  account: Str,
  coordinator: web.Client,
  producer: web.Client,
) -> List<Text> {
  id = get(@nora, "/films/{@film}/credits").at("credits").item(0).at("id").text()
  form = json.object().put("name", "Ann").put("role", "Writer").put("contributor", account)
  patch = json.object().put("contributor", account)
  [
    call(coordinator, "POST", "/films/{@film}/credits", form.finish()),
    call(coordinator, "PATCH", "/films/{@film}/credits/{id}", patch.finish()),
    call(producer, "PUT", "/films/{@film}/coordinators/{account}", `{"studio":"West"}`),
  ]
}

fn Crew.parts(self) -> List<json.Tree> {
  [
    get(@ann, "/films/{@film}/credits").root().tree(),
    get(@ann, "/films/{@film}/coordinators").root().tree(),
  ]
}

const no_address =
  "an email address can't be used, so the person should sign up under a name without an @"

const not_found = `404 {"error":"not_found","message":"it wasn't found"}`

fn bad_contributor(why: Str) -> Text {
  `400 {"error":"bad_request","message":"contributor: ` + why + `","field":"contributor"}`
}

fn an_address_gets_no_part(crew: Crew) {
  (before, outsider) = (crew.parts(), sign_in("/join", "oz"))
  for name in ["ann@example.org", "ANN@example.org", "zed@example.org", "@zed"] {
    refusals = crew.try_naming(name, crew.nora, crew.ann)
    must(refusals[..2].all(reply => reply == bad_contributor(no_address)), "Nora isn't told why")
    must(refusals[2] == not_found.replace("it wasn't found", no_address), "Ann isn't told why")

    probes = crew.try_naming(name, outsider, outsider)
    must(probes.all(reply => reply == not_found), "an outsider's reply has changed")
    oversteps = crew.try_naming(name, crew.ann, crew.sam)
    must(oversteps.all(reply => reply.starts_with("403")), "the wrong staff aren't refused first")

    joining = call(anonymous(), "POST", "/join", login_of(name))
    must(joining.starts_with(`400 {"error":"bad_name"`), "signing up isn't refused for the name")
  }

  no_account = bad_contributor("isn't an account")
  unknown = crew.try_naming("zed", crew.nora, crew.ann)
  must(unknown == [no_account, no_account, not_found], "the replies for a plain name have changed")
  must(crew.parts() == before, "a refused request changed the film")
}

fn old_accounts_go_on(crew: Crew) {
  Crew { film, ann, nora, .. } = crew
  put(ann, "/films/{film}/territories/DE", `{"frames":1000}`)
  must(call(ann, "POST", "/films", `{"title":"Sequel"}`).starts_with("201"), "Ann isn't listed")

  bob = sign_in("/login", "@bob")
  must(call(bob, "POST", "/films", `{"title":"Sequel"}`).starts_with("403"), "Bob is listed")
  his = get(bob, "/films/{film}/my-credits").at("credits").item(0).at("id").text()
  put(bob, "/films/{film}/my-credits/{his}/proof", `{"name":"Bob"}`)
  statuses = crew.try_naming("@bob", nora, ann).map(reply => copy reply[..3])
  must(statuses == ["201", "200", "200"], "Bob can't be named")
}

// This is what the old build called France's draft.
const old_fingerprint = "47b9c3a97fe9a1507212745b1c552be4ae2e3db22d070f8837d3f56995e4521a"

fn france_is_as_it_was(crew: Crew) {
  france: Url = "/films/{crew.film}/territories/FR"
  (draft, release) = (get(crew.ann, "{france}/draft"), get(crew.ann, "{france}/releases/1"))
  must(draft.at("fingerprint").text() == old_fingerprint, "the draft has a new fingerprint")
  must(release.at("fingerprint").text() == old_fingerprint, "the release has a new fingerprint")
  must(release.at("edition").tree() == draft.at("edition").tree(), "the edition has changed")
}

fn try_address_data(listed: Setting) {
  restore(saved)
  server = start([exec.EnvVar { name: "PRODUCERS", value: listed }])
  ann = sign_in("/login", "ann@example.org")
  film = get(ann, "/films").at("films").item(0).at("id").text()
  crew = Crew { film, ann, nora: sign_in("/login", "nora"), sam: sign_in("/login", "sam") }

  france_is_as_it_was(crew)
  old_accounts_go_on(crew)
  an_address_gets_no_part(crew)
  must(exec.stop(server, :term, 10s) is :exited(0), "the server didn't stop cleanly")
  io.remove_tree("data")
}

fn main() {
  try_address_data("ann@example.org")
  try_address_data("Ann@Example.org")  // A name in PRODUCERS is matched as at login.
}
