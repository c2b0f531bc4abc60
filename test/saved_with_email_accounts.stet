// Starts the built server on accounts with an @ in their names, which nobody can sign up today.
// Its data was saved by the build of commit 4108cd4. The account ann@example.org produces its
// one film, with Nora for North and Sam for South.
// - FR has 72 frames, North's credit for Ann, South's `on_card` for her, and one release.
// - JP has North's credit for the account @bob.
import json
import web
import ./harness {
  anonymous, Film, find_film, get, log_in, login_of, must, put, send, sign_up, with_saved_data,
}

const saved = embed "data/saved_with_email_accounts/"

// Returns the reply's status, a space, and its body.
fn call(api: web.Client, method: Str, path: Url, body: Str) -> Text {
  reply = send(api, method, path, body)
  "{reply.status} {reply.text()}"
}

type Crew { film: Url, ann: web.Client, nora: web.Client, sam: web.Client }

// The replies to entering a credit for an account, giving it one that exists, and appointing it.
fn Crew.try_naming(
  self,
  account: Str,
  coordinator: web.Client,
  producer: web.Client,
) -> List<Text> {
  id = get(@nora, "{@film}/credits").at("credits").item(0).at("id").text()
  form = json.object().put("name", "Ann").put("role", "Writer").put("contributor", account)
  patch = json.object().put("contributor", account)
  [
    call(coordinator, "POST", "{@film}/credits", form.finish()),
    call(coordinator, "PATCH", "{@film}/credits/{id}", patch.finish()),
    call(producer, "PUT", "{@film}/coordinators/{account}", `{"studio":"West"}`),
  ]
}

fn Crew.parts(self) -> List<json.Tree> {
  [get(@ann, "{@film}/credits").root().tree(), get(@ann, "{@film}/coordinators").root().tree()]
}

const no_address =
  "an email address can't be used, so the person should sign up under a name without an @"

const not_found = `404 {"error":"not_found","message":"it wasn't found"}`

fn bad_contributor(why: Str) -> Text {
  `400 {"error":"bad_request","message":"contributor: ` + why + `","field":"contributor"}`
}

fn an_address_gets_no_part(crew: Crew) {
  (before, outsider) = (crew.parts(), sign_up("oz"))
  for name in ["ann@example.org", "ANN@example.org", "zed@example.org", "@zed"] {
    refusals = crew.try_naming(name, crew.nora, crew.ann)
    must(refusals[..2].all(reply => reply == bad_contributor(no_address)), "Nora isn't told why")
    must(refusals[2] == not_found.replace("it wasn't found", no_address), "Ann isn't told why")

    probes = crew.try_naming(name, outsider, outsider)
    must(probes.all(reply => reply == not_found), "an outsider's reply has changed")
    oversteps = crew.try_naming(name, crew.ann, crew.sam)
    must(oversteps.all(reply => reply.starts_with("403")), "the wrong staff aren't refused first")

    joining = call(anonymous(), "POST", "/join", login_of(name))
    must(joining.starts_with(`400 {"error":"bad_name"`), "signing up isn't refused for the name")
  }

  no_account = bad_contributor("isn't an account")
  unknown = crew.try_naming("zed", crew.nora, crew.ann)
  must(unknown == [no_account, no_account, not_found], "the replies for a plain name have changed")
  must(crew.parts() == before, "a refused request changed the film")
}

fn old_accounts_go_on(crew: Crew) {
  Crew { film, ann, nora, .. } = crew
  put(ann, "{film}/territories/DE", `{"frames":1000}`)
  must(call(ann, "POST", "/films", `{"title":"Sequel"}`).starts_with("201"), "Ann isn't listed")

  bob = log_in("@bob")
  must(call(bob, "POST", "/films", `{"title":"Sequel"}`).starts_with("403"), "Bob is listed")
  his = get(bob, "{film}/my-credits").at("credits").item(0).at("id").text()
  put(bob, "{film}/my-credits/{his}/proof", `{"name":"Bob"}`)
  statuses = crew.try_naming("@bob", nora, ann).map(reply => copy reply[..3])
  must(statuses == ["201", "200", "200"], "Bob can't be named")
}

// This is what the old build called France's draft.
const old_fingerprint = "47b9c3a97fe9a1507212745b1c552be4ae2e3db22d070f8837d3f56995e4521a"

fn france_is_as_it_was(film: Film) {
  (draft, release) = (film.draft("FR"), film.read_release("FR", 1))
  must(draft.at("fingerprint").text() == old_fingerprint, "the draft has a new fingerprint")
  must(release.at("fingerprint").text() == old_fingerprint, "the release has a new fingerprint")
  must(release.at("edition").tree() == draft.at("edition").tree(), "the edition has changed")
}

fn try_with_producers(listed: Setting) {
  with_saved_data(saved, producers: listed, _ => {
    ann = log_in("ann@example.org")
    film = find_film(ann)
    france_is_as_it_was(film)

    path = copy film.path
    crew = Crew { film: path, ann, nora: log_in("nora"), sam: log_in("sam") }
    old_accounts_go_on(crew)
    an_address_gets_no_part(crew)
  })
}

fn main() {
  try_with_producers("ann@example.org")
  try_with_producers("Ann@Example.org")  // A name in PRODUCERS is matched as at login.
}
