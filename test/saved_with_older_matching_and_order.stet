// Starts the built server on films that were released under older rules for matching and order.
// Its data was saved by the build of commit 5ec41df. Pat produces its films, and coordinates for
// North. Each territory has one release.
// - "Spellings" has two Mixers, Pat O'Neill and Pat O’Neill. It lists "Işık" under Lighting, "IŞIK"
//   under Effects, and then Mixer under Sound, which is alphabetical. Ann's role is "IŞIK".
// - "Cards" was released as Abe Bell Cole Eng / Dunn / Fox Gray, in 216 frames.
// - "Roles" has Fay as Voice in FR, then Mia as Mixer in all, and then Bea as Voice in BE.
import codec
import exec
import json
import settings
import sha256
import web
import ./harness { get, Joined, must, restore, start }

const saved = embed "data/saved_with_older_matching_and_order/"

type Film { api: read web.Client, id: Text }

fn Film.new(api: web.Client, title: Str) -> Film {
  found = get(api, "/films").at("films").items().filter(film => film.at("title").text() == title)
  Film { api, id: found[0].at("id").text() }
}

fn Film.draft(self, code: Str) -> json.Doc { get(@api, "/films/{@id}/territories/{code}/draft") }

// The names in the draft's roll.
fn Film.roll(self, code: Str) -> Text { names_in(@draft(code).at("edition").at("roll")).join(", ") }

fn names_in(part: json.Node) -> List<Text> {
  part.at("lines").items().map(line => line.at("name").text())
}

fn Film.withdraw(self, name: Str) {
  credits = get(@api, "/films/{@id}/credits")
  id = credits.at("credits").items().filter(it => it.at("name").text() == name)[0].at("id").text()
  _ = @api.request("/films/{@id}/credits/{id}", web.Request { method: "DELETE" })
}

// Releases the draft. The first release's `edition` has to keep the digest that the old build gave.
fn Film.replace_release(self, code: Str, old_digest: Str) {
  releases: Url = "/films/{@id}/territories/{code}/releases"
  approval = json.object().put("fingerprint", @draft(code).at("fingerprint").text()).finish()
  must(@api.post_json<json.Tree>(releases, approval).at("number").int() == 2, "it isn't number 2")
  must(get(@api, "{releases}/2").at("is_current").bool(), "the replacement is out of date")

  first = get(@api, "{releases}/1").at("edition").json()
  must(codec.hex(sha256.sha256(first)) == old_digest, "an old release has changed")
}

fn spellings_now_match(film: Film) {
  draft = film.draft("FR")
  must(draft.at("status").text() == "in_conflict", "Pat is credited twice")
  kinds = draft.at("conflicts").items().map(conflict => conflict.at("kind").text())
  must(kinds == ["credited_twice"], "the conflict is of another kind")

  film.withdraw("Pat O’Neill")
  must(film.roll("FR") == "Ann, Mia Ek, Pat O'Neill", "the roll is out of order")
  headings = film.draft("FR")
    .at("edition")
    .at("roll")
    .at("headings")
    .items()
    .map(heading => heading.at("text").text())
  must(headings == ["Lighting", "Sound"], "a role isn't where it's first listed")
  film.replace_release("FR", "0050c7e62e3aa9df4265c670100dfd58c434a003cec7211b8e0435f1c44137b9")

  path: Url = "/films/{film.id}/running-order"
  again = web.Request { method: "PUT", body: :json(get(film.api, path).root().json()) }
  :response(refusal) = film.api.send(path, again) else panic("it got no reply")
  must(refusal.status == 400 and refusal.text().contains("role_twice"), "a role is listed twice")
}

fn cards_are_back_in_order(film: Film) {
  cards = film.draft("FR").at("edition").at("cards").items().map(card => names_in(card).join(" "))
  must(cards == ["Abe Bell Cole", "Dunn", "Eng Fox Gray"], "the cards are out of order")
  film.replace_release("FR", "e53e9e3cdf70b0ed4aa9e1c5979cbc94db6cd18a3d037a1e53458fcab5110114")
}

fn roles_have_one_order(film: Film) {
  must(film.roll("FR") == "Fay, Mia" and film.roll("BE") == "Bea, Mia", "territories disagree")
  film.withdraw("Fay")
  must(film.roll("BE") == "Bea, Mia", "a role has lost its place")
  film.replace_release("BE", "83e475b48369948f4ff820841722da8a55d9cb3470abb22ba430df7e6adeae7c")
}

fn main() {
  restore(saved)
  url = settings.url("URL") else panic("URL isn't set")
  var api = web.Client { site: web.site(url) }, server = start()
  token = api.post_json<Joined>("/login", `{"name":"pat","password":"pat password"}`).token
  api.auth = web.bearer_from_secret(copy token, url)

  spellings_now_match(Film(api, "Spellings"))
  cards_are_back_in_order(Film(api, "Cards"))
  roles_have_one_order(Film(api, "Roles"))
  must(exec.stop(server, :term, 10s) is :exited(0), "the server didn't stop cleanly")
}
