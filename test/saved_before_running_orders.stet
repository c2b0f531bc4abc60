// Starts the built server on releases from before there were running orders. Its data was
// saved by the build of commit 1beb7c6. Pat produces its one film, and each territory has a
// release.
// - FR, DE and IT have a roll of Mia Ek, Sam Orr, Uma Li and Wes Poe.
// - DE was released with Wes before Mia, and that condition has been withdrawn.
// - IT has since promised Uma a card alone.
// - JP has just Dee Fox, on a card.
import codec
import exec
import settings
import sha256
import web
import ./harness { get, Joined, must, put, release, restore, start }

const saved = embed "data/saved_before_running_orders/"
const codes: List<Text> = ["FR", "DE", "IT", "JP"]

const usual_order = `{"departments":[{"heading":"Direction","roles":["Director"]},`
  + `{"heading":"Story","roles":["Writer","Story Artist"]},{"heading":"Sound","roles":["Mixer"]}]}`

// This is what `digest_of_replies` gave on the old build.
const old_digest = "30c9b8909384a176dfa64d2f7ba7d002d363be81d7b4d84511302b7bd823dc24"

// Covers every byte of each draft and release, so their fingerprints, editions and `is_current`.
fn digest_of_replies(api: web.Client, film: Str) -> Text {
  var replies = List<u8>()
  for code in codes {
    territory: Url = "/films/{film}/territories/{code}"
    replies += api.request("{territory}/draft", web.Request {}).body
    replies += api.request("{territory}/releases/1", web.Request {}).body
  }

  codec.hex(sha256.sha256(replies))
}

fn where_current(api: web.Client, film: Str) -> Text {
  codes
    .filter(code => get(api, "/films/{film}/territories/{code}/releases/1").at("is_current").bool())
    .join(" ")
}

fn main() {
  restore(saved)
  url = settings.url("URL") else panic("URL isn't set")
  var api = web.Client { site: web.site(url) }, server = start()
  token = api.post_json<Joined>("/login", `{"name":"pat","password":"pat password"}`).token
  api.auth = web.bearer_from_secret(copy token, url)
  film = get(api, "/films").at("films").item(0).at("id").text()
  order: Url = "/films/{film}/running-order"

  must(get(api, order).at("departments").items().count() == 0, "an old film has departments")
  must(digest_of_replies(api, film) == old_digest, "a draft or a release has changed")
  must(where_current(api, film) == "FR DE JP", "the wrong releases are current")

  put(api, order, usual_order)
  must(where_current(api, film) == "JP", "headings didn't put just the rolls out of date")
  put(api, order, `{"departments":[]}`)
  must(digest_of_replies(api, film) == old_digest, "taking the departments away left a trace")

  put(api, order, usual_order)
  release(api, film)
  must(get(api, "/films/{film}/territories/FR/releases/2").at("is_current").bool(), "it's stale")
  must(exec.stop(server, :term, 10s) is :exited(0), "the server didn't stop cleanly")
}
