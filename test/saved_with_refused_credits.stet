// Starts the built server on entries that today's rules wouldn't let anyone make. Its data was
// saved by the build of commit 010dd45. Pat produces its one film, and coordinates for North.
// - Ann's account has proofed "Ann Lee" as "Key Animator", and "A. Lee" as the same words with a
//   no-break space, in all territories.
// - JP also has an entry whose name is U+2800, and whose role is U+0301.
import exec
import io
import json
import settings
import web
import ./harness { get, Joined, must, restore, start }

const saved = embed "data/saved_with_refused_credits/"

fn release_status(api: web.Client, film: Str, fingerprint: Str) -> Int {
  approval = json.object().put("fingerprint", fingerprint).finish()
  request = web.Request { method: "POST", body: :json(approval) }
  api.send("/films/{film}/territories/FR/releases", request).status() else panic("it got no reply")
}

// This is what the old build called France's draft, with Ann in it twice.
const doubled_draft = "2e461732204329b4482d000e6df4fe84a8451cd8f49d1a3b60ace09daf7605cf"

fn try_old_data(withdrawn: Int) {
  restore(saved)
  url = settings.url("URL") else panic("URL isn't set")
  var api = web.Client { site: web.site(url) }, server = start()
  token = api.post_json<Joined>("/login", `{"name":"pat","password":"pat password"}`).token
  api.auth = web.bearer_from_secret(copy token, url)
  film = get(api, "/films").at("films").item(0).at("id").text()

  blank = get(api, "/films/{film}/credits").at("credits").item(2).tree()
  must(blank.at("name").text() == "\u{2800}", "a stored name has changed")
  must(blank.at("role").text() == "\u{301}", "a stored role has changed")

  draft = get(api, "/films/{film}/territories/FR/draft")
  must(draft.at("status").text() == "in_conflict", "one account has a role twice")
  must(draft.at("conflicts").items().count() == 1, "there isn't just one conflict")
  conflict = draft.at("conflicts").item(0)
  must(conflict.at("kind").text() == "credited_twice", "the conflict is of another kind")
  names = conflict.at("credits").items().map(credit => credit.at("name").text())
  must(names == ["Ann Lee", "A. Lee"], "the conflict doesn't list both entries")
  must(release_status(api, film, doubled_draft) == 409, "the doubled draft wasn't refused")

  id = conflict.at("credits").item(withdrawn).at("id").text()
  _ = api.request("/films/{film}/credits/{id}", web.Request { method: "DELETE" })
  settled = get(api, "/films/{film}/territories/FR/draft")
  must(settled.at("status").text() == "arranged", "withdrawing one didn't settle it")
  must(release_status(api, film, settled.at("fingerprint").text()) == 201, "it wasn't released")

  must(exec.stop(server, :term, 10s) is :exited(0), "the server didn't stop cleanly")
  io.remove_tree("data")
}

fn main() {
  for withdrawn in 0..2 { try_old_data(withdrawn) }
}
