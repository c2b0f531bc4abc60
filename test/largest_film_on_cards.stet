// Takes the largest film that the limits allow through the built server, with real sockets and
// files: a conflict, a release, a kill, a correction, and the longest report.
import exec
import json
import settings
import web
import ./harness { for_each_credit, get, Joined, longest_label, Made, must, put, release, start }

fn enter_credit(api: web.Client, film: Str, at: Int) -> Text {
  name = longest_label(at)
  credit = json.object().put("name", name).put("role", longest_label(at % 100))
  id = api.post_json<Made>("/films/{film}/credits", credit.finish()).id
  put(api, "/films/{film}/credits/{id}/waiver", json.object().put("name", name).finish())
  id
}

// Each credit comes before the next, and the last is on a card, so they all are.
fn enter_condition(api: web.Client, film: Str, ids: [Text], at: Int) -> Text {
  term = match ids.get(at + 1) {
    some(next) => json.object().put("kind", "before").put("other", next)
    none => json.object().put("kind", "last")
  }

  promise(api, film, ids[at], term)
}

fn promise(api: web.Client, film: Str, credit: Str, take term: json.Writer) -> Text {
  condition = json.object().put("credit", credit).object("term", term)
  api.post_json<Made>("/films/{film}/conditions", condition.finish()).id
}

// Makes twenty names too tall for their cards. Each is on one because of nearly the whole chain.
fn make_long_conflicts(api: web.Client, film: Str, ids: [Text], links: [Text]) {
  put(api, "/films/{film}/territories/FR", `{"frames":1000,"card_rows":1}`)
  for at in 0..40 {
    _ = api.request("/films/{film}/conditions/{links[at]}", web.Request { method: "DELETE" })
  }

  for at in 0..20 {
    _ = promise(api, film, ids[at], json.object().put("kind", "before").put("other", ids[40]))
    _ = promise(api, film, ids[at], json.object().put("kind", "min_size").put("size", 2))
  }
}

fn main() {
  url = settings.url("URL") else panic("URL isn't set")
  var api = web.Client { site: web.site(url) }, server = start()
  token = api.post_json<Joined>("/join", `{"name":"pat","password":"a long password"}`).token
  api.auth = web.bearer_from_secret(copy token, url)

  film = api.post_json<Made>("/films", `{"title":"Moon Fox"}`).id
  put(api, "/films/{film}/coordinators/pat", json.object().put("studio", longest_label(0)).finish())
  ids = for_each_credit(at => enter_credit(api, film, at))
  links = for_each_credit(at => enter_condition(api, film, ids, at))

  put(api, "/films/{film}/territories/FR", `{"frames":1000}`)
  conflict = get(api, "/films/{film}/territories/FR/draft").at("conflicts").item(0).tree()
  needed = conflict.at("needed_frames").int()
  put(api, "/films/{film}/territories/FR", json.object().put("frames", needed).finish())
  release(api, film)

  _ = exec.stop(server, :kill, 0s)
  server = start()
  first = get(api, "/films/{film}/territories/FR/releases/1")
  must(first.at("edition").at("frames").int() == needed, "the release has the wrong length")
  var shown = List<Text>()
  for card in first.at("edition").at("cards").items() {
    for line in card.at("lines").items() { shown.push(line.at("credit").text()) }
  }

  must(shown == ids, "the release doesn't have each credit once, in order")

  _ = api.request("/films/{film}/credits/{ids[7]}", web.Request {
    method: "PATCH",
    body: :json(`{"role":"Painter"}`),
  })

  release(api, film)
  change = get(api, "/films/{film}/territories/FR/releases/2")
    .at("corrections")
    .at("changed")
    .item(0)
    .tree()
  must(change.at("now").at("role").text() == "Painter", "the correction is missing")

  make_long_conflicts(api, film, ids, links)
  report = get(api, "/films/{film}/territories/FR/draft").at("conflicts").item(0).tree()
  must(report.at("conditions").items().count() > 9_900, "a conflict isn't traced to its cause")
  must(exec.stop(server, :term, 10s) is :exited(0), "the server didn't stop cleanly")
}
