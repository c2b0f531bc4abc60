// Takes the largest film and the longest running order that the limits allow through the built
// server. Contracts split its departments at every name, so it has 10,000 headings. It's released
// in one territory, and then in several more by one request.
import exec
import json { Json }
import settings
import web
import ./harness {
  credit_count, for_each_credit, get, Joined, longest_label, Made, must, put, release, start,
}

data Department { heading: Text, roles: List<Text>, alphabetical: Bool = true }
data RunningOrder is Json { departments: List<Department>, others: Text }

// Role n is in department n % 100. The body spells each character in the longest way that JSON can.
fn longest_order() -> Text {
  departments = List.filled_by(100, number => Department {
    heading: longest_label(number),
    roles: List.filled_by(10, at => longest_label(number + 100 * at)),
  })

  json.encode(RunningOrder { departments, others: longest_label(100) })
    .replace("𠮷", `\ud842\udfb7`)
}

fn enter_credit(api: web.Client, film: Str, at: Int) -> Text {
  name = longest_label(at)
  credit =
    json.object().put("name", name).put("surname", name).put("role", longest_label(at % 1_000))
  id = api.post_json<Made>("/films/{film}/credits", credit.finish()).id
  put(api, "/films/{film}/credits/{id}/waiver", json.object().put("name", name).finish())
  id
}

// Each credit comes before the next, and the last is large.
fn enter_condition(api: web.Client, film: Str, ids: [Text], at: Int) -> Text {
  term = match ids.get(at + 1) {
    some(next) => json.object().put("kind", "before").put("other", next)
    none => json.object().put("kind", "min_size").put("size", 2)
  }

  condition = json.object().put("credit", ids[at]).object("term", term)
  api.post_json<Made>("/films/{film}/conditions", condition.finish()).id
}

// Releases T0, and with it T1 and so on.
fn release_together(api: web.Client, film: Str, frames: Int, others: Size) {
  codes = List.filled_by(others + 1, at => "T{at}")
  for code in codes {
    put(api, "/films/{film}/territories/{code}", json.object().put("frames", frames).finish())
  }

  fingerprint = get(api, "/films/{film}/territories/T0/draft").at("fingerprint").text()
  approval = json.object().put("fingerprint", fingerprint).put("also", copy codes[1..]).finish()
  request = web.Request { method: "POST", body: :json(approval), timeout: 10m }
  reply = json.parse(api.request("/films/{film}/territories/T0/releases", request).body)
  must(reply.at("also").items().count() == others, "a territory wasn't released")
}

// Three more are enough to pass the usual limits on a request's memory and on a change's size.
// slow/territories.stet has all 20.
fn main() { run(others: 3) }

pub fn run(others: Size) {
  url = settings.url("URL") else panic("URL isn't set")
  var api = web.Client { site: web.site(url) }, server = start()
  token = api.post_json<Joined>("/join", `{"name":"pat","password":"a long password"}`).token
  api.auth = web.bearer_from_secret(copy token, url)

  film = api.post_json<Made>("/films", `{"title":"Moon Fox"}`).id
  france: Url = "/films/{film}/territories/FR"
  put(api, "/films/{film}/coordinators/pat", json.object().put("studio", longest_label(0)).finish())
  put(api, "/films/{film}/running-order", longest_order())
  ids = for_each_credit(at => enter_credit(api, film, at))
  _ = for_each_credit(at => enter_condition(api, film, ids, at))

  put(api, france, `{"frames":1000}`)
  needed = get(api, "{france}/draft").at("conflicts").item(0).at("needed_frames").int()
  must(needed == 120 + 6 * (2 * credit_count + 1), "the headings aren't counted")
  put(api, france, json.object().put("frames", needed).finish())
  release(api, film)

  // The contracts overrule this, which takes arranging the film again to find out.
  _ = api.request("/films/{film}/credits/{ids[0]}", web.Request {
    method: "PATCH",
    body: :json(json.object().put("surname", longest_label(credit_count)).finish()),
  })

  _ = exec.stop(server, :kill, 0s)
  server = start()
  released = get(api, "{france}/releases/1")
  must(released.at("is_current").bool(), "a surname that moves nobody put it out of date")
  roll = released.at("edition").at("roll")
  must(
    roll.at("lines").items().map(line => line.at("credit").text()) == ids,
    "a contract is broken",
  )
  headings = roll.at("headings").items().map(heading => heading.at("text").text())
  must(
    headings == List.filled_by(credit_count, at => longest_label(at % 100)),
    "a heading is wrong",
  )

  release_together(api, film, needed, others)
  _ = exec.stop(server, :kill, 0s)
  server = start()
  for at in 0..=others {
    kept = get(api, "/films/{film}/territories/T{at}/releases").at("releases").items().count()
    must(kept == 1, "a release was lost")
  }

  last = get(api, "/films/{film}/territories/T{others}/releases/1")
  must(last.at("edition").json() == released.at("edition").json(), "an edition is wrong")
  must(exec.stop(server, :term, 10s) is :exited(0), "the server didn't stop cleanly")
}
