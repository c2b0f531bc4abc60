// Builds a film that's as large as the limits allow, for the two scripts that are named after it.
import error
import json
import tasks
import web
import ./harness { Film, post, put }

pub const credit_count = 10_000
const writers = 50

// It has 200 characters, and most of them take four bytes.
pub fn longest_label(at: Int) -> Text { "𠮷".repeat(195) + at.zero_pad(5) }

// Starts a film whose producer is also its one coordinator.
pub fn start_film(api: web.Client, account: Str) -> Film {
  from api

  id = post(api, "/films", `{"title":"Moon Fox"}`).at("id").text()
  seat = json.object().put("studio", longest_label(0)).finish()
  put(api, "/films/{id}/coordinators/{account}", seat)
  Film { api, path: "/films/{id}" }
}

// Enters and waives every credit, and returns their ids. Credit n has role n % `role_count`.
pub fn enter_credits(film: Film, role_count: Int, has_surnames: Bool) -> List<Text> {
  for_each_credit(at => {
    name = longest_label(at)
    var credit = json.object().put("name", name).put("role", longest_label(at % role_count))
    if has_surnames { credit = credit.put("surname", name) }
    id = post(film.api, "{film.path}/credits", credit.finish()).at("id").text()
    put(film.api, "{film.path}/credits/{id}/waiver", json.object().put("name", name).finish())
    id
  })
}

// Puts each credit before the next, gives the last one `last_term`, and returns the conditions'
// ids.
pub fn chain(film: Film, ids: [Text], last_term: Str) -> List<Text> {
  for_each_credit(at => {
    promise(film, ids[at], ids.get(at + 1).map(next => before(next)) else last_term)
  })
}

// `term` is JSON. Returns the condition's id.
pub fn promise(film: Film, credit: Str, term: Str) -> Text {
  condition = json.object().put("credit", credit).put("term", json.parse(term).root().tree())
  post(film.api, "{film.path}/conditions", condition.finish()).at("id").text()
}

pub fn before(other: Str) -> Text {
  json.object().put("kind", "before").put("other", other).finish()
}

pub const double_size = `{"kind":"min_size","size":2}`

// Allots FR too little time, and then what its conflict says is needed, which it returns.
pub fn allot_what_is_needed(film: Film) -> Int {
  film.allot("FR", 1_000)
  needed = film.draft("FR").at("conflicts").item(0).at("needed_frames").int()
  film.allot("FR", needed)
  needed
}

// Calls `write` for each credit, several at a time so that they share the disk's syncs.
fn for_each_credit(write: concurrent fn(Int) -> Text fails error.Error | json.Error) -> List<Text> {
  share = credit_count / writers
  tasks
    .map_index(writers, writer => List.filled_by(share, at => write(writer * share + at)))
    .flat_map(part => part)
}
