// Starts the built server on films that were released under older rules for matching and order.
// Its data was saved by the build of commit 5ec41df. Pat produces its films, and coordinates for
// North. Each territory has one release.
// - "Spellings" has two Mixers, Pat O'Neill and Pat O’Neill. It lists "Işık" under Lighting, "IŞIK"
//   under Effects, and then Mixer under Sound, which is alphabetical. Ann's role is "IŞIK".
// - "Cards" was released as Abe Bell Cole Eng / Dunn / Fox Gray, in 216 frames.
// - "Roles" has Fay as Voice in FR, then Mia as Mixer in all, and then Bea as Voice in BE.
import codec
import json
import sha256
import ./harness { delete, Film, find_film, get, log_in, must, send, with_saved_data }

const saved = embed "data/saved_with_older_matching_and_order/"

fn names_in(part: json.Node) -> List<Text> {
  part.at("lines").items().map(line => line.at("name").text())
}

// The names in the draft's roll.
fn roll_of(film: Film, code: Str) -> Text {
  names_in(film.draft(code).at("edition").at("roll")).join(", ")
}

fn withdraw(film: Film, name: Str) {
  credits = get(film.api, "{film.path}/credits")
  id = credits.at("credits").items().filter(it => it.at("name").text() == name)[0].at("id").text()
  delete(film.api, "{film.path}/credits/{id}")
}

// Releases the draft. The first release's `edition` has to keep the digest that the old build gave.
fn replace_release(film: Film, code: Str, old_digest: Str) {
  must(film.release(code).at("number").int() == 2, "it isn't number 2")
  must(film.read_release(code, 2).at("is_current").bool(), "the replacement is out of date")

  first = film.read_release(code, 1).at("edition").json()
  must(codec.hex(sha256.sha256(first)) == old_digest, "an old release has changed")
}

fn spellings_now_match(film: Film) {
  draft = film.draft("FR")
  must(draft.at("status").text() == "in_conflict", "Pat is credited twice")
  kinds = draft.at("conflicts").items().map(conflict => conflict.at("kind").text())
  must(kinds == ["credited_twice"], "the conflict is of another kind")

  withdraw(film, "Pat O’Neill")
  must(roll_of(film, "FR") == "Ann, Mia Ek, Pat O'Neill", "the roll is out of order")
  headings = film.draft("FR")
    .at("edition")
    .at("roll")
    .at("headings")
    .items()
    .map(heading => heading.at("text").text())
  must(headings == ["Lighting", "Sound"], "a role isn't where it's first listed")
  replace_release(film, "FR", "0050c7e62e3aa9df4265c670100dfd58c434a003cec7211b8e0435f1c44137b9")

  path: Url = "{film.path}/running-order"
  refusal = send(film.api, "PUT", path, get(film.api, path).root().json())
  must(refusal.status == 400 and refusal.text().contains("role_twice"), "a role is listed twice")
}

fn cards_are_back_in_order(film: Film) {
  cards = film.draft("FR").at("edition").at("cards").items().map(card => names_in(card).join(" "))
  must(cards == ["Abe Bell Cole", "Dunn", "Eng Fox Gray"], "the cards are out of order")
  replace_release(film, "FR", "e53e9e3cdf70b0ed4aa9e1c5979cbc94db6cd18a3d037a1e53458fcab5110114")
}

fn roles_have_one_order(film: Film) {
  must(
    roll_of(film, "FR") == "Fay, Mia" and roll_of(film, "BE") == "Bea, Mia",
    "territories disagree",
  )
  withdraw(film, "Fay")
  must(roll_of(film, "BE") == "Bea, Mia", "a role has lost its place")
  replace_release(film, "BE", "83e475b48369948f4ff820841722da8a55d9cb3470abb22ba430df7e6adeae7c")
}

fn main() {
  with_saved_data(saved, _ => {
    pat = log_in("pat", "pat password")
    spellings_now_match(find_film(pat, "Spellings"))
    cards_are_back_in_order(find_film(pat, "Cards"))
    roles_have_one_order(find_film(pat, "Roles"))
  })
}
