// Takes the largest film that the limits allow through the built server, with every name on a
// card: a conflict, a release, a kill, a correction, and the longest report.
import ./harness { delete, Film, must, patch, put, sign_up, with_server }
import ./largest_film { before, double_size, promise }

// Makes twenty names too tall for their cards. Each is on one because of nearly the whole chain.
fn make_long_conflicts(film: Film, ids: [Text], links: [Text]) {
  put(film.api, film.territory("FR"), `{"frames":1000,"card_rows":1}`)
  for at in 0..40 { delete(film.api, "{film.path}/conditions/{links[at]}") }
  for at in 0..20 {
    _ = promise(film, ids[at], before(ids[40]))
    _ = promise(film, ids[at], double_size)
  }
}

fn main() {
  with_server(server => {
    pat = sign_up("pat")
    film = largest_film.start_film(pat, "pat")
    ids = largest_film.enter_credits(film, role_count: 100, has_surnames: false)

    // The last is on a card, so they all are.
    links = largest_film.chain(film, ids, `{"kind":"last"}`)
    needed = largest_film.allot_what_is_needed(film)
    _ = film.release("FR")

    server.kill_and_restart()
    first = film.read_release("FR", 1)
    must(first.at("edition").at("frames").int() == needed, "the release has the wrong length")
    var shown = List<Text>()
    for card in first.at("edition").at("cards").items() {
      for line in card.at("lines").items() { shown.push(line.at("credit").text()) }
    }

    must(shown == ids, "the release doesn't have each credit once, in order")

    patch(pat, "{film.path}/credits/{ids[7]}", `{"role":"Painter"}`)
    _ = film.release("FR")
    change = film.read_release("FR", 2).at("corrections").at("changed").item(0).tree()
    must(change.at("now").at("role").text() == "Painter", "the correction is missing")

    make_long_conflicts(film, ids, links)
    report = film.draft("FR").at("conflicts").item(0).tree()
    must(report.at("conditions").items().count() > 9_900, "a conflict isn't traced to its cause")
  })
}
