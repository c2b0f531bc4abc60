// Starts the built server on releases from before there were running orders. Its data was
// saved by the build of commit 1beb7c6. Pat produces its one film, and each territory has a
// release.
// - FR, DE and IT have a roll of Mia Ek, Sam Orr, Uma Li and Wes Poe.
// - DE was released with Wes before Mia, and that condition has been withdrawn.
// - IT has since promised Uma a card alone.
// - JP has just Dee Fox, on a card.
import codec
import sha256
import ./harness { Film, find_film, get, log_in, must, put, with_saved_data }

const saved = embed "data/saved_before_running_orders/"
const codes: List<Text> = ["FR", "DE", "IT", "JP"]

const usual_order = `{"departments":[{"heading":"Direction","roles":["Director"]},`
  + `{"heading":"Story","roles":["Writer","Story Artist"]},{"heading":"Sound","roles":["Mixer"]}]}`

// This is what `digest_of_replies` gave on the old build.
const old_digest = "30c9b8909384a176dfa64d2f7ba7d002d363be81d7b4d84511302b7bd823dc24"

// Covers every byte of each draft and release, so their fingerprints, editions and `is_current`.
fn digest_of_replies(film: Film) -> Text {
  var replies = List<u8>()
  for code in codes {
    replies += film.api.get("{film.territory(code)}/draft").body
    replies += film.api.get("{film.territory(code)}/releases/1").body
  }

  codec.hex(sha256.sha256(replies))
}

fn where_current(film: Film) -> Text {
  codes.filter(code => film.read_release(code, 1).at("is_current").bool()).join(" ")
}

fn main() {
  with_saved_data(saved, _ => {
    pat = log_in("pat", "pat password")
    film = find_film(pat)
    order: Url = "{film.path}/running-order"

    must(get(pat, order).at("departments").items().count() == 0, "an old film has departments")
    must(digest_of_replies(film) == old_digest, "a draft or a release has changed")
    must(where_current(film) == "FR DE JP", "the wrong releases are current")

    put(pat, order, usual_order)
    must(where_current(film) == "JP", "headings didn't put just the rolls out of date")
    put(pat, order, `{"departments":[]}`)
    must(digest_of_replies(film) == old_digest, "taking the departments away left a trace")

    put(pat, order, usual_order)
    _ = film.release("FR")
    must(film.read_release("FR", 2).at("is_current").bool(), "it's stale")
  })
}
