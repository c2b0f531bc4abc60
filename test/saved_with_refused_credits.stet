// Starts the built server on entries that today's rules wouldn't let anyone make. Its data was
// saved by the build of commit 010dd45. Pat produces its one film, and coordinates for North.
// - Ann's account has proofed "Ann Lee" as "Key Animator", and "A. Lee" as the same words with a
//   no-break space, in all territories.
// - JP also has an entry whose name is U+2800, and whose role is U+0301.
import ./harness { delete, Film, find_film, get, log_in, must, with_saved_data }

const saved = embed "data/saved_with_refused_credits/"

// This is what the old build called France's draft, with Ann in it twice.
const doubled_draft = "2e461732204329b4482d000e6df4fe84a8451cd8f49d1a3b60ace09daf7605cf"

fn blank_labels_are_kept(film: Film) {
  blank = get(film.api, "{film.path}/credits").at("credits").item(2).tree()
  must(blank.at("name").text() == "\u{2800}", "a stored name has changed")
  must(blank.at("role").text() == "\u{301}", "a stored role has changed")
}

fn a_twin_has_to_be_withdrawn(film: Film, withdrawn: Int) {
  draft = film.draft("FR")
  must(draft.at("status").text() == "in_conflict", "one account has a role twice")
  must(draft.at("conflicts").items().count() == 1, "there isn't just one conflict")
  conflict = draft.at("conflicts").item(0)
  must(conflict.at("kind").text() == "credited_twice", "the conflict is of another kind")
  names = conflict.at("credits").items().map(credit => credit.at("name").text())
  must(names == ["Ann Lee", "A. Lee"], "the conflict doesn't list both entries")
  must(film.ask_to_release("FR", doubled_draft).status == 409, "the doubled draft wasn't refused")

  delete(film.api, "{film.path}/credits/{conflict.at("credits").item(withdrawn).at("id").text()}")
  must(film.draft("FR").at("status").text() == "arranged", "withdrawing one didn't settle it")
  _ = film.release("FR")
}

fn main() {
  for withdrawn in 0..2 {
    with_saved_data(saved, _ => {
      pat = log_in("pat", "pat password")
      film = find_film(pat)
      blank_labels_are_kept(film)
      a_twin_has_to_be_withdrawn(film, withdrawn)
    })
  }
}
