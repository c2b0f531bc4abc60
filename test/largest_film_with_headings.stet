// Takes the largest film and the longest running order that the limits allow through the built
// server. Contracts split its departments at every name, so it has 10,000 headings. It's released
// in one territory, and then in several more by one request.
import json { Json }
import ./harness { Film, get, must, patch, put, sign_up, with_server }
import ./largest_film { credit_count, double_size, longest_label }

data Department { heading: Text, roles: List<Text>, alphabetical: Bool = true }
data RunningOrder is Json { departments: List<Department>, others: Text }

// Role n is in department n % 100. The body spells each character in the longest way that JSON can.
fn longest_order() -> Text {
  departments = List.filled_by(100, number => Department {
    heading: longest_label(number),
    roles: List.filled_by(10, at => longest_label(number + 100 * at)),
  })

  json.encode(RunningOrder { departments, others: longest_label(100) })
    .replace("𠮷", `\ud842\udfb7`)
}

// Releases T0, and with it T1 and so on.
fn release_together(film: Film, frames: Int, others: Size) {
  codes = List.filled_by(others + 1, at => "T{at}")
  for code in codes { film.allot(code, frames) }
  reply = film.release("T0", also: codes[1..])
  must(reply.at("also").items().count() == others, "a territory wasn't released")
}

// Three more are enough to pass the usual limits on a request's memory and on a change's size.
// slow/territories.stet has all 20.
fn main() { run(others: 3) }

pub fn run(others: Size) {
  with_server(server => {
    pat = sign_up("pat")
    film = largest_film.start_film(pat, "pat")
    put(pat, "{film.path}/running-order", longest_order())
    ids = largest_film.enter_credits(film, role_count: 1_000, has_surnames: true)
    _ = largest_film.chain(film, ids, double_size)

    needed = largest_film.allot_what_is_needed(film)
    must(needed == 120 + 6 * (2 * credit_count + 1), "the headings aren't counted")
    _ = film.release("FR")

    // The contracts overrule this, which takes arranging the film again to find out.
    surname = json.object().put("surname", longest_label(credit_count)).finish()
    patch(pat, "{film.path}/credits/{ids[0]}", surname)

    server.kill_and_restart()
    released = film.read_release("FR", 1)
    must(released.at("is_current").bool(), "a surname that moves nobody put it out of date")
    roll = released.at("edition").at("roll")
    shown = roll.at("lines").items().map(line => line.at("credit").text())
    must(shown == ids, "a contract is broken")
    headings = roll.at("headings").items().map(heading => heading.at("text").text())
    expected = List.filled_by(credit_count, at => longest_label(at % 100))
    must(headings == expected, "a heading is wrong")

    release_together(film, needed, others)
    server.kill_and_restart()
    for at in 0..=others {
      kept = get(pat, "{film.territory("T{at}")}/releases").at("releases").items().count()
      must(kept == 1, "a release was lost")
    }

    last = film.read_release("T{others}", 1)
    must(last.at("edition").json() == released.at("edition").json(), "an edition is wrong")
  })
}
