// The rules that every change to the stored data has to follow, whichever route makes it. A rule
// with a message is one that a request may break, and gets 409. The others are for the day that a
// route has a bug, and get 500.
import server/private_rows { Reader }
import server/saved_state { Tx }
import ./state { open, State }

pub fn guard_films(before: State, after: State, edit tx: Tx) {
  keeps_producer = after.films.all_changes(before.films, (_, old_film, new_film) => {
    old_film is none and new_film?.producer == tx.user_id
  })

  tx.guard_rule("a film stays with the producer who started it", keeps_producer)

  appointed = after.seats.all_changes(before.seats, ((film, _), _, _) => {
    before.is_producer(film, tx.user_id)
  })

  tx.guard_rule("only the producer appoints coordinators", appointed)

  allotted = after.territories.all_changes(before.territories, ((film, _), _, territory) => {
    before.is_producer(film, tx.user_id) and territory?.owner == film
  })

  tx.guard_rule("only the producer sets a territory, and none is removed", allotted)
}

pub fn guard_credits(before: State, after: State, reader_for: fn(Str) -> Reader, edit tx: Tx) {
  by_right = after.credits.all_changes(before.credits, ((film, _), old_row, new_row) => {
    (reader, studio) = (reader_for(film), before.studio_of(film, tx.user_id))
    (was, now) = (old_row.map(row => open(row, reader)), new_row.map(row => open(row, reader)))
    (was is none or was?.studio == studio) and (now is none or now?.studio == studio)
  })

  tx.guard_rule("only its studio changes a credit", by_right)
}

pub fn guard_quotas(before: State, after: State, edit tx: Tx) {
  State { films, seats, territories, credits } = after
  tx.guard_rule(
    "films per producer",
    films.count_by(it => it.producer, tx.user_id) <= 20,
    message: "A producer may have 20 films.",
  )

  tx.guard_rule(
    "coordinators per film",
    seats.all_changes(before.seats, ((film, _), _, _) => seats.count_under(film) <= 200),
    message: "A film may have 200 coordinators.",
  )

  tx.guard_rule(
    "territories per film",
    territories.all_changes(
      before.territories,
      ((film, _), _, _) => territories.count_under(film) <= 250,
    ),
    message: "A film may have 250 territories.",
  )

  tx.guard_rule(
    "credits per film",
    credits.all_changes(before.credits, ((film, _), _, _) => credits.count_under(film) <= 10_000),
    message: "A film may have 10,000 credits.",
  )
}
