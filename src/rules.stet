// The rules that every change to the stored data has to follow, whichever route makes it. A rule
// with a message is one that a request may break, and gets 409. The others are for the day that a
// route has a bug, and get 500.
import server/saved_state { Tx }
import ./state { State }

pub fn guard_films(before: State, after: State, edit tx: Tx) {
  keeps_producer = after.films.all_changes(before.films, (_, old_film, new_film) => {
    old_film is none and new_film?.producer == tx.user_id
  })

  tx.guard_rule("a film stays with the producer who started it", keeps_producer)

  appointed = after.seats.all_changes(before.seats, ((film, _), _, _) => {
    before.is_producer(film, tx.user_id)
  })

  tx.guard_rule("only the producer appoints coordinators", appointed)

  allotted = after.territories.all_changes(before.territories, ((film, _), _, territory) => {
    before.is_producer(film, tx.user_id) and territory?.owner == film
  })

  tx.guard_rule("only the producer sets a territory, and none is removed", allotted)
}

pub fn guard_quotas(before: State, after: State, edit tx: Tx) {
  State { films, seats, territories } = after
  tx.guard_rule(
    "films per producer",
    films.count_by(it => it.producer, tx.user_id) <= 20,
    message: "A producer may have 20 films.",
  )

  tx.guard_rule(
    "coordinators per film",
    seats.all_changes(before.seats, ((film, _), _, _) => seats.count_under(film) <= 200),
    message: "A film may have 200 coordinators.",
  )

  tx.guard_rule(
    "territories per film",
    territories.all_changes(
      before.territories,
      ((film, _), _, _) => territories.count_under(film) <= 250,
    ),
    message: "A film may have 250 territories.",
  )
}
