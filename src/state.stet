// The stored data, and the rules that every change to it has to follow.
import server/saved_state { Tx }
import server/store
import ./brief { Label }

pub data Film { title: Label, producer: Text }
pub data FilmIndexes { producer: store.Index<Text> }

pub FilmIndexes is store.Indexes<Text, Film> {
  fn add_keys(edit self, _id: Text, film: Film) { @producer.add(film.producer) }
}

// A coordinator's place on a film.
pub data Seat { account: Text, studio: Label }
pub data SeatIndexes { member: store.Index<Text> }

pub SeatIndexes is store.Indexes<(Text, Text), Seat> {
  fn add_keys(edit self, key: (Text, Text), _seat: Seat) { @member.add(key.1) }
}

// Every key begins with a film's id.
pub type State {
  pub films: store.Table<Text, Film, store.InMemory, FilmIndexes> = store.Table(),
  pub seats: store.Table<(Text, Text), Seat, store.InMemory, SeatIndexes> = store.Table(),
}

pub State is store.Tables

pub const database = saved_state.Database<State>.new()

pub fn State.is_producer(self, film: Str, member: Str) -> Bool {
  @films.get(film)?.producer == member
}

// Returns none unless the member is one of the film's coordinators.
pub fn State.studio_of(self, film: Str, member: Str) -> Text? { @seats.get((film, member))?.studio }

pub State is saved_state.Stored {
  keeps_members = true

  fn rules(before: State, after: State, edit tx: Tx) {
    State { films, seats } = after  // A new table won't compile until it's listed here.

    keeps_producer = films.all_changes(before.films, (_, old_film, new_film) => {
      old_film is none and new_film?.producer == tx.user_id
    })

    tx.guard_rule("a film stays with the producer who started it", keeps_producer)

    by_producer =
      seats.all_changes(before.seats, ((film, _), _, _) => before.is_producer(film, tx.user_id))
    tx.guard_rule("only the producer appoints coordinators", by_producer)

    tx.guard_rule(
      "a film has at most 200 coordinators",
      seats.all_changes(before.seats, ((film, _), _, _) => seats.count_under(film) <= 200),
      message: "This film has too many coordinators.",
    )

    tx.guard_rule(
      "a producer has at most 20 films",
      films.count_by(it => it.producer, tx.user_id) <= 20,
      message: "You have too many films.",
    )
  }
}
