// The stored data, and the rules that every change to it has to follow.
import server/private_rows { Private }
import server/saved_state { Tx }
import server/store
import ./brief { Label }

pub data Film { title: Label }

// A film's `Private` row is owned by the film itself. Who produces it is kept outside that row,
// since it decides who may look inside.
pub data Production { producer: Text, film: Private<Film> }
pub data ProductionIndexes { producer: store.Index<Text> }

pub ProductionIndexes is store.Indexes<Text, Production> {
  fn add_keys(edit self, _film: Text, production: Production) { @producer.add(production.producer) }
}

pub type State {
  pub films: store.Table<Text, Production, store.InMemory, ProductionIndexes> = store.Table(),
}

pub State is store.Tables

pub const database = saved_state.Database<State>.new()

pub State is saved_state.Stored {
  keeps_members = true

  fn rules(before: State, after: State, edit tx: Tx) {
    State { films } = after  // A new table won't compile until it's listed here.

    keeps_producer = films.all_changes(before.films, (_, old_film, new_film) => {
      old_film is none and new_film?.producer == tx.user_id
    })

    tx.guard_rule("a film stays with the producer who started it", keeps_producer)

    tx.guard_rule(
      "a producer has at most 20 films",
      films.count_by(it => it.producer, tx.user_id) <= 20,
      message: "You have too many films.",
    )
  }
}
