// Who may do what. Handlers don't test the caller themselves, and can only look inside a film's
// rows with what they get here.
import error
import server/http { SignedIn }
import server/private_rows { Reader }
import server/saved_state { Tx }
import ./producers
import ./state { Clause, Entry, open, State }

// ## The producer and the coordinators

pub fn must_be_listed_producer(tx: Tx) {
  if not producers.include(tx) {
    fail error.forbidden("This account may not start a film.", code: "not_producer")
  }
}

// The film's producer or one of its coordinators, who may read all of its rows.
pub check Insider { pub readonly reader: Reader, is_producer: Bool, studio: Text? }

spec fn is_insider(state: State, member: Str, film: Str) -> Bool {
  state.films.row(film)?.producer == member or state.seats.row((film, member)) is not none
}

pub fn reading(state: State, caller: SignedIn<Text>, film: Str) -> Insider {
  claim if succeeds { is_insider(state, caller.id, result.reader.owner) }

  admit(state, caller.id, film)
}

pub fn writing(state: State, tx: Tx, film: Str) -> Insider {
  claim if succeeds { is_insider(state, tx.user_id, result.reader.owner) }

  admit(state, tx.user_id, film)
}

// Anyone else gets 404, as if there were no such film.
fn admit(state: State, member: Str, film: Str) -> Insider {
  claim succeeds == is_insider(state, member, film)
  claim if succeeds { result.reader.owner == film }

  (is_producer, studio) = (state.is_producer(film, member), state.studio_of(film, member))
  if not is_producer and studio is none { fail error.not_found() }
  Insider { reader: private_rows.read_as(film), is_producer, studio }
}

pub fn Insider.must_produce(self) {
  if not @is_producer {
    fail error.forbidden("Only the producer may do that.", code: "not_producer")
  }
}

// The studio in whose name a coordinator makes promises.
pub fn Insider.own_studio(self) -> Text {
  @studio else fail error.forbidden("Only a coordinator may do that.", code: "not_coordinator")
}

pub fn Insider.must_coordinate(self, studio: Str) {
  if @own_studio() != studio {
    fail error.forbidden("Another studio promised that.", code: "other_studio")
  }
}

// ## Contributors
// A contributor never gets a Reader, but only their own rows.

// A credit, and the conditions on it with their ids.
pub data OwnCredit { id: Text, entry: Entry, clauses: List<(Text, Clause)> }

spec fn is_own(state: State, member: Str, film: Str, id: Str) -> Bool {
  state.credits.row((film, id)) is some(row)
    and row.read(private_rows.read_as(row.owner))?.contributor?.id == member
}

spec fn are_just_those_on(
  state: State,
  reader: Reader,
  credit: Str,
  clauses: [(Text, Clause)],
) -> Bool {
  every (id, clause) in clauses {
    state.clause(reader, id) == clause and clause.credit == credit
  }
    and every id: Text {
      if state.clause(reader, id)?.credit == credit {
        any (listed, _) in clauses { listed == id }
      }
    }
}

pub fn own_credits(state: State, caller: SignedIn<Text>, film: Str) -> List<OwnCredit> {
  spec rows_of_film = private_rows.read_as(film)
  claim every own in result { own.entry.contributor?.id == caller.id }
  claim every own in result { state.entry(rows_of_film, own.id) == own.entry }
  claim every own in result { are_just_those_on(state, rows_of_film, own.id, own.clauses) }
  claim every id: Text {
    if is_own(state, caller.id, film, id) {
      any own in result { own.id == id }
    }
  }

  reader = private_rows.read_as(film)
  rows = state.credits.all_with_key(it => it.contributor, (caller.id, film)).to_list()
  prove every id: Text {
    if is_own(state, caller.id, film, id) {
      any (key, _) in rows { key.1 == id }
    }
  }

  found = rows.map((((_, id), row)) => {
    OwnCredit { id, entry: open(row, reader), clauses: clauses_on(state, reader, id) }
  })

  prove every i in 0..rows.size { found[i].id == rows[i].0.1 }
  found
}

fn clauses_on(state: State, reader: Reader, credit: Str) -> List<(Text, Clause)> {
  claim are_just_those_on(state, reader, credit, result)

  rows = state.conditions.all_with_key(it => it.credit, (reader.owner, credit)).to_list()
  prove every (key, row) in rows { key.0 == reader.owner and state.conditions.row(key) == row }
  prove every (_, row) in rows {
    if row.read(reader) is some(clause) { clause.credit == credit }
  }

  prove every id: Text {
    if state.clause(reader, id)?.credit == credit {
      any (key, _) in rows { key.1 == id }
    }
  }

  clauses = rows.map((((_, id), row)) => (copy id, open(row, reader)))
  prove every i in 0..rows.size {
    clauses[i].0 == rows[i].0.1 and rows[i].1.read(reader) == clauses[i].1
  }

  clauses
}

// Returns none unless the credit is that of whoever is making the change.
pub fn own_entry(state: State, tx: Tx, film: Str, id: Str) -> Entry? {
  spec rows_of_film = private_rows.read_as(film)
  claim (result is not none) == is_own(state, tx.user_id, film, id)
  claim if result is not none { identical(result, state.entry(rows_of_film, id)) }

  entry = open(try state.credits.get((film, id)), private_rows.read_as(film))
  if entry.contributor?.id == tx.user_id { entry } else { none }
}

// ## Everyone

spec fn has_part(state: State, member: Str, film: Str) -> Bool {
  is_insider(state, member, film) or any id: Text { is_own(state, member, film, id) }
}

// The ids of the films that the caller has a part in.
pub fn films_of(state: State, caller: SignedIn<Text>) -> List<Text> {
  claim every film in result { has_part(state, caller.id, film) }

  produced = state.films.all_with_key(it => it.producer, caller.id).keys()
  seats = state.seats.all_with_key(it => it.member, caller.id).keys()
  credits = state.credits.all_by(it => it.contributor).under(caller.id).keys()
  prove every key in seats { has_part(state, caller.id, key.0) }
  prove every key in credits { is_own(state, caller.id, key.0, key.1) }
  prove every key in credits { has_part(state, caller.id, key.0) }
  ids = produced + (seats + credits).map(key => key.0)
  Set.of(ids).keys().sorted()
}
