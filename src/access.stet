// Who may do what. Handlers don't test the caller themselves, and can only look inside a film's
// rows with what they get here.
import error
import server/http { SignedIn }
import server/private_rows { Reader }
import server/saved_state { Tx }
import ./state { Clause, Entry, open, State }

// ## The producer and the coordinators

// The film's producer or one of its coordinators, who may read all of its rows.
pub check Insider { pub readonly reader: Reader, is_producer: Bool, studio: Text? }

spec fn is_insider(state: State, member: Str, film: Str) -> Bool {
  state.films.row(film)?.producer == member or state.seats.row((film, member)) is not none
}

pub fn reading(state: State, caller: SignedIn<Text>, film: Str) -> Insider {
  claim if succeeds { is_insider(state, caller.id, result.reader.owner) }

  admit(state, caller.id, film)
}

pub fn writing(state: State, tx: Tx, film: Str) -> Insider {
  claim if succeeds { is_insider(state, tx.user_id, result.reader.owner) }

  admit(state, tx.user_id, film)
}

// Anyone else gets 404, as if there were no such film.
fn admit(state: State, member: Str, film: Str) -> Insider {
  claim succeeds == is_insider(state, member, film)
  claim if succeeds { result.reader.owner == film }

  (is_producer, studio) = (state.is_producer(film, member), state.studio_of(film, member))
  if not is_producer and studio is none { fail error.not_found() }
  Insider { reader: private_rows.read_as(film), is_producer, studio }
}

pub fn Insider.must_produce(self) {
  if not @is_producer {
    fail error.forbidden("Only the producer may do that.", code: "not_producer")
  }
}

// The studio in whose name a coordinator makes promises.
pub fn Insider.own_studio(self) -> Text {
  @studio else fail error.forbidden("Only a coordinator may do that.", code: "not_coordinator")
}

pub fn Insider.must_coordinate(self, studio: Str) {
  if @own_studio() != studio {
    fail error.forbidden("Another studio promised that.", code: "other_studio")
  }
}

// ## Contributors
// A contributor never gets a Reader, but only their own rows.

// A credit, and the conditions on it with their ids.
pub data OwnCredit { id: Text, entry: Entry, clauses: List<(Text, Clause)> }

pub fn own_credits(state: State, caller: SignedIn<Text>, film: Str) -> List<OwnCredit> {
  claim every own in result { own.entry.contributor?.id == caller.id }
  claim every own in result {
    every (_, clause) in own.clauses { clause.credit == own.id }
  }

  reader = private_rows.read_as(film)
  rows = state.credits.all_with_key(it => it.contributor, (caller.id, film)).to_list()
  rows.map((((_, id), row)) => {
    OwnCredit { id, entry: open(row, reader), clauses: clauses_on(state, reader, id) }
  })
}

fn clauses_on(state: State, reader: Reader, credit: Str) -> List<(Text, Clause)> {
  claim every (_, clause) in result { clause.credit == credit }

  rows = state.conditions.all_with_key(it => it.credit, (reader.owner, credit)).to_list()
  rows.map((((_, id), row)) => (copy id, open(row, reader)))
}

// Returns none unless the credit is that of whoever is making the change.
pub fn own_entry(state: State, tx: Tx, film: Str, id: Str) -> Entry? {
  claim if result is some(entry) { entry.contributor?.id == tx.user_id }

  entry = open(try state.credits.get((film, id)), private_rows.read_as(film))
  if entry.contributor?.id == tx.user_id { entry } else { none }
}

// ## Everyone

// The ids of the films that the caller has a part in.
pub fn films_of(state: State, caller: SignedIn<Text>) -> List<Text> {
  var ids = Set.of(state.films.all_with_key(it => it.producer, caller.id).keys())
  for (film, _) in state.seats.all_with_key(it => it.member, caller.id).keys() { ids.add(film) }
  for (film, _) in state.credits.all_by(it => it.contributor).under(caller.id).keys() {
    ids.add(film)
  }

  ids.keys().sorted()
}
