// The routes by which coordinators record what their studio's contracts say of a credit.
import error
import json { Json }
import server/http { Created, Request, Response, SignedIn }
import server/private_rows { Private, Reader }
import server/verbs { Verbs }
import ./access
import ./brief { Term }
import ./credits { Wanted }
import ./scope { Codes }
import ./state { Clause, database, open, State }
import ./territories

pub fn add_routes(edit router: http.Router<Text>) {
  router.read("GET /films/:film/conditions", list)
  router.write("POST /films/:film/conditions", create)
  router.write("DELETE /films/:film/conditions/:id", withdraw)
}

data Form is Json { credit: Text, term: Term, territories: Codes? = none }

pub data ConditionReply is Json {
  id: Text,
  studio: Text,
  credit: Text,
  term: Term,
  territories: Codes?,
}

pub fn reply_for(id: Str, clause: Clause) -> ConditionReply {
  Clause { studio, credit, term, territories: codes } = clause
  ConditionReply { id, studio, credit, term, territories: codes }
}

data ConditionsReply is Json { conditions: List<ConditionReply>, next: Text? }

fn list(caller: SignedIn<Text>, request: Request, film: Str, wanted: Wanted) -> ConditionsReply {
  database.read(request, state => {
    reader = access.reading(state, caller, film).reader
    page = state.conditions.all()
      .under(film)
      .page(wanted.from, wanted.limit, ((_, id), row) => { some(reply_for(id, open(row, reader))) })

    ConditionsReply { conditions: page.items, next: page.next }
  })
}

// A condition that conflicts with others is still recorded, since the contract has been signed.
// The draft explains the conflict.
fn create(caller: SignedIn<Text>, request: Request, film: Str, form: Form) -> Response {
  database.write(request, caller, (state, tx) => {
    insider = access.writing(state, tx, film)
    studio = insider.own_studio()
    validate(state, insider.reader, form)

    id = tx.new_id()
    clause = Clause { studio, credit: form.credit, term: form.term, territories: form.territories }
    state.conditions.insert((film, id), Private(film, clause))
    Created(reply_for(id, clause)).respond()
  })
}

fn validate(state: State, reader: Reader, form: Form) {
  film = reader.owner
  row = error.check_field("credit", state.credits.get((film, form.credit)), "isn't a credit")
  if form.term.other() is some(other) {
    _ = error.check_field("term.other", state.credits.get((film, other)), "isn't a credit")
    error.check(
      other != form.credit,
      "A credit can't be compared with itself.",
      code: "same_credit",
    )
  }

  territories.must_exist(state, film, form.territories)
  if form.territories is some(codes) {
    credited = open(row, reader).territories
    is_credited = codes.all(code => scope.includes(credited, code))
    error.check(is_credited, "The credit isn't shown in that territory.", code: "not_credited")
  }
}

fn withdraw(caller: SignedIn<Text>, request: Request, film: Str, id: Str) -> Response {
  database.write(request, caller, (state, tx) => {
    insider = access.writing(state, tx, film)
    clause = open(error.found(state.conditions.get((film, id))), insider.reader)
    insider.must_coordinate(clause.studio)
    state.conditions.remove((film, id))
    http.empty(204)
  })
}
