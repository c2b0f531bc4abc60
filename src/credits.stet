// The routes by which coordinators enter credits.
import error
import json { Json }
import server/http { Created, Request, Response, SignedIn }
import server/private_rows { Private }
import server/saved_state { Tx }
import server/verbs { Verbs }
import ./access
import ./accounts { looks_like_address, no_address }
import ./dependents
import ./roles
import ./scope { Codes }
import ./state { Account, database, Entry, open, Proof }
import ./territories
import ./text_rules { can_be_seen, Label }

pub fn add_routes(edit router: http.Router<Text>) {
  router.read("GET /films/:film/credits", list)
  router.write("POST /films/:film/credits", create)
  router.write("PATCH /films/:film/credits/:id", change)
  router.write("DELETE /films/:film/credits/:id", withdraw)
}

// What a coordinator may set. `contributor` is the name of an account.
data Form is Json {
  name: Label,
  surname: Label? = none,
  role: Label,
  contributor: Text? = none,
  territories: Codes? = none,
}

pub data CreditReply is Json {
  id: Text,
  studio: Text,
  name: Text,
  surname: Text?,
  role: Text,
  contributor: Text?,
  territories: Codes?,
  proof: Proof,
}

pub fn reply_for(id: Str, entry: Entry) -> CreditReply {
  Entry { studio, name, surname, role, contributor, territories: codes, proof } = entry
  CreditReply {
    id,
    studio,
    name,
    surname,
    role,
    contributor: contributor?.name,
    territories: codes,
    proof,
  }
}

type PageSize = Int where 1 <= it <= 1_000
pub data Wanted is http.Query { from: Text = "", limit: PageSize = 200 }
data CreditsReply is Json { credits: List<CreditReply>, next: Text? }

fn list(caller: SignedIn<Text>, request: Request, film: Str, wanted: Wanted) -> CreditsReply {
  database.read(request, state => {
    reader = access.reading(state, caller, film).reader
    page = state.credits.all()
      .under(film)
      .page(wanted.from, wanted.limit, ((_, id), row) => { some(reply_for(id, open(row, reader))) })

    CreditsReply { credits: page.items, next: page.next }
  })
}

fn create(caller: SignedIn<Text>, request: Request, film: Str, form: Form) -> Response {
  database.write(request, caller, (state, tx) => {
    studio = access.writing(state, tx, film).own_studio()
    territories.must_exist(state, film, form.territories)
    (id, entry) = (tx.new_id(), entry_from(form, studio, tx))
    state.credits.insert((film, id), Private(film, entry))
    Created(reply_for(id, entry)).respond()
  })
}

fn change(
  caller: SignedIn<Text>,
  request: Request,
  film: Str,
  id: Str,
  patch: http.Patch<Form>,
) -> Response {
  database.write(request, caller, (state, tx) => {
    insider = access.writing(state, tx, film)
    current = open(error.found(state.credits.get((film, id))), insider.reader)
    insider.must_coordinate(current.studio)

    form = patch.applied_to(form_of(current))
    territories.must_exist(state, film, form.territories)
    var entry = entry_from(form, current.studio, tx)
    if entry.name == current.name and entry.contributor == current.contributor {
      entry.proof = current.proof
    }

    roles.keep_places(edit state, insider.reader, id, current.role, entry.role)
    state.credits.put((film, id), Private(film, entry))
    if dependents.are_stranded(state, insider.reader, id, current.territories, entry.territories) {
      fail still_needed()
    }

    if dependents.lose_their_person(state, insider.reader, id, current, entry) {
      fail error.conflict("Another studio's condition depends on this credit's contributor.")
    }

    if dependents.lose_their_role(state, insider.reader, id, current, entry) {
      fail error.conflict("Another studio's condition depends on this credit's role.")
    }

    http.json_of(200, reply_for(id, entry))
  })
}

fn withdraw(caller: SignedIn<Text>, request: Request, film: Str, id: Str) -> Response {
  database.write(request, caller, (state, tx) => {
    insider = access.writing(state, tx, film)
    current = open(error.found(state.credits.get((film, id))), insider.reader)
    insider.must_coordinate(current.studio)
    roles.keep_places(edit state, insider.reader, id, current.role, none)
    state.credits.remove((film, id))
    if dependents.has_any(state, insider.reader, id) { fail still_needed() }
    http.empty(204)
  })
}

fn still_needed() -> error.Error {
  error.conflict("A condition depends on this credit. Withdraw that first.")
}

fn form_of(entry: Entry) -> Form {
  Entry { name, surname, role, contributor, territories: codes, .. } = entry
  Form { name, surname, role, contributor: contributor?.name, territories: codes }
}

fn entry_from(form: Form, studio: Str, tx: Tx) -> Entry {
  must_be_seen(form.name)
  must_be_seen(form.role)
  if form.surname is some(surname) { must_be_seen(surname) }

  var contributor: Account? = none
  if form.contributor is some(name) {
    why: Literal = if looks_like_address(name) { no_address } else { "isn't an account" }
    member = error.check_field("contributor", tx.members.by_name(name), why)
    contributor = Account { id: member.id, name: member.name }
  }

  Entry {
    studio,
    name: form.name,
    surname: form.surname,
    role: form.role,
    contributor,
    territories: form.territories,
  }
}

pub fn must_be_seen(label: Str) {
  error.check(can_be_seen(label), "A name or a role can't be invisible.", code: "invisible")
}
