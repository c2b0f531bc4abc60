// The routes for films and their coordinators.
import error
import json { Json }
import server/http { Created, Request, Response, SignedIn }
import server/verbs { Verbs }
import ./access
import ./accounts { looks_like_address, no_address }
import ./state { database, Film, Seat }
import ./text_rules { UnmarkedLabel }

pub fn add_routes(edit router: http.Router<Text>) {
  router.write("POST /films", create)
  router.read("GET /films", list)
  router.read("GET /films/:film/coordinators", list_coordinators)
  router.write("PUT /films/:film/coordinators/:account", appoint)
  router.write("DELETE /films/:film/coordinators/:account", dismiss)
}

data NewFilm is Json { title: UnmarkedLabel }
data FilmReply is Json { id: Text, title: Text }
data FilmsReply is Json { films: List<FilmReply> }

fn create(caller: SignedIn<Text>, request: Request, form: http.Later<NewFilm>) -> Response {
  database.write(request, caller, (state, tx) => {
    access.must_be_listed_producer(tx)
    new = form.read()
    id = tx.new_id()
    state.films.insert(id, Film { title: new.title, producer: tx.user_id })
    Created(FilmReply { id, title: new.title }).respond()
  })
}

fn list(caller: SignedIn<Text>, request: Request) -> FilmsReply {
  database.read(request, state => {
    films = state.films.get_all(access.films_of(state, caller))
    FilmsReply { films: films.map(((id, film)) => FilmReply { id, title: film.title }) }
  })
}

data Appointment is Json { studio: UnmarkedLabel }
data CoordinatorReply is Json { account: Text, studio: Text }
data CoordinatorsReply is Json { coordinators: List<CoordinatorReply> }

fn reply_for(seat: Seat) -> CoordinatorReply {
  CoordinatorReply { account: seat.account, studio: seat.studio }
}

fn list_coordinators(caller: SignedIn<Text>, request: Request, film: Str) -> CoordinatorsReply {
  database.read(request, state => {
    _ = access.reading(state, caller, film)
    seats = state.seats.all().under(film).values()
    CoordinatorsReply { coordinators: seats.map(seat => reply_for(seat)) }
  })
}

fn appoint(
  caller: SignedIn<Text>,
  request: Request,
  film: Str,
  account: Str,
  appointment: Appointment,
) -> Response {
  database.write(request, caller, (state, tx) => {
    access.writing(state, tx, film).must_produce()
    named = tx.members.by_name(account)
    if named is none and looks_like_address(account) { fail error.not_found("{no_address}") }
    member = error.found(named)
    seat = Seat { account: member.name, studio: appointment.studio }
    state.seats.put((film, member.id), seat)
    http.json_of(200, reply_for(seat))
  })
}

fn dismiss(caller: SignedIn<Text>, request: Request, film: Str, account: Str) -> Response {
  database.write(request, caller, (state, tx) => {
    access.writing(state, tx, film).must_produce()
    member = error.found(tx.members.by_name(account))
    if not state.seats.has((film, member.id)) { fail error.not_found() }
    state.seats.remove((film, member.id))
    tx.withhold_stored_responses(member.id)
    http.empty(204)
  })
}
