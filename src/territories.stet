// The routes for a film's territories.
import error
import json { Json }
import server/http { Request, Response, SignedIn }
import server/private_rows { Private }
import server/verbs { Verbs }
import ./access
import ./brief { Territory }
import ./scope { Code, Codes }
import ./state { database, open, State }

pub fn add_routes(edit router: http.Router<Text>) {
  router.read("GET /films/:film/territories", list)

  // allow(mass-assignment): the producer sets every field of a Territory
  router.write("PUT /films/:film/territories/:code", put)
}

data TerritoriesReply is Json { territories: Map<Text, Territory> }

fn list(caller: SignedIn<Text>, request: Request, film: Str) -> TerritoriesReply {
  database.read(request, state => {
    reader = access.reading(state, caller, film).reader
    rows = state.territories.all().under(film).to_list()
    TerritoriesReply { territories: Map.of(rows, (((_, code), row)) => (code, open(row, reader))) }
  })
}

fn put(
  caller: SignedIn<Text>,
  request: Request,
  film: Str,
  code: Code,
  territory: Territory,
) -> Response {
  database.write(request, caller, (state, tx) => {
    access.writing(state, tx, film).must_produce()
    state.territories.put((film, code), Private(film, territory))
    http.json_of(200, territory)
  })
}

// A misspelled code would silently leave a promise out of its edition.
pub fn must_exist(state: State, film: Str, scope: Codes?) {
  if scope is some(codes) and not codes.all(code => state.territories.has((film, code))) {
    fail error.bad_request("The film has no such territory.", code: "unknown_territory")
  }
}
