// The routes for films.
import json { Json }
import server/http { Created, Request, Response, SignedIn }
import server/private_rows { Private }
import server/verbs { Verbs }
import ./brief { Label }
import ./state { database, Film, Production }

pub fn add_routes(edit router: http.Router<Text>) { router.write("POST /films", create) }

data NewFilm is Json { title: Label }
data FilmReply is Json { id: Text, title: Text }

fn create(caller: SignedIn<Text>, request: Request, new: NewFilm) -> Response {
  database.write(request, caller, (state, tx) => {
    id = tx.new_id()
    film = Private(id, Film { title: new.title })
    state.films.insert(id, Production { producer: tx.user_id, film })
    Created(FilmReply { id, title: new.title }).respond()
  })
}
