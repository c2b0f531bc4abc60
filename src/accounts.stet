// Signing up, logging in and logging out.
import error
import server/account
import server/http { Anyone, NoLimit, Request, Response, SignedIn }
import server/members
import server/verbs { Verbs }
import ./state { database }

pub fn add_routes(edit router: http.Router<Text>) {
  router.write("POST /logout", log_out)

  // These hash a password, so they get a longer time limit.
  router.with(members.slow, group => {
    group.write("POST /join", join)
    group.write("POST /login", log_in)
  })
}

// The service sends no mail, so it can't know whose address a name is. Older accounts may have one.
pub fn looks_like_address(name: Str) -> Bool { name.contains("@") }

// What staff are told when they give such a name and it finds nobody.
pub const no_address: Literal =
  "an email address can't be used, so the person should sign up under a name without an @"

// server/members limits the rate of these two itself.
fn join(_: Anyone<NoLimit>, request: Request) -> Response {
  // `login_in` refuses an unreadable name as a login does, but would ask for a password first.
  name = account.text_in(request, "name") catch _ { members.login_in(request, "name").name }
  if looks_like_address(name) {
    fail error.bad_request(
      "Choose a name without an @, since an email address can't be used.",
      code: "bad_name",
    )
  }

  members.sign_up_by_name(request, database)
}

fn log_in(_: Anyone<NoLimit>, request: Request) -> Response {
  members.log_in_by_name(request, database)
}

fn log_out(caller: SignedIn<Text>, request: Request) -> Response {
  members.log_out(request, caller, database)
}
