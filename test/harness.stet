// What the scripts share: running the built server, signing in, and calling a film's routes.
import exec
import io
import json
import settings
import web

pub fn must(holds: Bool, what: Literal) {
  if not holds { panic(what) }
}

// ## The server

pub type Server { child: exec.Child, variables: List<exec.EnvVar> }

// Runs a script against the server, which then has to stop cleanly.
pub fn with_server<E>(producers: Setting? = none, script: fn(edit Server) fails E) {
  var variables = List<exec.EnvVar>()
  if producers is some(value) { variables.push(exec.EnvVar { name: "PRODUCERS", value }) }

  var server = Server { child: start(variables), variables }
  script(edit server)
  must(exec.stop(server.child, :term, 10s) is :exited(0), "the server didn't stop cleanly")
}

// The same, for a server that starts on a copy of these files.
pub fn with_saved_data<E>(
  saved: [(Str, [u8])],
  producers: Setting? = none,
  script: fn(edit Server) fails E,
) {
  io.make_folders("data")
  for (name, contents) in saved { io.save("data/{name}", contents) }
  with_server(producers, script)
  io.remove_tree("data")
}

pub fn Server.kill_and_restart(edit self) {
  _ = exec.stop(@child, :kill, 0s)
  @child = start(@variables)
}

// Waits until the server says that it's ready.
fn start(variables: [exec.EnvVar]) -> exec.Child {
  program = settings.program("PROGRAM") else panic("PROGRAM isn't set")
  options = exec.Start {
    output: :pipe,
    error: :inherit,
    settings: variables,
    overrides: exec.any_environment(),
  }

  :started(child) = exec.start(program, options) else panic("the server didn't start")
  if Exec.stream(child, :output)?.next() is none { panic("the server didn't start") }
  child
}

// ## Clients

fn address() -> Url { settings.url("URL") else panic("URL isn't set") }

pub fn anonymous() -> web.Client { web.Client { site: web.site(address()) } }

const usual_password = "a long secret"

pub fn login_of(name: Str, password: Str = usual_password) -> Text {
  json.object().put("name", name).put("password", password).finish()
}

pub fn sign_up(name: Str) -> web.Client { signed_in("/join", login_of(name)) }

pub fn log_in(name: Str, password: Str = usual_password) -> web.Client {
  signed_in("/login", login_of(name, password))
}

fn signed_in(path: Url, login: Str) -> web.Client {
  token = post(anonymous(), path, login).at("token").text()
  web.Client { ..anonymous(), auth: web.bearer_from_secret(copy token, address()) }
}

// ## Requests

// Returns the reply whatever its status. The others here fail unless that's a 2xx.
pub fn send(
  api: web.Client,
  method: Str,
  path: Url,
  body: Str,
  timeout: Duration? = none,
) -> web.Response {
  request = web.Request { method, body: :json(body), timeout }
  :response(reply) = api.send(path, request) else panic("it got no reply")
  reply
}

pub fn get(api: web.Client, path: Url) -> json.Doc {
  json.parse(api.request(path, web.Request { max_body: 64 << 20 }).body)
}

pub fn post(api: web.Client, path: Url, body: Str) -> json.Doc {
  json.parse(api.post(path, :json(body)).body)
}

pub fn put(api: web.Client, path: Url, body: Str) {
  _ = api.request(path, web.Request { method: "PUT", body: :json(body) })
}

pub fn patch(api: web.Client, path: Url, body: Str) {
  _ = api.request(path, web.Request { method: "PATCH", body: :json(body) })
}

pub fn delete(api: web.Client, path: Url) {
  _ = api.request(path, web.Request { method: "DELETE" })
}

// ## A film

// `api` is signed in as its producer.
pub data Film { api: read web.Client, path: Url }

// The saved film with this title, or else the first.
pub fn find_film(api: web.Client, title: Str? = none) -> Film {
  from api

  films = get(api, "/films")
  found =
    films.at("films").items().filter(film => title is none or film.at("title").text() == title)
  Film { api, path: "/films/{found[0].at("id").text()}" }
}

pub fn Film.territory(self, code: Str) -> Url { "{@path}/territories/{code}" }

pub fn Film.allot(self, code: Str, frames: Int) {
  put(@api, @territory(code), json.object().put("frames", frames).finish())
}

pub fn Film.draft(self, code: Str) -> json.Doc { get(@api, "{@territory(code)}/draft") }

pub fn Film.read_release(self, code: Str, number: Int) -> json.Doc {
  get(@api, "{@territory(code)}/releases/{number}")
}

pub fn Film.ask_to_release(self, code: Str, fingerprint: Str, also: [Text] = []) -> web.Response {
  var approval = json.object().put("fingerprint", fingerprint), timeout: Duration? = none
  if not also.is_empty() {
    approval = approval.put("also", copy also)
    timeout = 10m  // for the largest film in 21 territories
  }

  send(@api, "POST", "{@territory(code)}/releases", approval.finish(), timeout)
}

// Releases today's draft, and returns the reply.
pub fn Film.release(self, code: Str, also: [Text] = []) -> json.Doc {
  reply = @ask_to_release(code, @draft(code).at("fingerprint").text(), also)
  if reply.status != 201 { panic("it wasn't released: {reply.status} {reply.text()}") }
  json.parse(reply.body)
}
