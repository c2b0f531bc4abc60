// What the scripts share.
import exec
import io
import json { Json }
import settings
import web

pub data Joined is Json { token: Text }

// Starts the server, and waits until it says that it's ready.
pub fn start(variables: [exec.EnvVar] = []) -> exec.Child {
  program = settings.program("PROGRAM") else panic("PROGRAM isn't set")
  options = exec.Start {
    output: :pipe,
    error: :inherit,
    settings: variables,
    overrides: exec.any_environment(),
  }

  :started(server) = exec.start(program, options) else panic("the server didn't start")
  if Exec.stream(server, :output)?.next() is none { panic("the server didn't start") }
  server
}

// Gives the server these files as its data.
pub fn restore(files: [(Str, [u8])]) {
  io.make_folders("data")
  for (name, contents) in files { io.save("data/{name}", contents) }
}

pub fn put(api: web.Client, path: Url, body: Str) {
  _ = api.request(path, web.Request { method: "PUT", body: :json(body) })
}

pub fn get(api: web.Client, path: Url) -> json.Doc {
  json.parse(api.request(path, web.Request { max_body: 64 << 20 }).body)
}

pub fn must(holds: Bool, what: Literal) {
  if not holds { panic(what) }
}
