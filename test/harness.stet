// What the scripts share.
import error
import exec
import io
import json { Json }
import settings
import tasks
import web

pub data Joined is Json { token: Text }

// Starts the server, and waits until it says that it's ready.
pub fn start(variables: [exec.EnvVar] = []) -> exec.Child {
  program = settings.program("PROGRAM") else panic("PROGRAM isn't set")
  options = exec.Start {
    output: :pipe,
    error: :inherit,
    settings: variables,
    overrides: exec.any_environment(),
  }

  :started(server) = exec.start(program, options) else panic("the server didn't start")
  if Exec.stream(server, :output)?.next() is none { panic("the server didn't start") }
  server
}

// Gives the server these files as its data.
pub fn restore(files: [(Str, [u8])]) {
  io.make_folders("data")
  for (name, contents) in files { io.save("data/{name}", contents) }
}

pub fn put(api: web.Client, path: Url, body: Str) {
  _ = api.request(path, web.Request { method: "PUT", body: :json(body) })
}

pub fn get(api: web.Client, path: Url) -> json.Doc {
  json.parse(api.request(path, web.Request { max_body: 64 << 20 }).body)
}

pub fn must(holds: Bool, what: Literal) {
  if not holds { panic(what) }
}

// ## The largest film

pub const credit_count = 10_000
const writers = 50

pub data Made is Json { id: Text }

// Calls `write` for each credit, several at a time so that they share the disk's syncs.
pub fn for_each_credit(write: concurrent fn(Int) -> Text fails error.Error) -> List<Text> {
  share = credit_count / writers
  tasks
    .map_index(writers, writer => List.filled_by(share, at => write(writer * share + at)))
    .flat_map(part => part)
}

// It has 200 characters, and most of them take four bytes.
pub fn longest_label(at: Int) -> Text { "𠮷".repeat(195) + at.zero_pad(5) }

pub fn release(api: web.Client, film: Str) {
  draft = get(api, "/films/{film}/territories/FR/draft")
  approval = json.object().put("fingerprint", draft.at("fingerprint").text())
  _ = api.post_json<json.Tree>("/films/{film}/territories/FR/releases", approval.finish())
}
