// An empty PRODUCERS lets nobody start a film. A scene can't show that, since it takes an empty
// value as a request to unset the variable.
import exec
import settings
import web
import ./harness { Joined, must, start }

fn main() {
  url = settings.url("URL") else panic("URL isn't set")
  var api = web.Client { site: web.site(url) }
  server = start([exec.EnvVar { name: "PRODUCERS", value: "" }])
  token = api.post_json<Joined>("/join", `{"name":"pat","password":"a long password"}`).token
  api.auth = web.bearer_from_secret(copy token, url)

  reply = api.send("/films", web.Request { method: "POST", body: :json(`{"title":"Moon Fox"}`) })
  must(reply.status() == 403, "an empty list let someone start a film")
  must(exec.stop(server, :term, 10s) is :exited(0), "the server didn't stop cleanly")
}
