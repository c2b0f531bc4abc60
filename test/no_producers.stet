// An empty PRODUCERS lets nobody start a film. A scene can't show that, since it takes an empty
// value as a request to unset the variable.
import ./harness { must, send, sign_up, with_server }

fn main() {
  with_server(producers: "", _ => {
    reply = send(sign_up("pat"), "POST", "/films", `{"title":"Moon Fox"}`)
    must(reply.status == 403, "an empty list let someone start a film")
  })
}
