// These tests run the real server on a simulated network, disk and clock.
import server/access_test { Customer }
import server/request_search
import server/scenarios { TestClient, anonymous, as_user }

fn with_server(scene: fn()) { scenarios.run(main, scene) }

fn sign_up(name: Str) -> TestClient {
  as_user(name).with_login(anonymous().post("/join", "name={name}&password={name}+password", :form))
}

fn log_in(name: Str) -> TestClient {
  as_user(name)
    .with_login(anonymous().post("/login", "name={name}&password={name}+password", :form))
}

// ## Films

test "a member can start a film, and a stranger can't" with scenarios {
  with_server(() => {
    pat = sign_up("pat")
    expect pat.post("/films", `{"title":"Moon Fox"}`).text_at("title") == "Moon Fox"
    expect pat.post("/films", `{"title":" "}`).status() == 400
    expect anonymous().post("/films", `{"title":"Moon Fox"}`).status() == 401
  })
}

// ## Every route

fn set_up_customer(name: Str) -> Customer {
  (producer, spare) = (sign_up(name), log_in(name))
  Customer { people: [producer], leavers: [(spare, spare.new_request("POST", "/logout", ""))] }
}

test "each route keeps films apart" with scenarios {
  set_time_limit(5m)
  access_test.run(with_server, set_up_customer)
}

test "no sequence of requests breaks a rule" (seed: request_search.Seed) with scenarios {
  request_search.run(with_server, seed, set_up_customer)
}
