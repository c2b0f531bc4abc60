// The scenes here and in scenes/ run the real server on a simulated network, disk and clock. Each
// file there has one subject, and scenes/helpers.tests has what they share.
import json
import server/access_test { Customer }
import server/request_search
import server/scenarios { anonymous }
import ./departments { Department, RunningOrder }
import ./samples { before }
import ./scenes/helpers { approval_of, condition, credit_form, log_in, sign_up, spelled }

pub fn with_server(scene: fn()) { scenarios.run(main, scene) }

test "anyone may ask whether the server is up" with scenarios {
  with_server(() => { expect anonymous().get("/healthz").status() == 200 })
}

// ## Every route

fn set_up_customer(name: Str) -> Customer {
  (producer, spare) = (sign_up(name), log_in(name))
  (coordinator, leaver) = (sign_up("{name}-north"), sign_up("{name}-south"))
  contributor = sign_up("{name}-artist")
  made = producer.post("/films", json.object().put("title", "The {name}").finish())
  film = "/films/{made.text_at("id")}"
  _ = producer.put("{film}/coordinators/{name}-north", `{"studio":"North"}`)
  _ = producer.put("{film}/coordinators/{name}-south", `{"studio":"South"}`)
  for code in ["FR", "JP"] {
    _ = producer.put("{film}/territories/{code}", `{"frames":1000}`)
  }

  direction = Department { heading: "Led by {name}", roles: ["Director"] }
  _ = producer.put("{film}/running-order", json.encode(RunningOrder { departments: [direction] }))
  credit = credit_form("Ms {name}", "Director", contributor: "{name}-artist")
  id = coordinator.post("{film}/credits", credit).text_at("id")
  other = coordinator.post("{film}/credits", credit_form("Bo", "Painter")).text_at("id")
  _ = coordinator.post("{film}/conditions", condition(id, before(other), ["FR", "JP"]))
  _ = contributor.put("{film}/my-credits/{id}/proof", spelled("Ms {name}"))
  _ = producer.put("{film}/credits/{other}/waiver", spelled("Bo"))
  for code in ["FR", "JP"] {
    draft = producer.get("{film}/territories/{code}/draft")
    _ = producer.post("{film}/territories/{code}/releases", approval_of(draft))
  }

  Customer {
    people: [producer, coordinator, contributor],
    refused: [(contributor, "/films/:film/* except /films/:film/my-credits/*")],
    leavers: [
      (spare, spare.new_request("POST", "/logout", "")),
      (leaver, producer.new_request("DELETE", "{film}/coordinators/{name}-south", "")),
    ],
  }
}

test "each route keeps films apart" with scenarios {
  set_time_limit(5m)

  // Accounts belong to the service and not to a film, so any film may name any of them.
  access_test.run(with_server, set_up_customer, [
    :shared_input("PUT /films/:film/coordinators/:account", "account"),
    :shared_input("POST /films/:film/credits", "contributor"),
    :shared_input("PATCH /films/:film/credits/:id", "contributor"),
  ])
}

test "no sequence of requests breaks a rule" (seed: request_search.Seed) with scenarios {
  set_time_limit(120s)
  request_search.run(with_server, seed, set_up_customer)
}
