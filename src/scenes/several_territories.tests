// Releasing more territories by `also`.
import tasks
import server/scenarios { power_loss, Reply, start }
import /src/main { with_server }
import /src/samples { before }
import ./helpers { approval_of, credit_form, Crew, roll_of, sign_up, spelled, start_film }

const trio: List<Text> = ["FR", "BE", "CH"]

// Gives the film those three, with the same credits, and returns the ids of Mia and Wes.
fn Crew.set_up_trio(self) -> (Text, Text) {
  for code in trio { @allot(code, 2_400) }
  (@enter_waived("Mia Ek", "Mixer"), @enter_waived("Wes Poe", "Writer"))
}

fn Crew.release_counts(self) -> List<Int> {
  trio.map(code => @pat.get(@releases_path(code)).int_at("releases.size"))
}

// A 409's error, and the territory that its message names, if it does.
fn refusal_of(reply: Reply) -> Text {
  expect reply.status() == 409
  named = trio.filter(code => reply.text_at("message").contains(code))
  ([reply.text_at("error")] + named).join(" ")
}

test "several territories are released at once, with one note and time" with scenarios {
  with_server(() => {
    crew = start_film()
    _ = crew.set_up_trio()
    reply = crew.release("FR", also: ["CH", "BE"], note: "Premiere")
    expect reply.status() == 201 and reply.int_at("number") == 1
    expect reply.json_at("also") == `[{"territory":"CH","number":1},{"territory":"BE","number":1}]`

    for _ in 0..2 {
      expect crew.release_counts() == [1, 1, 1]
      for code in trio {
        release = crew.read_release(code)
        expect release.int_at("edition.frames") == 132 and crew.is_current(code)
        expect release.text_at("note") == "Premiere"
        expect release.text_at("released_at") == reply.text_at("released_at")
      }

      power_loss()
      start([])
    }
  })
}

test "each territory gets its own next number and corrections" with scenarios {
  with_server(() => {
    crew = start_film()
    (mia, _) = crew.set_up_trio()
    alone = crew.release("BE")
    expect alone.status() == 201 and not alone.contains("also")

    crew.rename(mia, "Mia Eck")
    crew.waive(mia, "Mia Eck")
    reply = crew.release("FR", also: ["BE", "CH"])
    expect reply.int_at("number") == 1
    expect reply.json_at("also") == `[{"territory":"BE","number":2},{"territory":"CH","number":1}]`
    expect crew.read_release("BE", 2).json_at("corrections").replace(mia, "M")
      == `{"added":[],"removed":[],"changed":[{"was":{"id":"M","name":"Mia Ek","role":"Mixer"},`
        + `"now":{"id":"M","name":"Mia Eck","role":"Mixer"}}]}`
    expect roll_of(crew.read_release("BE")) == "Mia Ek, Wes Poe in 132"
      and not crew.is_current("BE")
  })
}

test "a territory that shows the same is released under its own settings and conditions"
    with scenarios {
  with_server(() => {
    crew = start_film()
    (mia, wes) = crew.set_up_trio()
    _ = crew.promise(crew.sam, mia, before(wes), ["CH"])
    crew.allot("BE", 131)
    expect refusal_of(crew.release("FR", also: ["CH", "BE"])) == "in_conflict BE"

    crew.allot("BE", 132)
    expect crew.release("FR", also: ["CH", "BE"]).status() == 201
    for code in trio {
      (release, draft) = (crew.read_release(code), crew.draft(code))
      expect release.json_at("edition") == draft.json_at("edition") and crew.is_current(code)
      expect approval_of(release) == approval_of(draft)
    }

    expect crew.read_release("BE").int_at("edition.allotted_frames") == 132
  })
}

test "a repeat gets the first reply, and releases nothing more" with scenarios {
  with_server(() => {
    crew = start_film()
    _ = crew.set_up_trio()
    pat = crew.pat.with_header("idempotency-key", "opening-night")
    body = approval_of(crew.draft("FR"), also: ["BE", "CH"])
    (first, second) =
      (pat.post(crew.releases_path("FR"), body), pat.post(crew.releases_path("FR"), body))
    expect first.status() == 201 and second.status() == 201 and first.body == second.body
    expect first.int_at("also.size") == 2 and crew.release_counts() == [1, 1, 1]
  })
}

// ## Skipping

test "a territory whose draft is its latest release is skipped" with scenarios {
  with_server(() => {
    crew = start_film()
    _ = crew.set_up_trio()
    expect crew.release("BE").status() == 201
    reply = crew.release("FR", also: ["BE", "CH"])
    expect reply.status() == 201 and reply.json_at("also") == `[{"territory":"CH","number":1}]`
    expect crew.release_counts() == [1, 1, 1]
  })
}

test "a territory with 100 releases is skipped, or refused in its turn" with scenarios {
  with_server(() => {
    crew = start_film()
    _ = crew.set_up_trio()
    crew.use_up_releases("BE")
    expect crew.release("FR", also: ["BE"]).json_at("also") == "[]"

    for code in ["FR", "BE"] { crew.allot(code, 2_000) }
    crew.allot("CH", 1)
    expect refusal_of(crew.release("FR", also: ["BE", "CH"])) == "conflict BE"
    expect refusal_of(crew.release("FR", also: ["CH", "BE"])) == "in_conflict CH"

    expect crew.release("BE", also: ["FR", "CH"]).body == crew.release("BE").body
    expect crew.release_counts() == [1, 100, 0]
  })
}

test "a released draft is skipped if a name awaits proof again, but not if one is doubled"
    with scenarios {
  with_server(() => {
    (crew, ann) = (start_film(), sign_up("ann"))
    _ = crew.set_up_trio()
    dubber = crew.enter(crew.nora, credit_form("Ann", "Mixer", territories: ["BE"]))
    crew.waive(dubber, "Ann")
    expect crew.release("BE").status() == 201

    expect crew.nora.patch("{crew.film}/credits/{dubber}", `{"contributor":"ann"}`).status() == 200
    expect refusal_of(crew.release("BE")) == "awaiting_proof"
    expect crew.release("FR", also: ["BE"]).json_at("also") == "[]"

    expect ann.put("{crew.film}/my-credits/{dubber}/proof", spelled("Mia Ek")).status() == 200
    crew.allot("FR", 2_000)
    expect refusal_of(crew.release("FR", also: ["BE"])) == "in_conflict BE"
    expect crew.release_counts() == [1, 1, 0]
  })
}

// ## Refusing

test "only the producer lists other territories, which are the film's, up to 20 and each once"
    with scenarios {
  with_server(() => {
    (crew, outsider) = (start_film(), sign_up("bo"))
    _ = crew.set_up_trio()
    many = List.filled_by(21, at => "T{at}")
    for code in many { crew.allot(code, 2_400) }
    for others in [["BE", "BE"], ["FR"], ["ZZ"], ["BE", "be"], many] {
      expect crew.release("FR", also: others).status() == 400
    }

    expect crew.release("FR", also: ["BE", "ZZ"]).text_at("error") == "unknown_territory"
    for code in ["BE", "ZZ"] {
      body = approval_of(crew.draft("FR"), also: [code])
      expect crew.nora.post(crew.releases_path("FR"), body).status() == 403
      expect outsider.post(crew.releases_path("FR"), body).status() == 404
    }

    expect crew.release_counts() == [0, 0, 0]
    expect crew.release("FR", also: many[..20]).int_at("also.size") == 20
  })
}

test "nothing is released along with a draft that's already released" with scenarios {
  with_server(() => {
    crew = start_film()
    _ = crew.set_up_trio()
    expect crew.release("FR", also: []).json_at("also") == "[]"
    expect refusal_of(crew.release("FR", also: ["BE"])) == "already_released"
    expect crew.release_counts() == [1, 0, 0]
  })
}

test "nothing is released along with a draft that has changed, or awaits proof" with scenarios {
  with_server(() => {
    crew = start_film()
    (mia, _) = crew.set_up_trio()
    stale = crew.draft("FR")
    crew.rename(mia, "Mia Eck")
    expect refusal_of(crew.release("FR", seen: stale, also: ["BE"])) == "draft_changed"
    expect refusal_of(crew.release("FR", also: ["BE"])) == "awaiting_proof"
    expect crew.release_counts() == [0, 0, 0]
  })
}

test "a conflict in one territory stops them all, and the refusal names it" with scenarios {
  with_server(() => {
    crew = start_film()
    (mia, wes) = crew.set_up_trio()
    for id in [mia, wes] { _ = crew.promise(crew.nora, id, :first, ["CH"]) }
    expect refusal_of(crew.release("FR", also: ["BE", "CH"])) == "in_conflict CH"
    expect crew.release_counts() == [0, 0, 0]

    expect crew.release("FR", also: ["BE"]).status() == 201
    expect crew.release_counts() == [1, 1, 0]
  })
}

test "a territory isn't released with anything on the screen that the producer didn't see"
    with scenarios {
  difference = each(0..4)
  with_server(() => {
    (crew, ann) = (start_film(), sign_up("ann"))
    (mia, wes) = crew.set_up_trio()
    match difference {
      0 => {
        dubber = credit_form("Ann", "Dubbing", contributor: "ann", territories: ["BE"])
        proof = "{crew.film}/my-credits/{crew.enter(crew.nora, dubber)}/proof"
        expect ann.put(proof, spelled("Buy Ann's Book")).status() == 200
      }
      1 => _ = crew.nora.patch("{crew.film}/credits/{mia}", `{"territories":["FR","CH"]}`)
      2 => _ = crew.promise(crew.sam, wes, before(mia), ["BE"])
      else => _ = crew.pat.put("{crew.film}/territories/BE", `{"frames":2400,"roll_row_frames":1}`)
    }

    expect refusal_of(crew.release("FR", also: ["CH", "BE"])) == "draft_changed BE"
    expect crew.release_counts() == [0, 0, 0]

    expect crew.release("BE").status() == 201
    expect crew.release("FR", also: ["CH", "BE"]).json_at("also")
      == `[{"territory":"CH","number":1}]`
  })
}

test "the refusal is that of the first territory that can't be released" with scenarios {
  with_server(() => {
    crew = start_film()
    _ = crew.set_up_trio()
    dubber = crew.enter(crew.nora, credit_form("Bea", "Dubbing", territories: ["BE"]))
    crew.allot("CH", 1)
    expect refusal_of(crew.release("FR", also: ["BE", "CH"])) == "awaiting_proof BE"
    expect refusal_of(crew.release("FR", also: ["CH", "BE"])) == "in_conflict CH"

    // That the producer hasn't seen BE's draft matters only once nothing else is wrong.
    crew.waive(dubber, "Bea")
    expect refusal_of(crew.release("FR", also: ["BE", "CH"])) == "in_conflict CH"

    crew.allot("CH", 2_400)
    expect crew.nora.patch("{crew.film}/credits/{dubber}", `{"territories":["BE","CH"]}`).status()
      == 200
    expect refusal_of(crew.release("FR", also: ["CH", "BE"])) == "draft_changed CH"
    expect crew.release_counts() == [0, 0, 0]
  })
}

// ## Races and failures

test "two requests that overlap release no territory twice" with scenarios {
  with_server(() => {
    crew = start_film()
    _ = crew.set_up_trio()
    draft = crew.draft("FR")
    replies = simulate(only: [], () => tasks.map_index(2, turn => {
      if turn == 0 { return crew.release("FR", seen: draft, also: ["BE"]) }

      crew.release("BE", seen: draft, also: ["CH"])
    }))

    if replies[0].int_at("also.size") == 1 {
      expect refusal_of(replies[1]) == "already_released" and crew.release_counts() == [1, 1, 0]
    } else {
      expect replies[1].int_at("also.size") == 1 and crew.release_counts() == [1, 1, 1]
    }
  })
}

test "a condition in one territory comes after all of a request's releases, or stops them all"
    with scenarios {
  with_server(() => {
    crew = start_film()
    (mia, _) = crew.set_up_trio()
    body = approval_of(crew.draft("FR"), also: ["BE", "CH"])

    // Once the condition is acknowledged, the producer looks for the release.
    replies = simulate(only: [], () => tasks.map_index(2, turn => {
      if turn == 0 { return crew.pat.post(crew.releases_path("FR"), body) }
      _ = crew.promise(crew.sam, mia, :alone, ["CH"])
      crew.pat.get(crew.releases_path("FR"))
    }))

    if replies[1].int_at("releases.size") == 1 {
      expect replies[0].status() == 201 and crew.release_counts() == [1, 1, 1]
      expect crew.is_current("BE") and not crew.is_current("CH")
    } else {
      expect refusal_of(replies[0]) == "draft_changed CH" and crew.release_counts() == [0, 0, 0]
    }
  })
}

test "whatever fails, a request makes all of its releases or none" with scenarios {
  set_time_limit(5m)
  with_server(() => {
    crew = start_film()
    _ = crew.set_up_trio()
    draft = crew.draft("FR")
    (pat, body) = (
      crew.pat.with_header("idempotency-key", "opening-night"),
      approval_of(draft, also: ["BE", "CH"]),
    )
    reply = simulate(() => pat.post(crew.releases_path("FR"), body))
    counts = crew.release_counts()
    expect counts == [1, 1, 1] or (counts == [0, 0, 0] and reply.end is not :status(201))

    expect pat.post(crew.releases_path("FR"), body).int_at("also.size") == 2
    power_loss()
    start([])
    expect crew.release_counts() == [1, 1, 1]
    for code in trio {
      expect crew.read_release(code).json_at("edition") == draft.json_at("edition")
    }
  })
}
