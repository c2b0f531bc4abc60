// The scenes here and in scenes/ run the real server on a simulated network, disk and clock. Each
// file there has one subject, and scenes/helpers.tests has what they share.
import json
import tasks
import server/access_test { Customer }
import server/request_search
import server/scenarios { power_loss, Reply, start }
import ./departments { Department, RunningOrder }
import ./samples { before, min_frames }
import ./scenes/helpers {
  approval_of, condition, credit_form, Crew, log_in, paint_order, roll_of, sign_up, spelled,
  start_film, usual_order, usual_roll, UsualCredits,
}

pub fn with_server(scene: fn()) { scenarios.run(main, scene) }

// ## Releases

test "the producer releases the draft that they saw, once its names are proofed" with scenarios {
  with_server(() => {
    (crew, ann) = (start_film(), sign_up("ann"))
    id = crew.enter(crew.nora, credit_form("An", "Director", contributor: "ann"))
    _ = crew.enter(crew.nora, credit_form("Cy", "Dubbing", territories: ["JP"]))
    misspelled = crew.draft("FR")
    expect misspelled.text_at("awaiting_proof.0.id") == id
    expect crew.release("FR", seen: misspelled).text_at("error") == "awaiting_proof"

    _ = ann.put("{crew.film}/my-credits/{id}/proof", spelled("Ann"))
    expect crew.release("FR", seen: misspelled).text_at("error") == "draft_changed"

    draft = crew.draft("FR")
    expect crew.nora.post(crew.releases_path("FR"), approval_of(draft)).status() == 403
    expect crew.release("FR", seen: draft).int_at("number") == 1
    expect crew.release("FR", seen: draft).text_at("error") == "already_released"
    expect crew.read_release("FR").json_at("edition") == draft.json_at("edition")

    _ = crew.promise(crew.sam, id, min_frames(1_001))
    expect crew.release("FR", seen: draft).text_at("error") == "in_conflict"
    expect crew.read_release("FR").json_at("is_current") == "false"
  })
}

test "a correction that doubles a credit holds up the release, until a studio settles it"
    with scenarios {
  remedy = each(`{"contributor":"star"}`, `{"role":"Writer"}`)
  with_server(() => {
    (crew, bob, _) = (start_film(), sign_up("bob"), sign_up("star"))
    Crew { film, pat, nora, sam } = crew
    star = crew.enter(nora, credit_form("Star", "Director", contributor: "star"))
    his = crew.enter(sam, credit_form("star", "director", contributor: "bob"))
    as_namesakes = crew.draft("FR")

    // These lines are the same as before, so only the accounts show that they may be one person.
    _ = bob.put("{film}/my-credits/{his}/proof", spelled("Bob"))
    expect nora.patch("{film}/credits/{star}", `{"contributor":null}`).status() == 200
    expect bob.put("{film}/my-credits/{his}/proof", spelled("star")).status() == 200
    expect pat.put("{film}/credits/{star}/waiver", spelled("Star")).status() == 200
    expect crew.release("FR", seen: as_namesakes).text_at("error") == "in_conflict"

    doubled = crew.draft("FR")
    expect doubled.text_at("conflicts.0.kind") == "credited_twice"
    expect doubled.text_at("conflicts.0.credits.0.id") == star
    expect doubled.text_at("conflicts.0.credits.1.id") == his

    expect nora.patch("{film}/credits/{star}", remedy).status() == 200
    _ = pat.put("{film}/credits/{star}/waiver", spelled("Star"))
    expect crew.release("FR").status() == 201
  })
}

test "a later correction is a new release, and the first stays as it was" with scenarios {
  with_server(() => {
    (crew, ann) = (start_film(), sign_up("ann"))
    id = crew.enter(crew.nora, credit_form("Ann Lee", "Director", contributor: "ann"))
    _ = ann.put("{crew.film}/my-credits/{id}/proof", spelled("Ann Lee"))
    (bo, _) = (crew.enter_waived("Bo"), crew.enter_waived("Cy"))
    _ = crew.release("FR")
    first = crew.read_release("FR")
    expect first.json_at("is_current") == "true" and not first.contains("corrections")

    _ = ann.put("{crew.film}/my-credits/{id}/proof", spelled("Ann Li"))
    _ = crew.nora.delete("{crew.film}/credits/{bo}")
    di = crew.enter_waived("Di")
    draft = crew.draft("FR")
    expect crew.release("FR", seen: draft).int_at("number") == 2

    second = crew.read_release("FR", 2)
    expect second.json_at("corrections") == draft.json_at("corrections")
    expect second.json_at("corrections").replace(id, "A").replace(bo, "B").replace(di, "D")
      == `{"added":[{"id":"D","name":"Di","role":"Painter"}],`
        + `"removed":[{"id":"B","name":"Bo","role":"Painter"}],`
        + `"changed":[{"was":{"id":"A","name":"Ann Lee","role":"Director"},`
        + `"now":{"id":"A","name":"Ann Li","role":"Director"}}]}`

    expect crew.pat.get("{crew.releases_path("FR")}/1").body
      == first.body.replace(`"is_current":true`, `"is_current":false`)
  })
}

test "a release's note may be null" with scenarios {
  with_server(() => {
    crew = start_film()
    body = approval_of(crew.draft("FR")).replace("}", `,"note":null}`)
    reply = crew.pat.post(crew.releases_path("FR"), body)
    expect reply.status() == 201 and not reply.contains("note")
  })
}

test "a territory's 101st release is refused" with scenarios {
  with_server(() => {
    crew = start_film()
    crew.use_up_releases("FR")
    expect crew.release("FR").text_at("error") == "already_released"

    crew.allot("FR", 2_000)
    refusal = crew.release("FR")
    expect refusal.status() == 409
    expect refusal.body == `{"error":"conflict","message":"A territory may have 100 releases."}`
  })
}

// ## Several territories at once

const trio: List<Text> = ["FR", "BE", "CH"]

// Gives the film those three, with the same credits, and returns the ids of Mia and Wes.
fn Crew.set_up_trio(self) -> (Text, Text) {
  for code in trio { @allot(code, 2_400) }
  (@enter_waived("Mia Ek", "Mixer"), @enter_waived("Wes Poe", "Writer"))
}

fn Crew.release_counts(self) -> List<Int> {
  trio.map(code => @pat.get(@releases_path(code)).int_at("releases.size"))
}

// A 409's error, and the territory that its message names, if it does.
fn refusal_of(reply: Reply) -> Text {
  expect reply.status() == 409
  named = trio.filter(code => reply.text_at("message").contains(code))
  ([reply.text_at("error")] + named).join(" ")
}

test "several territories are released at once, with one note and time" with scenarios {
  with_server(() => {
    crew = start_film()
    _ = crew.set_up_trio()
    reply = crew.release("FR", also: ["CH", "BE"], note: "Premiere")
    expect reply.status() == 201 and reply.int_at("number") == 1
    expect reply.json_at("also") == `[{"territory":"CH","number":1},{"territory":"BE","number":1}]`

    for _ in 0..2 {
      expect crew.release_counts() == [1, 1, 1]
      for code in trio {
        release = crew.read_release(code)
        expect release.int_at("edition.frames") == 132 and crew.is_current(code)
        expect release.text_at("note") == "Premiere"
        expect release.text_at("released_at") == reply.text_at("released_at")
      }

      power_loss()
      start([])
    }
  })
}

test "each territory gets its own next number and corrections" with scenarios {
  with_server(() => {
    crew = start_film()
    (mia, _) = crew.set_up_trio()
    alone = crew.release("BE")
    expect alone.status() == 201 and not alone.contains("also")

    crew.rename(mia, "Mia Eck")
    crew.waive(mia, "Mia Eck")
    reply = crew.release("FR", also: ["BE", "CH"])
    expect reply.int_at("number") == 1
    expect reply.json_at("also") == `[{"territory":"BE","number":2},{"territory":"CH","number":1}]`
    expect crew.read_release("BE", 2).json_at("corrections").replace(mia, "M")
      == `{"added":[],"removed":[],"changed":[{"was":{"id":"M","name":"Mia Ek","role":"Mixer"},`
        + `"now":{"id":"M","name":"Mia Eck","role":"Mixer"}}]}`
    expect roll_of(crew.read_release("BE")) == "Mia Ek, Wes Poe in 132"
      and not crew.is_current("BE")
  })
}

test "a territory whose draft is its latest release is skipped" with scenarios {
  with_server(() => {
    crew = start_film()
    _ = crew.set_up_trio()
    expect crew.release("BE").status() == 201
    reply = crew.release("FR", also: ["BE", "CH"])
    expect reply.status() == 201 and reply.json_at("also") == `[{"territory":"CH","number":1}]`
    expect crew.release_counts() == [1, 1, 1]
  })
}

test "nothing is released along with a draft that's already released" with scenarios {
  with_server(() => {
    crew = start_film()
    _ = crew.set_up_trio()
    expect crew.release("FR", also: []).json_at("also") == "[]"
    expect refusal_of(crew.release("FR", also: ["BE"])) == "already_released"
    expect crew.release_counts() == [1, 0, 0]
  })
}

test "a conflict in one territory stops them all, and the refusal names it" with scenarios {
  with_server(() => {
    crew = start_film()
    (mia, wes) = crew.set_up_trio()
    for id in [mia, wes] { _ = crew.promise(crew.nora, id, :first, ["CH"]) }
    expect refusal_of(crew.release("FR", also: ["BE", "CH"])) == "in_conflict CH"
    expect crew.release_counts() == [0, 0, 0]

    expect crew.release("FR", also: ["BE"]).status() == 201
    expect crew.release_counts() == [1, 1, 0]
  })
}

test "nothing is released along with a draft that has changed, or awaits proof" with scenarios {
  with_server(() => {
    crew = start_film()
    (mia, _) = crew.set_up_trio()
    stale = crew.draft("FR")
    crew.rename(mia, "Mia Eck")
    expect refusal_of(crew.release("FR", seen: stale, also: ["BE"])) == "draft_changed"
    expect refusal_of(crew.release("FR", also: ["BE"])) == "awaiting_proof"
    expect crew.release_counts() == [0, 0, 0]
  })
}

test "only the producer lists other territories, which are the film's, up to 20 and each once"
    with scenarios {
  with_server(() => {
    (crew, outsider) = (start_film(), sign_up("bo"))
    _ = crew.set_up_trio()
    many = List.filled_by(21, at => "T{at}")
    for code in many { crew.allot(code, 2_400) }
    for others in [["BE", "BE"], ["FR"], ["ZZ"], ["BE", "be"], many] {
      expect crew.release("FR", also: others).status() == 400
    }

    expect crew.release("FR", also: ["BE", "ZZ"]).text_at("error") == "unknown_territory"
    for code in ["BE", "ZZ"] {
      body = approval_of(crew.draft("FR"), also: [code])
      expect crew.nora.post(crew.releases_path("FR"), body).status() == 403
      expect outsider.post(crew.releases_path("FR"), body).status() == 404
    }

    expect crew.release_counts() == [0, 0, 0]
    expect crew.release("FR", also: many[..20]).int_at("also.size") == 20
  })
}

test "a repeat gets the first reply, and releases nothing more" with scenarios {
  with_server(() => {
    crew = start_film()
    _ = crew.set_up_trio()
    pat = crew.pat.with_header("idempotency-key", "opening-night")
    body = approval_of(crew.draft("FR"), also: ["BE", "CH"])
    (first, second) =
      (pat.post(crew.releases_path("FR"), body), pat.post(crew.releases_path("FR"), body))
    expect first.status() == 201 and second.status() == 201 and first.body == second.body
    expect first.int_at("also.size") == 2 and crew.release_counts() == [1, 1, 1]
  })
}

test "a territory isn't released with anything on the screen that the producer didn't see"
    with scenarios {
  difference = each(0..4)
  with_server(() => {
    (crew, ann) = (start_film(), sign_up("ann"))
    (mia, wes) = crew.set_up_trio()
    match difference {
      0 => {
        dubber = credit_form("Ann", "Dubbing", contributor: "ann", territories: ["BE"])
        proof = "{crew.film}/my-credits/{crew.enter(crew.nora, dubber)}/proof"
        expect ann.put(proof, spelled("Buy Ann's Book")).status() == 200
      }
      1 => _ = crew.nora.patch("{crew.film}/credits/{mia}", `{"territories":["FR","CH"]}`)
      2 => _ = crew.promise(crew.sam, wes, before(mia), ["BE"])
      else => _ = crew.pat.put("{crew.film}/territories/BE", `{"frames":2400,"roll_row_frames":1}`)
    }

    expect refusal_of(crew.release("FR", also: ["CH", "BE"])) == "draft_changed BE"
    expect crew.release_counts() == [0, 0, 0]

    expect crew.release("BE").status() == 201
    expect crew.release("FR", also: ["CH", "BE"]).json_at("also")
      == `[{"territory":"CH","number":1}]`
  })
}

test "a territory that shows the same is released under its own settings and conditions"
    with scenarios {
  with_server(() => {
    crew = start_film()
    (mia, wes) = crew.set_up_trio()
    _ = crew.promise(crew.sam, mia, before(wes), ["CH"])
    crew.allot("BE", 131)
    expect refusal_of(crew.release("FR", also: ["CH", "BE"])) == "in_conflict BE"

    crew.allot("BE", 132)
    expect crew.release("FR", also: ["CH", "BE"]).status() == 201
    for code in trio {
      (release, draft) = (crew.read_release(code), crew.draft(code))
      expect release.json_at("edition") == draft.json_at("edition") and crew.is_current(code)
      expect approval_of(release) == approval_of(draft)
    }

    expect crew.read_release("BE").int_at("edition.allotted_frames") == 132
  })
}

test "the refusal is that of the first territory that can't be released" with scenarios {
  with_server(() => {
    crew = start_film()
    _ = crew.set_up_trio()
    dubber = crew.enter(crew.nora, credit_form("Bea", "Dubbing", territories: ["BE"]))
    crew.allot("CH", 1)
    expect refusal_of(crew.release("FR", also: ["BE", "CH"])) == "awaiting_proof BE"
    expect refusal_of(crew.release("FR", also: ["CH", "BE"])) == "in_conflict CH"

    // That the producer hasn't seen BE's draft matters only once nothing else is wrong.
    crew.waive(dubber, "Bea")
    expect refusal_of(crew.release("FR", also: ["BE", "CH"])) == "in_conflict CH"

    crew.allot("CH", 2_400)
    expect crew.nora.patch("{crew.film}/credits/{dubber}", `{"territories":["BE","CH"]}`).status()
      == 200
    expect refusal_of(crew.release("FR", also: ["CH", "BE"])) == "draft_changed CH"
    expect crew.release_counts() == [0, 0, 0]
  })
}

test "a territory with 100 releases is skipped, or refused in its turn" with scenarios {
  with_server(() => {
    crew = start_film()
    _ = crew.set_up_trio()
    crew.use_up_releases("BE")
    expect crew.release("FR", also: ["BE"]).json_at("also") == "[]"

    for code in ["FR", "BE"] { crew.allot(code, 2_000) }
    crew.allot("CH", 1)
    expect refusal_of(crew.release("FR", also: ["BE", "CH"])) == "conflict BE"
    expect refusal_of(crew.release("FR", also: ["CH", "BE"])) == "in_conflict CH"

    expect crew.release("BE", also: ["FR", "CH"]).body == crew.release("BE").body
    expect crew.release_counts() == [1, 100, 0]
  })
}

test "a released draft is skipped if a name awaits proof again, but not if one is doubled"
    with scenarios {
  with_server(() => {
    (crew, ann) = (start_film(), sign_up("ann"))
    _ = crew.set_up_trio()
    dubber = crew.enter(crew.nora, credit_form("Ann", "Mixer", territories: ["BE"]))
    crew.waive(dubber, "Ann")
    expect crew.release("BE").status() == 201

    expect crew.nora.patch("{crew.film}/credits/{dubber}", `{"contributor":"ann"}`).status() == 200
    expect refusal_of(crew.release("BE")) == "awaiting_proof"
    expect crew.release("FR", also: ["BE"]).json_at("also") == "[]"

    expect ann.put("{crew.film}/my-credits/{dubber}/proof", spelled("Mia Ek")).status() == 200
    crew.allot("FR", 2_000)
    expect refusal_of(crew.release("FR", also: ["BE"])) == "in_conflict BE"
    expect crew.release_counts() == [1, 1, 0]
  })
}

// ## The running order

test "a release keeps its headings, and is out of date just where one that's shown changes"
    with scenarios {
  with_server(() => {
    crew = start_film()
    mia = crew.enter_usual().mia
    _ = crew.nora.patch("{crew.film}/credits/{mia}", `{"territories":["FR"]}`)
    crew.set_order(usual_order)
    (france, japan) = (crew.draft("FR"), crew.draft("JP"))
    expect crew.release("FR", seen: france).status() == 201
    expect crew.release("JP", seen: japan).status() == 201
    expect roll_of(crew.read_release("JP"))
      == "[Story], Wes Poe, Sam Orr, [Additional Credits], Uma Li in 150"

    with_gaffer = usual_order.replace(`"Writer"`, `"Gaffer","Writer"`)
    crew.set_order(with_gaffer)
    for (code, draft) in [("FR", france), ("JP", japan)] {
      expect approval_of(crew.draft(code)) == approval_of(draft) and crew.is_current(code)
    }

    crew.set_order(with_gaffer.replace("Sound", "Audio"))
    for _ in 0..2 {
      expect crew.is_current("JP") and not crew.is_current("FR")
      expect roll_of(crew.read_release("FR")) == "{usual_roll} in 162"
      power_loss()
      start([])
    }

    stale = crew.release("FR", seen: france)
    expect stale.status() == 409 and stale.text_at("error") == "draft_changed"
    expect crew.release("FR").int_at("number") == 2 and crew.is_current("FR", 2)
    expect crew.read_release("FR", 2).json_at("corrections")
      == `{"added":[],"removed":[],"changed":[]}`
  })
}

test "a surname puts a release out of date just if it moves a name" with scenarios {
  with_server(() => {
    crew = start_film()
    crew.set_order(paint_order)
    (wang, cy) = (crew.enter_waived("Wang Wei"), crew.enter_waived("Cy Webb"))
    (draft, his) = (crew.draft("FR"), "{crew.film}/credits/{wang}")
    expect crew.release("FR", seen: draft).status() == 201

    expect crew.nora.patch(his, `{"surname":"Wong"}`).status() == 200
    expect crew.is_current("FR") and approval_of(crew.draft("FR")) == approval_of(draft)

    held = crew.promise(crew.sam, cy, before(wang))
    expect crew.nora.patch(his, `{"surname":"Wang"}`).status() == 200
    expect crew.is_current("FR") and approval_of(crew.draft("FR")) == approval_of(draft)

    _ = crew.sam.delete("{crew.film}/conditions/{held}")
    expect not crew.is_current("FR")
      and crew.release("FR", seen: draft).text_at("error") == "draft_changed"
    expect crew.release("FR").int_at("number") == 2 and crew.is_current("FR", 2)
  })
}

test "a release stays current when a condition is withdrawn, until the running order moves a name"
    with scenarios {
  with_server(() => {
    crew = start_film()
    UsualCredits { mia, sam, .. } = crew.enter_usual()
    crew.set_order(usual_order)
    splitter = crew.promise(crew.sam, mia, before(sam))
    expect crew.release("FR").status() == 201

    _ = crew.sam.delete("{crew.film}/conditions/{splitter}")
    power_loss()
    start([])
    crew.set_order(usual_order.replace("Director", "Gaffer"))
    expect crew.is_current("FR")

    crew.set_order(usual_order.replace(`"Writer","Story Artist"`, `"Story Artist","Writer"`))
    expect not crew.is_current("FR") and crew.release("FR").status() == 201
  })
}

// ## Races and failures

test "two releases that race with a new condition make one release at most" with scenarios {
  with_server(() => {
    crew = start_film()
    id = crew.enter_waived("Bo")
    draft = crew.draft("FR")
    replies = simulate(only: [], () => tasks.map_index(3, turn => {
      if turn == 0 {
        return crew.sam.post("{crew.film}/conditions", condition(id, :alone))
      }

      crew.release("FR", seen: draft)
    }))

    statuses = replies[1..].map(reply => reply.status()).sorted()
    expect replies[0].status() == 201 and (statuses == [201, 409] or statuses == [409, 409])
    expect crew.pat.get(crew.releases_path("FR")).int_at("releases.size")
      == statuses.count(status => status == 201)

    if statuses.has(201) {
      expect crew.read_release("FR").json_at("edition") == draft.json_at("edition")
    }
  })
}

test "a release that races with a new running order is in the order that's on record"
    with scenarios {
  (roles, moves_a_name) =
    each((`"Story Artist","Writer"`, true), (`"Writer","Gaffer","Story Artist"`, false))
  with_server(() => {
    crew = start_film()
    _ = crew.enter_usual()
    crew.set_order(usual_order)
    (draft, changed) = (crew.draft("FR"), usual_order.replace(`"Writer","Story Artist"`, roles))

    // Once the change is acknowledged, the producer looks for the release.
    replies = simulate(only: [], () => tasks.map_index(2, turn => {
      if turn == 0 { return crew.release("FR", seen: draft) }
      crew.set_order(changed)
      crew.pat.get(crew.releases_path("FR"))
    }))

    is_allowed = not moves_a_name or replies[1].int_at("releases.size") == 1
    expect replies[0].status() == if is_allowed { 201 } else { 409 }
    if is_allowed { expect crew.is_current("FR") != moves_a_name }
  })
}

test "whatever fails, an acknowledged release is kept and a retry doesn't make another"
    with scenarios {
  set_time_limit(5m)
  with_server(() => {
    crew = start_film()
    _ = crew.enter_waived("Bo")
    draft = crew.draft("FR")
    pat = crew.pat.with_header("idempotency-key", "opening-night")
    reply = simulate(() => pat.post(crew.releases_path("FR"), approval_of(draft)))
    if reply.end is :status(201) { expect crew.read_release("FR").status() == 200 }

    expect pat.post(crew.releases_path("FR"), approval_of(draft)).int_at("number") == 1
    power_loss()
    start([])
    expect crew.pat.get(crew.releases_path("FR")).int_at("releases.size") == 1
    expect crew.read_release("FR").json_at("edition") == draft.json_at("edition")
  })
}

test "two requests that overlap release no territory twice" with scenarios {
  with_server(() => {
    crew = start_film()
    _ = crew.set_up_trio()
    draft = crew.draft("FR")
    replies = simulate(only: [], () => tasks.map_index(2, turn => {
      if turn == 0 { return crew.release("FR", seen: draft, also: ["BE"]) }

      crew.release("BE", seen: draft, also: ["CH"])
    }))

    if replies[0].int_at("also.size") == 1 {
      expect refusal_of(replies[1]) == "already_released" and crew.release_counts() == [1, 1, 0]
    } else {
      expect replies[1].int_at("also.size") == 1 and crew.release_counts() == [1, 1, 1]
    }
  })
}

test "a condition in one territory comes after all of a request's releases, or stops them all"
    with scenarios {
  with_server(() => {
    crew = start_film()
    (mia, _) = crew.set_up_trio()
    body = approval_of(crew.draft("FR"), also: ["BE", "CH"])

    // Once the condition is acknowledged, the producer looks for the release.
    replies = simulate(only: [], () => tasks.map_index(2, turn => {
      if turn == 0 { return crew.pat.post(crew.releases_path("FR"), body) }
      _ = crew.promise(crew.sam, mia, :alone, ["CH"])
      crew.pat.get(crew.releases_path("FR"))
    }))

    if replies[1].int_at("releases.size") == 1 {
      expect replies[0].status() == 201 and crew.release_counts() == [1, 1, 1]
      expect crew.is_current("BE") and not crew.is_current("CH")
    } else {
      expect refusal_of(replies[0]) == "draft_changed CH" and crew.release_counts() == [0, 0, 0]
    }
  })
}

test "whatever fails, a request makes all of its releases or none" with scenarios {
  set_time_limit(5m)
  with_server(() => {
    crew = start_film()
    _ = crew.set_up_trio()
    draft = crew.draft("FR")
    (pat, body) = (
      crew.pat.with_header("idempotency-key", "opening-night"),
      approval_of(draft, also: ["BE", "CH"]),
    )
    reply = simulate(() => pat.post(crew.releases_path("FR"), body))
    counts = crew.release_counts()
    expect counts == [1, 1, 1] or (counts == [0, 0, 0] and reply.end is not :status(201))

    expect pat.post(crew.releases_path("FR"), body).int_at("also.size") == 2
    power_loss()
    start([])
    expect crew.release_counts() == [1, 1, 1]
    for code in trio {
      expect crew.read_release(code).json_at("edition") == draft.json_at("edition")
    }
  })
}

// ## Every route

fn set_up_customer(name: Str) -> Customer {
  (producer, spare) = (sign_up(name), log_in(name))
  (coordinator, leaver) = (sign_up("{name}-north"), sign_up("{name}-south"))
  contributor = sign_up("{name}-artist")
  made = producer.post("/films", json.object().put("title", "The {name}").finish())
  film = "/films/{made.text_at("id")}"
  _ = producer.put("{film}/coordinators/{name}-north", `{"studio":"North"}`)
  _ = producer.put("{film}/coordinators/{name}-south", `{"studio":"South"}`)
  for code in ["FR", "JP"] {
    _ = producer.put("{film}/territories/{code}", `{"frames":1000}`)
  }

  direction = Department { heading: "Led by {name}", roles: ["Director"] }
  _ = producer.put("{film}/running-order", json.encode(RunningOrder { departments: [direction] }))
  credit = credit_form("Ms {name}", "Director", contributor: "{name}-artist")
  id = coordinator.post("{film}/credits", credit).text_at("id")
  other = coordinator.post("{film}/credits", credit_form("Bo", "Painter")).text_at("id")
  _ = coordinator.post("{film}/conditions", condition(id, before(other), ["FR", "JP"]))
  _ = contributor.put("{film}/my-credits/{id}/proof", spelled("Ms {name}"))
  _ = producer.put("{film}/credits/{other}/waiver", spelled("Bo"))
  for code in ["FR", "JP"] {
    draft = producer.get("{film}/territories/{code}/draft")
    _ = producer.post("{film}/territories/{code}/releases", approval_of(draft))
  }

  Customer {
    people: [producer, coordinator, contributor],
    refused: [(contributor, "/films/:film/* except /films/:film/my-credits/*")],
    leavers: [
      (spare, spare.new_request("POST", "/logout", "")),
      (leaver, producer.new_request("DELETE", "{film}/coordinators/{name}-south", "")),
    ],
  }
}

test "each route keeps films apart" with scenarios {
  set_time_limit(5m)

  // Accounts belong to the service and not to a film, so any film may name any of them.
  access_test.run(with_server, set_up_customer, [
    :shared_input("PUT /films/:film/coordinators/:account", "account"),
    :shared_input("POST /films/:film/credits", "contributor"),
    :shared_input("PATCH /films/:film/credits/:id", "contributor"),
  ])
}

test "no sequence of requests breaks a rule" (seed: request_search.Seed) with scenarios {
  set_time_limit(120s)
  request_search.run(with_server, seed, set_up_customer)
}
