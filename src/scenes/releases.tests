// Releasing one territory, and when a release goes out of date.
import tasks
import server/scenarios { power_loss, start }
import /src/main { with_server }
import /src/samples { before, min_frames }
import ./helpers {
  approval_of, condition, credit_form, Crew, paint_order, roll_of, sign_up, spelled, start_film,
  usual_order, usual_roll, UsualCredits,
}

test "the producer releases the draft that they saw, once its names are proofed" with scenarios {
  with_server(() => {
    (crew, ann) = (start_film(), sign_up("ann"))
    id = crew.enter(crew.nora, credit_form("An", "Director", contributor: "ann"))
    _ = crew.enter(crew.nora, credit_form("Cy", "Dubbing", territories: ["JP"]))
    misspelled = crew.draft("FR")
    expect misspelled.text_at("awaiting_proof.0.id") == id
    expect crew.release("FR", seen: misspelled).text_at("error") == "awaiting_proof"

    _ = ann.put("{crew.film}/my-credits/{id}/proof", spelled("Ann"))
    expect crew.release("FR", seen: misspelled).text_at("error") == "draft_changed"

    draft = crew.draft("FR")
    expect crew.nora.post(crew.releases_path("FR"), approval_of(draft)).status() == 403
    expect crew.release("FR", seen: draft).int_at("number") == 1
    expect crew.release("FR", seen: draft).text_at("error") == "already_released"
    expect crew.read_release("FR").json_at("edition") == draft.json_at("edition")

    _ = crew.promise(crew.sam, id, min_frames(1_001))
    expect crew.release("FR", seen: draft).text_at("error") == "in_conflict"
    expect crew.read_release("FR").json_at("is_current") == "false"
  })
}

test "a correction that doubles a credit holds up the release, until a studio settles it"
    with scenarios {
  remedy = each(`{"contributor":"star"}`, `{"role":"Writer"}`)
  with_server(() => {
    (crew, bob, _) = (start_film(), sign_up("bob"), sign_up("star"))
    Crew { film, pat, nora, sam } = crew
    star = crew.enter(nora, credit_form("Star", "Director", contributor: "star"))
    his = crew.enter(sam, credit_form("star", "director", contributor: "bob"))
    as_namesakes = crew.draft("FR")

    // These lines are the same as before, so only the accounts show that they may be one person.
    _ = bob.put("{film}/my-credits/{his}/proof", spelled("Bob"))
    expect nora.patch("{film}/credits/{star}", `{"contributor":null}`).status() == 200
    expect bob.put("{film}/my-credits/{his}/proof", spelled("star")).status() == 200
    expect pat.put("{film}/credits/{star}/waiver", spelled("Star")).status() == 200
    expect crew.release("FR", seen: as_namesakes).text_at("error") == "in_conflict"

    doubled = crew.draft("FR")
    expect doubled.text_at("conflicts.0.kind") == "credited_twice"
    expect doubled.text_at("conflicts.0.credits.0.id") == star
    expect doubled.text_at("conflicts.0.credits.1.id") == his

    expect nora.patch("{film}/credits/{star}", remedy).status() == 200
    _ = pat.put("{film}/credits/{star}/waiver", spelled("Star"))
    expect crew.release("FR").status() == 201
  })
}

test "a later correction is a new release, and the first stays as it was" with scenarios {
  with_server(() => {
    (crew, ann) = (start_film(), sign_up("ann"))
    id = crew.enter(crew.nora, credit_form("Ann Lee", "Director", contributor: "ann"))
    _ = ann.put("{crew.film}/my-credits/{id}/proof", spelled("Ann Lee"))
    (bo, _) = (crew.enter_waived("Bo"), crew.enter_waived("Cy"))
    _ = crew.release("FR")
    first = crew.read_release("FR")
    expect first.json_at("is_current") == "true" and not first.contains("corrections")

    _ = ann.put("{crew.film}/my-credits/{id}/proof", spelled("Ann Li"))
    _ = crew.nora.delete("{crew.film}/credits/{bo}")
    di = crew.enter_waived("Di")
    draft = crew.draft("FR")
    expect crew.release("FR", seen: draft).int_at("number") == 2

    second = crew.read_release("FR", 2)
    expect second.json_at("corrections") == draft.json_at("corrections")
    expect second.json_at("corrections").replace(id, "A").replace(bo, "B").replace(di, "D")
      == `{"added":[{"id":"D","name":"Di","role":"Painter"}],`
        + `"removed":[{"id":"B","name":"Bo","role":"Painter"}],`
        + `"changed":[{"was":{"id":"A","name":"Ann Lee","role":"Director"},`
        + `"now":{"id":"A","name":"Ann Li","role":"Director"}}]}`

    expect crew.pat.get("{crew.releases_path("FR")}/1").body
      == first.body.replace(`"is_current":true`, `"is_current":false`)
  })
}

test "a release's note may be null" with scenarios {
  with_server(() => {
    crew = start_film()
    body = approval_of(crew.draft("FR")).replace("}", `,"note":null}`)
    reply = crew.pat.post(crew.releases_path("FR"), body)
    expect reply.status() == 201 and not reply.contains("note")
  })
}

test "a territory's 101st release is refused" with scenarios {
  with_server(() => {
    crew = start_film()
    crew.use_up_releases("FR")
    expect crew.release("FR").text_at("error") == "already_released"

    crew.allot("FR", 2_000)
    refusal = crew.release("FR")
    expect refusal.status() == 409
    expect refusal.body == `{"error":"conflict","message":"A territory may have 100 releases."}`
  })
}

// ## A new running order or surname

test "a release keeps its headings, and is out of date just where one that's shown changes"
    with scenarios {
  with_server(() => {
    crew = start_film()
    mia = crew.enter_usual().mia
    _ = crew.nora.patch("{crew.film}/credits/{mia}", `{"territories":["FR"]}`)
    crew.set_order(usual_order)
    (france, japan) = (crew.draft("FR"), crew.draft("JP"))
    expect crew.release("FR", seen: france).status() == 201
    expect crew.release("JP", seen: japan).status() == 201
    expect roll_of(crew.read_release("JP"))
      == "[Story], Wes Poe, Sam Orr, [Additional Credits], Uma Li in 150"

    with_gaffer = usual_order.replace(`"Writer"`, `"Gaffer","Writer"`)
    crew.set_order(with_gaffer)
    for (code, draft) in [("FR", france), ("JP", japan)] {
      expect approval_of(crew.draft(code)) == approval_of(draft) and crew.is_current(code)
    }

    crew.set_order(with_gaffer.replace("Sound", "Audio"))
    for _ in 0..2 {
      expect crew.is_current("JP") and not crew.is_current("FR")
      expect roll_of(crew.read_release("FR")) == "{usual_roll} in 162"
      power_loss()
      start([])
    }

    stale = crew.release("FR", seen: france)
    expect stale.status() == 409 and stale.text_at("error") == "draft_changed"
    expect crew.release("FR").int_at("number") == 2 and crew.is_current("FR", 2)
    expect crew.read_release("FR", 2).json_at("corrections")
      == `{"added":[],"removed":[],"changed":[]}`
  })
}

test "a surname puts a release out of date just if it moves a name" with scenarios {
  with_server(() => {
    crew = start_film()
    crew.set_order(paint_order)
    (wang, cy) = (crew.enter_waived("Wang Wei"), crew.enter_waived("Cy Webb"))
    (draft, his) = (crew.draft("FR"), "{crew.film}/credits/{wang}")
    expect crew.release("FR", seen: draft).status() == 201

    expect crew.nora.patch(his, `{"surname":"Wong"}`).status() == 200
    expect crew.is_current("FR") and approval_of(crew.draft("FR")) == approval_of(draft)

    held = crew.promise(crew.sam, cy, before(wang))
    expect crew.nora.patch(his, `{"surname":"Wang"}`).status() == 200
    expect crew.is_current("FR") and approval_of(crew.draft("FR")) == approval_of(draft)

    _ = crew.sam.delete("{crew.film}/conditions/{held}")
    expect not crew.is_current("FR")
      and crew.release("FR", seen: draft).text_at("error") == "draft_changed"
    expect crew.release("FR").int_at("number") == 2 and crew.is_current("FR", 2)
  })
}

test "a release stays current when a condition is withdrawn, until the running order moves a name"
    with scenarios {
  with_server(() => {
    crew = start_film()
    UsualCredits { mia, sam, .. } = crew.enter_usual()
    crew.set_order(usual_order)
    splitter = crew.promise(crew.sam, mia, before(sam))
    expect crew.release("FR").status() == 201

    _ = crew.sam.delete("{crew.film}/conditions/{splitter}")
    power_loss()
    start([])
    crew.set_order(usual_order.replace("Director", "Gaffer"))
    expect crew.is_current("FR")

    crew.set_order(usual_order.replace(`"Writer","Story Artist"`, `"Story Artist","Writer"`))
    expect not crew.is_current("FR") and crew.release("FR").status() == 201
  })
}

// ## Races and failures

test "two releases that race with a new condition make one release at most" with scenarios {
  with_server(() => {
    crew = start_film()
    id = crew.enter_waived("Bo")
    draft = crew.draft("FR")
    replies = simulate(only: [], () => tasks.map_index(3, turn => {
      if turn == 0 {
        return crew.sam.post("{crew.film}/conditions", condition(id, :alone))
      }

      crew.release("FR", seen: draft)
    }))

    statuses = replies[1..].map(reply => reply.status()).sorted()
    expect replies[0].status() == 201 and (statuses == [201, 409] or statuses == [409, 409])
    expect crew.pat.get(crew.releases_path("FR")).int_at("releases.size")
      == statuses.count(status => status == 201)

    if statuses.has(201) {
      expect crew.read_release("FR").json_at("edition") == draft.json_at("edition")
    }
  })
}

test "a release that races with a new running order is in the order that's on record"
    with scenarios {
  (roles, moves_a_name) =
    each((`"Story Artist","Writer"`, true), (`"Writer","Gaffer","Story Artist"`, false))
  with_server(() => {
    crew = start_film()
    _ = crew.enter_usual()
    crew.set_order(usual_order)
    (draft, changed) = (crew.draft("FR"), usual_order.replace(`"Writer","Story Artist"`, roles))

    // Once the change is acknowledged, the producer looks for the release.
    replies = simulate(only: [], () => tasks.map_index(2, turn => {
      if turn == 0 { return crew.release("FR", seen: draft) }
      crew.set_order(changed)
      crew.pat.get(crew.releases_path("FR"))
    }))

    is_allowed = not moves_a_name or replies[1].int_at("releases.size") == 1
    expect replies[0].status() == if is_allowed { 201 } else { 409 }
    if is_allowed { expect crew.is_current("FR") != moves_a_name }
  })
}

test "whatever fails, an acknowledged release is kept and a retry doesn't make another"
    with scenarios {
  set_time_limit(5m)
  with_server(() => {
    crew = start_film()
    _ = crew.enter_waived("Bo")
    draft = crew.draft("FR")
    pat = crew.pat.with_header("idempotency-key", "opening-night")
    reply = simulate(() => pat.post(crew.releases_path("FR"), approval_of(draft)))
    if reply.end is :status(201) { expect crew.read_release("FR").status() == 200 }

    expect pat.post(crew.releases_path("FR"), approval_of(draft)).int_at("number") == 1
    power_loss()
    start([])
    expect crew.pat.get(crew.releases_path("FR")).int_at("releases.size") == 1
    expect crew.read_release("FR").json_at("edition") == draft.json_at("edition")
  })
}

test "a retry gets `already_done` once its caller has been dismissed from any film" with scenarios {
  with_server(() => {
    (crew, oz) = (start_film(), sign_up("oz"))
    pat = crew.pat.with_header("idempotency-key", "opening-night")
    (path, body) = (crew.releases_path("FR"), approval_of(crew.draft("FR")))
    first = pat.post(path, body)
    expect first.status() == 201 and pat.post(path, body).body == first.body

    seat = "/films/{oz.post("/films", `{"title":"Owl"}`).text_at("id")}/coordinators/pat"
    expect oz.put(seat, `{"studio":"West"}`).status() == 200 and oz.delete(seat).status() == 204
    retry = pat.post(path, body)
    expect retry.status() == 409 and retry.text_at("error") == "already_done"
    expect crew.pat.get(path).int_at("releases.size") == 1
  })
}
