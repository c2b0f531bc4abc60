// Proofs and waivers, and what a contributor can learn.
import server/scenarios { anonymous, TestClient }
import server/two_worlds
import /src/main { with_server }
import /src/samples { as_long_as, before, min_frames }
import ./helpers { condition, credit_form, Crew, roll_of, sign_up, spelled, start_film }

// two_worlds can't make up a valid `also`, so it has to be shown this request.
fn Crew.expect_no_release_by(self, contributor: TestClient) {
  body = `{"fingerprint":"guessed","also":["JP"]}`
  expect contributor.post(@releases_path("FR"), body).status() == 404
  expect anonymous().post(@releases_path("FR"), body).status() == 401
}

test "a contributor corrects and approves their name, until a coordinator changes it"
    with scenarios {
  with_server(() => {
    (crew, ann) = (start_film(), sign_up("ann"))
    Crew { film, nora, .. } = crew
    id = crew.enter(nora, credit_form("An", "Director", contributor: "ann"))
    expect ann.get("/films").text_at("films.0.title") == "Moon Fox"
    expect ann.get("{film}/my-credits").text_at("credits.0.proof") == "waiting"

    expect nora.put("{film}/my-credits/{id}/proof", spelled("An")).status() == 404
    expect ann.put("{film}/my-credits/{id}/proof", spelled("Ann")).text_at("proof") == "approved"
    expect crew.draft("FR").text_at("edition.roll.lines.0.name") == "Ann"

    expect nora.patch("{film}/credits/{id}", `{"role":"Writer"}`).text_at("proof") == "approved"
    expect nora.patch("{film}/credits/{id}", spelled("Anne")).text_at("proof") == "waiting"
    _ = nora.patch("{film}/credits/{id}", `{"contributor":null}`)
    expect ann.get("{film}/my-credits").status() == 404
  })
}

test "the producer can waive the proof of a name that they've seen" with scenarios {
  with_server(() => {
    crew = start_film()
    waiver = "{crew.film}/credits/{crew.enter(crew.nora, credit_form("Bo", "Painter"))}/waiver"
    expect crew.nora.put(waiver, spelled("Bo")).status() == 403
    expect crew.pat.put(waiver, spelled("Beau")).text_at("error") == "name_changed"
    expect crew.pat.put(waiver, spelled("Bo")).text_at("proof") == "waived"
  })
}

test "a waiver doesn't undo an approval, or stop a correction after the release" with scenarios {
  with_server(() => {
    (crew, ann, bob) = (start_film(), sign_up("ann"), sign_up("bob"))
    Crew { film, nora, .. } = crew
    crew.allot("FR", 2_400)
    hers = crew.enter(nora, credit_form("Ann", "Painter", contributor: "ann"))
    his = crew.enter(nora, credit_form("Bob", "Painter", contributor: "bob"))
    expect ann.put("{film}/my-credits/{hers}/proof", spelled("Ann")).status() == 200
    crew.waive(hers, "Ann")
    crew.waive(his, "Bob")
    listed = nora.get("{film}/credits")
    expect listed.text_at("credits.0.proof") == "approved"
    expect listed.text_at("credits.1.proof") == "waived"

    expect crew.release("FR").status() == 201
    expect bob.put("{film}/my-credits/{his}/proof", spelled("Rob")).text_at("proof") == "approved"
    draft = crew.draft("FR")
    expect draft.json_at("awaiting_proof") == "[]"
    expect draft.json_at("corrections").replace(his, "B")
      == `{"added":[],"removed":[],"changed":[{"was":{"id":"B","name":"Bob","role":"Painter"},`
        + `"now":{"id":"B","name":"Rob","role":"Painter"}}]}`
    expect roll_of(crew.read_release("FR")) == "Ann, Bob in 132" and not crew.is_current("FR")
  })
}

// ## Privacy

test "a contributor sees their own terms, and can't tell what anyone else's are" with scenarios {
  set_time_limit(5m)
  two_worlds.run(with_server, worlds => {
    (crew, ann) = (start_film(), sign_up("ann"))
    hers = crew.enter(crew.nora, credit_form("Ann", "Director", contributor: "ann"))
    his = crew.enter(crew.sam, credit_form("Bo", "Director"))
    _ = crew.promise(crew.nora, hers, as_long_as(his))

    _ = worlds.secretly(owner: crew.sam, outsiders: [ann, anonymous()], () => {
      _ = crew.promise(crew.sam, his, before(hers))
      crew.sam.post("{crew.film}/conditions", condition(his, min_frames(300)))
    })

    own = ann.get("{crew.film}/my-credits")
    expect own.int_at("credits.size") == 1 and own.int_at("credits.0.conditions.size") == 1
    expect own.text_at("credits.0.conditions.0.term.kind") == "as_long_as"
    crew.expect_no_release_by(ann)
  })
}

test "a contributor can't tell who else is credited, even by taking their name" with scenarios {
  set_time_limit(5m)
  two_worlds.run(with_server, worlds => {
    (crew, bob) = (start_film(), sign_up("bob"))
    _ = worlds.secretly(owner: crew.nora, outsiders: [bob, anonymous()], () => {
      crew.nora.post("{crew.film}/credits", credit_form("Secret Star", "Director"))
    })

    his = crew.enter(crew.sam, credit_form("Bob", "Director", contributor: "bob"))
    _ = crew.promise(crew.sam, his, :alone)
    expect bob.put("{crew.film}/my-credits/{his}/proof", spelled("secret star")).status() == 200
    crew.expect_no_release_by(bob)
  })
}
