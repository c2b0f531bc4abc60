// Recording conditions, and the hold that they give one studio on another's credits.
import tasks
import server/scenarios
import /src/brief { Term }
import /src/main { with_server }
import /src/samples { before, min_frames, same_card_as }
import ./helpers { condition, credit_form, Crew, sign_up, start_film }

test "a condition has to be about real credits, in a territory that shows its credit"
    with scenarios {
  with_server(() => {
    crew = start_film()
    ann = crew.enter(crew.nora, credit_form("Ann", "Director", territories: ["FR"]))
    for body in [
      condition("nobody", :alone),
      condition(ann, before("nobody")),
      condition(ann, before(ann)),
      condition(ann, :alone, ["JP"]),
      condition(ann, :alone, ["DE"]),
      condition(ann, :alone).replace("alone", "lonely"),
    ] {
      expect crew.nora.post("{crew.film}/conditions", body).status() == 400
    }
  })
}

test "conditions are listed a page at a time, of 1 to 1,000" with scenarios {
  with_server(() => {
    crew = start_film()
    (nora, path) = (crew.nora, "{crew.film}/conditions")
    ann = crew.enter(nora, credit_form("Ann", "Director"))
    ids = [Term.on_card, :alone, :first].map(term => crew.promise(nora, ann, term))

    page = nora.get("{path}?limit=2")
    expect page.int_at("conditions.size") == 2
    expect page.text_at("conditions.0.id") == ids[0] and page.text_at("conditions.1.id") == ids[1]

    rest = nora.get("{path}?limit=2&from={page.text_at("next")}")
    expect rest.int_at("conditions.size") == 1 and rest.text_at("conditions.0.id") == ids[2]
    expect not rest.body.contains(`"next"`)
    expect [0, 1_000, 1_001].map(limit => nora.get("{path}?limit={limit}").status())
      == [400, 200, 400]
  })
}

test "one studio can't undo another's condition, even by way of its own credit" with scenarios {
  with_server(() => {
    crew = start_film()
    Crew { film, pat, nora, sam } = crew
    ann = crew.enter(nora, credit_form("Ann", "Director"))
    bo = crew.enter(nora, credit_form("Bo", "Director"))
    id = crew.promise(sam, ann, before(bo), ["JP"])
    expect pat.get("{film}/conditions").text_at("conditions.0.term.other") == bo

    expect nora.delete("{film}/conditions/{id}").status() == 403
    expect pat.delete("{film}/conditions/{id}").status() == 403
    expect nora.delete("{film}/credits/{ann}").status() == 409
    expect nora.delete("{film}/credits/{bo}").status() == 409
    expect nora.patch("{film}/credits/{ann}", `{"territories":["FR"]}`).status() == 409
    expect nora.patch("{film}/credits/{ann}", `{"territories":["JP"]}`).status() == 200

    expect sam.delete("{film}/conditions/{id}").status() == 204
    expect nora.delete("{film}/credits/{ann}").status() == 204
  })
}

test "a credit can't leave a territory where another studio's condition names it" with scenarios {
  with_server(() => {
    crew = start_film()
    ann = crew.enter(crew.nora, credit_form("Ann", "Director"))
    bob = crew.enter(crew.sam, credit_form("Bob", "Director"))
    _ = crew.promise(crew.nora, ann, same_card_as(bob), ["FR"])

    refused = crew.sam.patch("{crew.film}/credits/{bob}", `{"territories":["JP"]}`)
    expect refused.status() == 409 and refused.text_at("error") == "conflict"
    expect crew.sam.patch("{crew.film}/credits/{bob}", `{"territories":["FR"]}`).status() == 200
    expect crew.draft("FR").int_at("edition.cards.0.lines.size") == 2
  })
}

test "a studio can't hand someone else the terms that another studio promised" with scenarios {
  with_server(() => {
    (crew, ann, bob) = (start_film(), sign_up("ann"), sign_up("bob"))
    Crew { film, nora, sam, .. } = crew
    id = crew.enter(nora, credit_form("Ann", "Director", contributor: "ann"))
    term = crew.promise(sam, id, min_frames(333))

    handover = `{"name":"Bob","contributor":"bob"}`
    for body in [handover, `{"contributor":null}`] {
      expect nora.patch("{film}/credits/{id}", body).status() == 409
    }

    expect bob.get("{film}/my-credits").status() == 404
    expect ann.get("{film}/my-credits").text_at("credits.0.conditions.0.id") == term

    expect sam.delete("{film}/conditions/{term}").status() == 204
    expect nora.patch("{film}/credits/{id}", handover).status() == 200
  })
}

test "a studio can't take away the role that another studio promised" with scenarios {
  with_server(() => {
    crew = start_film()
    Crew { film, nora, sam, .. } = crew
    ann = crew.enter(nora, credit_form("Ann", "Director"))
    (hers, demotion) = ("{film}/credits/{ann}", credit_form("Anne", "Caterer"))
    solo = crew.promise(sam, ann, :alone)
    credits = nora.get("{film}/credits").body
    expect nora.patch(hers, demotion).status() == 409
    expect nora.get("{film}/credits").body == credits
    expect nora.patch(hers, `{"role":"director"}`).text_at("role") == "director"

    expect sam.delete("{film}/conditions/{solo}").status() == 204
    ahead = crew.promise(sam, crew.enter(sam, credit_form("Bo", "Writer")), before(ann))
    expect nora.patch(hers, `{"role":"Caterer"}`).status() == 409

    expect sam.delete("{film}/conditions/{ahead}").status() == 204
    _ = crew.promise(nora, ann, :alone)
    expect nora.patch(hers, `{"role":"Caterer"}`).text_at("role") == "Caterer"
  })
}

// ## Races

test "a role that's changed as another studio puts a condition on it gets one answer"
    with scenarios {
  with_server(() => {
    crew = start_film()
    id = crew.enter_waived("Bo")
    statuses = simulate(only: [], () => tasks.map_index(2, turn => {
      if turn == 0 {
        return crew.nora.patch("{crew.film}/credits/{id}", `{"role":"Caterer"}`).status()
      }

      crew.sam.post("{crew.film}/conditions", condition(id, :alone)).status()
    }))

    role = crew.draft("FR").text_at("edition.cards.0.lines.0.role")
    expect statuses == [if role == "Painter" { 409 } else { 200 }, 201]
  })
}

test "a credit isn't withdrawn while another studio puts a condition on it" with scenarios {
  with_server(() => {
    crew = start_film()
    id = crew.enter_waived("Bo")
    statuses = simulate(only: [], () => tasks.map_index(2, turn => {
      if turn == 0 { return crew.nora.delete("{crew.film}/credits/{id}").status() }
      crew.sam.post("{crew.film}/conditions", condition(id, :alone)).status()
    }))

    expect statuses == [204, 400] or statuses == [409, 201]
  })
}
