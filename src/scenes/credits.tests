// Entering, changing and withdrawing credits.
import tasks
import server/scenarios
import /src/main { with_server }
import ./helpers { credit_form, Crew, sign_up, start_film }

test "a studio's coordinators enter, change and withdraw its credits" with scenarios {
  with_server(() => {
    crew = start_film()
    Crew { film, pat, nora, sam } = crew
    ann = crew.enter(nora, credit_form("Ann", "Director", territories: ["FR"]))
    _ = crew.enter(sam, credit_form("Bo", "Painter"))

    expect pat.post("{film}/credits", credit_form("Cy", "Painter")).status() == 403
    expect sam.patch("{film}/credits/{ann}", `{"role":"Runner"}`).text_at("error") == "other_studio"
    expect sam.delete("{film}/credits/{ann}").status() == 403

    changed = nora.patch("{film}/credits/{ann}", `{"role":"Writer","territories":null}`)
    expect changed.text_at("name") == "Ann" and changed.text_at("role") == "Writer"
    expect not changed.contains("territories")

    next = pat.get("{film}/credits?limit=1").text_at("next")
    expect pat.get("{film}/credits?from={next}").text_at("credits.0.studio") == "South"
    expect nora.delete("{film}/credits/{ann}").status() == 204
    expect pat.get("{film}/credits").int_at("credits.size") == 1
  })
}

test "a dismissed coordinator's entries stay with their studio, by its exact spelling"
    with scenarios {
  with_server(() => {
    crew = start_film()
    Crew { film, pat, nora, sam } = crew
    hers = "{film}/credits/{crew.enter(nora, credit_form("Ann", "Director"))}"
    expect pat.delete("{film}/coordinators/nora").status() == 204

    crew.appoint("sam", "north")
    refusal = sam.patch(hers, `{"role":"Writer"}`)
    expect refusal.status() == 403 and refusal.text_at("error") == "other_studio"

    crew.appoint("sam", "North")
    expect sam.patch(hers, `{"role":"Writer"}`).status() == 200
  })
}

test "a credit can't name an account or a territory that doesn't exist" with scenarios {
  with_server(() => {
    Crew { film, nora, .. } = start_film()
    for form in [
      credit_form("Ann", "Director", contributor: "nobody"),
      credit_form("Ann", "Director", territories: ["FR", "DE"]),
      credit_form("Ann", "Director", territories: []),
    ] {
      expect nora.post("{film}/credits", form).status() == 400
    }
  })
}

test "one person can't be entered twice for a role, but a namesake can" with scenarios {
  with_server(() => {
    crew = start_film()
    _ = (sign_up("wei1"), sign_up("wei2"))
    in_france = credit_form("Wei", "Painter", contributor: "wei1", territories: ["FR"])
    _ = crew.enter(crew.nora, in_france)
    for (status, body) in [
      (409, credit_form("WEI ", "painter")),
      (409, credit_form("W. Zhang", "Painter", contributor: "wei1")),
      (201, credit_form("Wei", "Writer")),
      (201, credit_form("ウェイ", "Painter", contributor: "wei1", territories: ["JP"])),
      (201, credit_form("Wei", "Painter", contributor: "wei2")),
    ] {
      expect crew.sam.post("{crew.film}/credits", body).status() == status
    }
  })
}

test "two accounts with one name may have the same role" with scenarios {
  with_server(() => {
    crew = start_film()
    for account in ["nora", "sam"] {
      _ = crew.enter(crew.nora, credit_form("Ann Lee", "Painter", contributor: account))
    }

    expect crew.draft("FR").text_at("status") == "arranged"
  })
}

test "when two studios enter the same credit at once, one gets it" with scenarios {
  with_server(() => {
    Crew { film, nora, sam, .. } = start_film()
    statuses = simulate(only: [], () => tasks.map([nora, sam], coordinator => {
      coordinator.post("{film}/credits", credit_form("Ann", "Director")).status()
    }))

    expect statuses.sorted() == [201, 409]
  })
}
