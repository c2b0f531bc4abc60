// Starting a film, and setting its coordinators and territories.
import server/scenarios { anonymous, as_user, start, TestClient }
import /src/main { with_server }
import ./helpers { Crew, send_login, sign_up, start_film }

fn status_of_new_film(by: TestClient) -> Int { by.post("/films", `{"title":"Sequel"}`).status() }

test "a member can start a film, and a stranger can't" with scenarios {
  with_server(() => {
    pat = sign_up("pat")
    expect pat.post("/films", `{"title":"Moon Fox"}`).text_at("title") == "Moon Fox"
    expect pat.post("/films", `{"title":" "}`).status() == 400
    expect anonymous().post("/films", `{"title":"Moon Fox"}`).status() == 401
  })
}

test "only the accounts in PRODUCERS may start a film, and films that exist go on" with scenarios {
  with_server(() => {
    (pat, lee, nora) = (sign_up("pat"), sign_up("lee"), sign_up("nora"))
    hers = "/films/{nora.post("/films", `{"title":"Moon Fox"}`).text_at("id")}"

    start(["PRODUCERS=pat,lee"])
    expect [pat, lee, nora].map(member => status_of_new_film(member)) == [201, 201, 403]
    expect nora.get("/films").int_at("films.size") == 1
    expect nora.put("{hers}/territories/FR", `{"frames":1000}`).status() == 200
    expect status_of_new_film(sign_up("ann")) == 403

    start(["PRODUCERS=,"])
    expect status_of_new_film(pat) == 403

    start(["PRODUCERS="])  // This unsets it. test/no_producers.stet tries an empty value.
    expect status_of_new_film(nora) == 201
  })
}

test "a name in PRODUCERS stands for just the account that it logs in to" with scenarios {
  typed =
    each("PAT", " pat ", "pa", "pat2", "ｐａｔ", "ZOE\u{308}", "zoe", "Lee@North.example", " ")
  with_server(() => {
    start(["PRODUCERS=nobody,{typed},"])
    for name in ["pat", "pat2", "Zoë", "lee"] {
      member = as_user(name).with_login(send_login("/join", name))
      login = send_login("/login", typed)
      is_listed = login.status() == 200 and login.text_at("name") == name
      expect status_of_new_film(member) == if is_listed { 201 } else { 403 }
      expect member.post("/films", `{"title":" "}`).status() == if is_listed { 400 } else { 403 }
    }
  })
}

test "the producer appoints and dismisses coordinators" with scenarios {
  with_server(() => {
    Crew { film, pat, nora, sam } = start_film()
    expect nora.get("/films").text_at("films.0.title") == "Moon Fox"
    expect nora.get("{film}/coordinators").int_at("coordinators.size") == 2
    expect nora.put("{film}/coordinators/nora", `{"studio":"South"}`).status() == 403
    expect nora.delete("{film}/coordinators/sam").status() == 403
    expect pat.put("{film}/coordinators/nobody", `{"studio":"West"}`).status() == 404

    expect pat.delete("{film}/coordinators/sam").status() == 204
    expect sam.get("{film}/coordinators").status() == 404
    expect sam.get("/films").int_at("films.size") == 0
  })
}

test "the producer sets each territory's running time" with scenarios {
  with_server(() => {
    Crew { film, pat, nora, .. } = start_film()
    expect pat.put("{film}/territories/JP", `{"frames":600,"card_rows":2}`).status() == 200
    expect pat.put("{film}/territories/JP", `{"frames":0}`).status() == 400
    expect pat.put("{film}/territories/jp", `{"frames":700}`).status() == 404
    expect nora.put("{film}/territories/JP", `{"frames":700}`).status() == 403

    expect nora.get("{film}/territories").json_at("territories.JP")
      == `{"frames":600,"min_card_frames":72,"card_rows":2,"roll_row_frames":6,"roll_screen_frames":120}`
  })
}
