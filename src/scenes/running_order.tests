// Setting the running order, and the headings and the alphabetical order that it gives the roll.
import json
import server/scenarios { anonymous }
import /src/departments { Department, RunningOrder }
import /src/main { with_server }
import /src/samples { before }
import ./helpers {
  credit_form, Crew, paint_order, roll_of, sign_up, spelled, start_film, usual_order, usual_roll,
  UsualCredits,
}

// The roles are dealt out among the departments.
fn order_with(department_count: Int, role_count: Int) -> Text {
  var listed = List.filled_by(department_count, at => Department { heading: "{at}", roles: [] })
  for at in 0..role_count { listed[at % department_count].roles.push("Role {at}") }
  json.encode(RunningOrder { departments: listed })
}

test "the producer sets the running order, and only staff see it" with scenarios {
  with_server(() => {
    (crew, ann, oz) = (start_film(), sign_up("ann"), sign_up("oz"))
    _ = crew.enter(crew.nora, credit_form("Ann", "Director", contributor: "ann"))
    path = crew.order_path()
    expect crew.nora.get(path).body == `{"departments":[],"others":"Additional Credits"}`

    saved = crew.pat.put(path, usual_order)
    expect saved.status() == 200 and saved.text_at("departments.1.roles.1") == "Story Artist"
    for body in [`{"departments":[]}`, "not JSON"] {
      expect [crew.nora, ann, oz].map(member => member.put(path, body).status()) == [403, 404, 404]
    }

    expect [ann, oz, anonymous()].map(member => member.get(path).status()) == [404, 404, 401]
    expect crew.nora.get(path).body == saved.body

    crew.set_order(`{"departments":[],"others":"Crew"}`)
    expect crew.sam.get(path).body == `{"departments":[],"others":"Crew"}`
  })
}

test "a running order is refused if it repeats itself, can't be seen or is too long"
    with scenarios {
  with_server(() => {
    crew = start_film()
    crew.set_order(order_with(100, 1_000))
    saved = crew.pat.get(crew.order_path()).body
    for (code, body) in [
      ("role_twice", usual_order.replace("Writer", "MIXER")),
      ("role_twice", usual_order.replace("Writer", "story\u{a0} artist\u{200b}")),
      ("heading_twice", usual_order.replace(`"Story"`, `"sound"`)),
      ("heading_twice", usual_order.replace("Sound", "Additional Credits")),
      ("heading_twice", usual_order.replace("]}]", `]}],"others":"SOUND"`)),
      ("invisible", usual_order.replace("Sound", "\u{200b}")),
      ("invisible", usual_order.replace("Mixer", "\u{2800}")),
      ("invisible", usual_order.replace("]}]", `]}],"others":"\u0301"`)),
      ("too_many", order_with(101, 101)),
      ("too_many", order_with(100, 1_001)),
      ("bad_request", usual_order.replace("Sound", "é".repeat(201))),
      ("bad_request", usual_order.replace("Mixer", `Two\nlines`)),
      ("bad_request", `{"others":"Crew"}`),
    ] {
      refusal = crew.pat.put(crew.order_path(), body)
      expect refusal.status() == 400 and refusal.text_at("error") == code
    }

    expect crew.pat.get(crew.order_path()).body == saved
  })
}

// ## The roll

test "each department is headed in the roll, and its heading takes time" with scenarios {
  with_server(() => {
    crew = start_film()
    _ = crew.enter_usual()
    plain = crew.draft("FR")
    expect roll_of(plain) == "Mia Ek, Sam Orr, Uma Li, Wes Poe in 144"
    expect not ["headings", "unlisted_roles", "overrides"].any(field => plain.contains(field))

    crew.set_order(usual_order)
    headed = crew.draft("FR")
    expect roll_of(headed) == "{usual_roll} in 162"
    expect headed.json_at("unlisted_roles") == `["Caterer"]` and headed.json_at("overrides") == "[]"
    expect headed.json_at("edition.roll.headings")
      == `[{"text":"Story","start":0,"frames":120},{"text":"Sound","start":18,"frames":120},`
        + `{"text":"Additional Credits","start":30,"frames":120}]`

    crew.set_order(`{"departments":[]}`)
    expect crew.draft("FR").body == plain.body

    crew.set_order(usual_order)
    crew.allot("FR", 161)
    expect crew.sole_conflict() == "too_long: "
    expect crew.draft("FR").int_at("conflicts.0.needed_frames") == 162
  })
}

test "a department that a contract splits is headed again, and an overrun cites that contract"
    with scenarios {
  with_server(() => {
    crew = start_film()
    UsualCredits { mia, sam, uma, wes } = crew.enter_usual()
    crew.set_order(usual_order)
    splitter = crew.promise(crew.sam, mia, before(sam))
    _ = crew.promise(crew.sam, wes, before(uma))
    expect roll_of(crew.draft("FR"))
      == "[Story], Wes Poe, [Sound], Mia Ek, [Story], Sam Orr, [Additional Credits], Uma Li in 168"
    expect crew.draft("FR")
        .json_at("overrides")
        .replace(splitter, "C")
        .replace(mia, "M")
        .replace(sam, "S")
      == `[{"id":"C","studio":"South","credit":"M","term":{"kind":"before","other":"S"}}]`

    crew.allot("FR", 167)
    expect crew.sole_conflict() == "too_long: Mia Ek of North, Sam Orr of North, before of South"
    expect crew.draft("FR").int_at("conflicts.0.needed_frames") == 168

    // This one reorders a department, which takes no time.
    _ = crew.promise(crew.nora, crew.enter_waived("Zed", "Caterer"), before(uma))
    crew.allot("FR", 173)
    expect crew.draft("FR").int_at("conflicts.0.conditions.size") == 1
    expect crew.draft("FR").text_at("conflicts.0.conditions.0.id") == splitter
  })
}

test "an alphabetical department sorts by surname, which a studio may set or clear" with scenarios {
  with_server(() => {
    (crew, wang) = (start_film(), sign_up("wang"))
    Crew { film, nora, sam, .. } = crew
    crew.set_order(paint_order)
    _ = crew.enter_waived("Zoë Young")
    id = crew.enter(nora, credit_form("Wang Wei", "Painter", contributor: "wang", surname: "Wang"))
    for name in ["Bo eng", "Cy Webb", "Ana Émond", "Al Young"] { _ = crew.enter_waived(name) }
    expect wang.put("{film}/my-credits/{id}/proof", spelled("Wang Wei")).text_at("surname")
      == "Wang"

    his = "{film}/credits/{id}"
    expect nora.patch(his, `{"role":"painter"}`).text_at("surname") == "Wang"
    expect sam.get("{film}/credits").text_at("credits.1.surname") == "Wang"
    expect wang.get("{film}/my-credits").text_at("credits.0.surname") == "Wang"
    expect not crew.draft("FR").contains("surname")
    expect roll_of(crew.draft("FR"))
      == "[Paint], Ana Émond, Bo eng, Wang Wei, Cy Webb, Al Young, Zoë Young in 162"

    expect sam.patch(his, `{"surname":null}`).status() == 403
    for surname in ["", "\u{200b}", "é".repeat(201)] {
      expect nora.patch(his, json.object().put("surname", surname).finish()).status() == 400
    }

    cleared = nora.patch(his, `{"surname":null}`)
    expect cleared.text_at("proof") == "approved" and not cleared.contains("surname")
    expect roll_of(crew.draft("FR"))
      == "[Paint], Ana Émond, Bo eng, Cy Webb, Wang Wei, Al Young, Zoë Young in 162"
  })
}

test "a surname stays when its contributor corrects their name" with scenarios {
  with_server(() => {
    (crew, ann) = (start_film(), sign_up("ann"))
    Crew { film, nora, .. } = crew
    crew.allot("FR", 2_400)
    crew.set_order(
      `{"departments":[{"heading":"Music","roles":[]},`
        + `{"heading":"Editor","roles":["Editor"],"alphabetical":true}]}`
    )
    _ = crew.enter(nora, credit_form("Cy Cole", "Editor"))
    id = crew.enter(nora, credit_form("Ann de Baer", "Editor", contributor: "ann", surname: "Baer"))
    expect ann.put("{film}/my-credits/{id}/proof", spelled("Ann Young")).status() == 200
    expect roll_of(crew.draft("FR")) == "[Editor], Ann Young, Cy Cole in 138"

    expect nora.patch("{film}/credits/{id}", `{"surname":null}`).status() == 200
    expect roll_of(crew.draft("FR")) == "[Editor], Cy Cole, Ann Young in 138"
  })
}
