// The rules for text, as each route applies them.
import json
import server/scenarios { Reply }
import /src/main { with_server }
import /src/samples { min_frames }
import ./helpers { credit_form, Crew, roll_of, sign_up, spelled, start_film, usual_order }

// The replies to sending a text as each field that goes on the screen or sorts what does, and as
// each of the others.
fn Crew.send_as_each_field(self, credit: Str, text: Str) -> (List<Reply>, List<Reply>) {
  (path, quoted) = ("{@film}/credits/{credit}", json.quote(text))
  fields = ["name", "surname", "role"].map(field => json.object().put(field, text).finish())
  orders = [`"Sound"`, `"Mixer"`].map(label => usual_order.replace(label, quoted))
    + [usual_order.replace("]}]", `]}],"others":` + quoted)]
  labels = fields.map(body => @nora.patch(path, body))
    + orders.map(body => @pat.put(@order_path(), body))
    + [
      @nora.put("{@film}/my-credits/{credit}/proof", spelled(text)),
      @pat.put("{path}/waiver", spelled(text)),
    ]

  others: List<Reply> = [
    @pat.post("/films", json.object().put("title", text).finish()),
    @pat.put("{@film}/coordinators/sam", json.object().put("studio", text).finish()),
    @release("FR", also: [], note: text),
  ]

  (labels, others)
}

// ## Spellings that match

test "a name that's pasted with other spaces is still the same name" with scenarios {
  with_server(() => {
    crew = start_film()
    for (typed, pasted) in [
      ("Ann Lee", "Ann\u{a0}Lee"),
      ("Bo Ek", "Bo  Ek"),
      ("Cy Roy", "Cy Roy\u{200b}"),
      ("宮崎 葵", "宮崎\u{3000}葵"),
    ] {
      _ = crew.enter(crew.nora, credit_form(typed, "Director"))
      expect crew.sam.post("{crew.film}/credits", credit_form(pasted, "Director")).status() == 409
    }
  })
}

test "a name is the same in Turkish or Greek capitals, or with another apostrophe or no space"
    with scenarios {
  with_server(() => {
    crew = start_film()
    for (status, first, second) in [
      (409, "Aylin Demir", "AYLİN DEMİR"),
      (409, "Νίκος Παππάς", "ΝΙΚΟΣ ΠΑΠΠΑΣ"),
      (409, "Pat O'Neill", "Pat O’Neill"),
      (409, "宮崎 駿", "宮崎駿"),
      (201, "Nguyễn Văn Hùng", "Nguyễn Văn Hưng"),
      (201, "Jo Anne Lee", "Joanne Lee"),
    ] {
      _ = crew.enter(crew.nora, credit_form(first, "Mixer"))
      expect crew.sam.post("{crew.film}/credits", credit_form(second, "Mixer")).status() == status
    }

    _ = crew.enter(crew.nora, credit_form("Pat O'Neill", "Writer", contributor: "nora"))
    namesake = credit_form("Pat O’Neill", "Writer", contributor: "sam")
    expect crew.sam.post("{crew.film}/credits", namesake).status() == 201
  })
}

test "a role is the same in Turkish capitals" with scenarios {
  with_server(() => {
    (crew, _) = (start_film(), sign_up("ann"))
    id = crew.enter(crew.nora, credit_form("Ann", "Işık", contributor: "ann"))
    again = credit_form("A. Lee", "IŞIK", contributor: "ann")
    expect crew.sam.post("{crew.film}/credits", again).status() == 409

    _ = crew.promise(crew.sam, id, min_frames(1))
    expect crew.nora.patch("{crew.film}/credits/{id}", `{"role":"IŞIK"}`).status() == 200
    crew.set_order(`{"departments":[{"heading":"Lighting","roles":["Işık"]}]}`)
    expect roll_of(crew.draft("FR")) == "[Lighting], Ann in 132"
  })
}

// ## Invisible and control characters

test "a name or a role can't be invisible, whoever types it" with scenarios {
  with_server(() => {
    (crew, ann) = (start_film(), sign_up("ann"))
    Crew { film, nora, .. } = crew
    id = crew.enter(nora, credit_form("Ann", "Director", contributor: "ann"))
    for blank in [
      "\u{200b}",
      "\u{3164}",
      "\u{feff} \u{ad}",
      "\u{2800}",
      "\u{301}",
      "\u{2800} \u{301}",
    ] {
      expect ann.put("{film}/my-credits/{id}/proof", spelled(blank)).status() == 400
      for form in [credit_form(blank, "Director"), credit_form("Bo", blank)] {
        expect nora.post("{film}/credits", form).status() == 400
        expect nora.patch("{film}/credits/{id}", form).status() == 400
      }
    }

    // Persian needs the non-joiner, so a name keeps what can't be seen of it.
    for label in ["علی\u{200c}رضا", "e\u{301}", "李", "…"] {
      expect ann.put("{film}/my-credits/{id}/proof", spelled(label)).text_at("name") == label

      form = credit_form(label, label)
      patched = nora.patch("{film}/credits/{id}", form)
      _ = nora.patch("{film}/credits/{id}", credit_form("Ann", "Director"))
      for reply in [patched, nora.post("{film}/credits", form)] {
        expect reply.text_at("name") == label and reply.text_at("role") == label
      }
    }
  })
}

test "a name, a role or a heading may have a direction mark, which is kept and can't be seen"
    with scenarios {
  with_server(() => {
    (crew, david) = (start_film(), sign_up("david"))
    Crew { film, nora, sam, .. } = crew
    id = crew.enter(nora, credit_form("David", "Mixer", contributor: "david"))
    proof = "{film}/my-credits/{id}/proof"
    expect david.put(proof, spelled("דוד לוי\u{200f}")).status() == 200
    expect roll_of(crew.draft("FR")) == "דוד לוי\u{200f} in 126"
    expect sam.post("{film}/credits", credit_form("דוד לוי", "Mixer")).status() == 409

    _ = crew.enter(nora, credit_form("Ann", "Mixer\u{200e}"))
    crew.set_order(`{"departments":[{"heading":"صوت\u061c","roles":["Mixer"]}]}`)
    expect roll_of(crew.draft("FR")) == "[صوت\u{61c}], דוד לוי\u{200f}, Ann in 138"

    blank = david.put(proof, spelled("\u{200f}"))
    expect blank.status() == 400 and blank.text_at("error") == "invisible"
    overridden = david.put(proof, spelled("Ann\u{202e}"))
    expect overridden.status() == 400
      and overridden.text_at("message").contains("control characters")
  })
}

test "a refusal blames control characters just if they're the cause, and labels may have three"
    with scenarios {
  with_server(() => {
    crew = start_film()
    id = crew.enter(crew.nora, credit_form("Ann", "Mixer", contributor: "nora"))
    for code in samples.controls() {
      text = "A{Char.of(u32(code)) else panic("it's a character")}nn"
      (labels, others) = crew.send_as_each_field(id, text)
      is_mark = code is 0x200e | 0x200f | 0x61c
      if is_mark {
        expect labels.all(reply => reply.status() == 200 and reply.contains(text))
      }

      for reply in if is_mark { others } else { labels + others } {
        expect reply.status() == 400 and reply.text_at("message").contains("control characters")
      }
    }

    for text in ["", " ", "é".repeat(201)] {
      (labels, others) = crew.send_as_each_field(id, text)
      for reply in labels + others {
        expect reply.status() == 400
          and reply.text_at("message").ends_with("must be one line of 1 to 200 characters")
      }
    }
  })
}
