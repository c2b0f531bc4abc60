// Which names may sign up, and that a film can reach whoever does.
import server/scenarios { anonymous, as_user, TestClient }
import /src/main { with_server }
import ./helpers { credit_form, Crew, send_login, spelled, start_film }

// Credits an account by this name and appoints it, and sees that `member` gets both parts.
fn Crew.expect_to_reach(self, member: TestClient, name: Str) {
  credit = @nora.post("{@film}/credits", credit_form("Ann", "Painter", contributor: name))
  expect credit.status() == 201
  proof = "{@film}/my-credits/{credit.text_at("id")}/proof"
  expect member.put(proof, spelled("Ann Lee")).status() == 200

  @appoint(name, "West")
  expect member.get("{@film}/coordinators").status() == 200
}

// Every printable ASCII character but the capitals, and some that a path or a lookup might change.
fn name_pieces() -> List<Text> {
  ascii = List.filled_by(95, at => "{Char(u8(32 + at))}").filter(it => it == it.lower_ascii())
  ascii + ["..", "%2F", "%40", "É", "o\u{308}", "İ", "ß", "Σ", "\u{a0}", "＠", "\u{ff0f}", "😀"]
}

test "nobody can sign up with an @ in their name" with scenarios {
  with_server(() => {
    nobody = send_login("/login", "nobody")
    for name in ["ann@example.org", "ann@north", "ann@", "@ann"] {
      as_form = "name={name.percent_encode()}&password=a+long+secret"
      for refusal in [send_login("/join", name), anonymous().post("/join", as_form, :form)] {
        expect refusal.status() == 400 and refusal.text_at("error") == "bad_name"
        expect refusal.text_at("message").contains("a name without an @")
      }

      login = send_login("/login", name)
      expect login.status() == 401 and login.body == nobody.body
    }
  })
}

test "a sign-up's name is refused as a bad name, whatever else is wrong" with scenarios {
  with_server(() => {
    for body in [
      `{"name":"ann@north"}`,
      `{"name":"ann@north","password":"short"}`,
      `{"name":"ann","name":"ann@north","password":"a long secret"}`,
      `{"name":"ann\u0000@north","password":"a long secret"}`,
      `{"password":"a long secret"}`,
      "not JSON",
    ] {
      refusal = anonymous().post("/join", body)
      expect refusal.status() == 400 and refusal.text_at("error") == "bad_name"
    }
  })
}

test "a name may have spaces, accents, punctuation or any script" with scenarios {
  with_server(() => {
    crew = start_film()
    for name in ["Ann Lee", "Zoë", "李明", "a.lee", "o'neil", "ann+x"] {
      crew.expect_to_reach(as_user(name).with_login(send_login("/join", name)), name)
    }
  })
}

test "whoever can sign up can be credited and appointed by that name" with scenarios {
  (prefix, suffix) = (each("", "ann"), each("", "north.example"))
  with_server(() => {
    crew = start_film()
    var joined = 0
    for piece in name_pieces() {
      name = "{prefix}{piece}{suffix}"
      reply = send_login("/join", name)
      if reply.status() == 200 {
        crew.expect_to_reach(as_user("member {joined}").with_login(reply), name)
        joined += 1
      } else {
        expect reply.status() == 400 and reply.text_at("error") == "bad_name"
      }
    }

    expect joined >= 70
  })
}
