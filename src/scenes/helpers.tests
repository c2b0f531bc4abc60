// The helpers that any scene may use. One that only suits a single subject is at the top of that
// subject's file.
import json
import random
import server/scenarios { Reply, TestClient, anonymous, as_user }
import /src/audience { Screening }
import /src/brief { Term }

// ## Accounts

pub fn sign_up(name: Str) -> TestClient {
  as_user(name).with_login(anonymous().post("/join", "name={name}&password={name}+password", :form))
}

pub fn log_in(name: Str) -> TestClient {
  as_user(name)
    .with_login(anonymous().post("/login", "name={name}&password={name}+password", :form))
}

pub fn send_login(path: Str, name: Str) -> Reply {
  anonymous().post(path, json.object().put("name", name).put("password", "a long secret").finish())
}

// ## Bodies of requests

// A field that's none is left out, so a PATCH leaves it as it was.
pub fn credit_form(
  name: Str,
  role: Str,
  contributor: Str? = none,
  territories: List<Text>? = none,
  surname: Str? = none,
) -> Text {
  var form = json.object().put("name", name).put("role", role)
  if contributor is some(account) { form = form.put("contributor", account) }
  if territories is some(codes) { form = form.put("territories", codes) }
  if surname is some(given) { form = form.put("surname", given) }
  form.finish()
}

// For a proof, a waiver or a PATCH of the name.
pub fn spelled(name: Str) -> Text { json.object().put("name", name).finish() }

pub fn condition(credit: Str, term: Term, codes: List<Text>? = none) -> Text {
  json.object().put("credit", credit).put("term", term).put("territories", codes).finish()
}

// Asks for this draft to be released.
pub fn approval_of(draft: Reply, also: List<Text>? = none, note: Str? = none) -> Text {
  var form = json.object().put("fingerprint", draft.text_at("fingerprint"))
  if also is some(codes) { form = form.put("also", codes) }
  if note is some(text) { form = form.put("note", text) }
  form.finish()
}

// ## A film and its staff

// A film with the territories FR and JP. Pat produces it, Nora coordinates for North, and Sam for
// South. `film` is its path.
pub data Crew { film: Text, pat: TestClient, nora: TestClient, sam: TestClient }

pub fn start_film() -> Crew {
  var crew = Crew { film: "", pat: sign_up("pat"), nora: sign_up("nora"), sam: sign_up("sam") }
  crew.move_to_new_film("Moon Fox")
  crew
}

pub fn Crew.move_to_new_film(edit self, title: Str) {
  @film = "/films/{@pat.post("/films", json.object().put("title", title).finish()).text_at("id")}"
  @appoint("nora", "North")
  @appoint("sam", "South")
  @allot("FR", 1_000)
  @allot("JP", 500)
}

pub fn Crew.appoint(self, account: Str, studio: Str) {
  seat = "{@film}/coordinators/{account.percent_encode()}"
  expect @pat.put(seat, json.object().put("studio", studio).finish()).status() == 200
}

// Returns a coordinator for a third studio.
pub fn Crew.add_west(self) -> TestClient {
  wes = sign_up("wes")
  @appoint("wes", "West")
  wes
}

pub fn Crew.allot(self, code: Str, frames: Int) {
  settings = json.object().put("frames", frames).finish()
  expect @pat.put("{@film}/territories/{code}", settings).status() == 200
}

// ## Credits and conditions

// Returns the credit's id.
pub fn Crew.enter(self, by: TestClient, body: Str) -> Text {
  by.post("{@film}/credits", body).text_at("id")
}

// Enters a credit whose proof is waived, and returns its id.
pub fn Crew.enter_waived(self, name: Str, role: Str = "Painter") -> Text {
  id = @enter(@nora, credit_form(name, role))
  @waive(id, name)
  id
}

pub fn Crew.waive(self, id: Str, name: Str) {
  expect @pat.put("{@film}/credits/{id}/waiver", spelled(name)).status() == 200
}

pub fn Crew.rename(self, id: Str, name: Str) {
  expect @nora.patch("{@film}/credits/{id}", spelled(name)).status() == 200
}

pub fn Crew.change_role(self, id: Str, role: Str) {
  expect @nora.patch("{@film}/credits/{id}", json.object().put("role", role).finish()).status()
    == 200
}

pub fn Crew.withdraw(self, id: Str) { expect @nora.delete("{@film}/credits/{id}").status() == 204 }

// Returns the condition's id.
pub fn Crew.promise(
  self,
  by: TestClient,
  credit: Str,
  term: Term,
  codes: List<Text>? = none,
) -> Text {
  by.post("{@film}/conditions", condition(credit, term, codes)).text_at("id")
}

pub fn random_scope(edit rng: random.Rng) -> List<Text>? {
  match rng.below(6) {
    0 => ["FR"]
    1 => ["JP"]
    else => none
  }
}

// ## The running order

pub const usual_order = `{"departments":[{"heading":"Direction","roles":["Director"]},`
  + `{"heading":"Story","roles":["Writer","Story Artist"]},{"heading":"Sound","roles":["Mixer"]}]}`

pub const paint_order =
  `{"departments":[{"heading":"Paint","roles":["Painter"],"alphabetical":true}]}`

pub fn Crew.order_path(self) -> Text { "{@film}/running-order" }

pub fn Crew.set_order(self, body: Str) { expect @pat.put(@order_path(), body).status() == 200 }

pub data UsualCredits { mia: Text, sam: Text, uma: Text, wes: Text }

pub fn Crew.enter_usual(self) -> UsualCredits {
  for code in ["FR", "JP"] { @allot(code, 2_400) }

  UsualCredits {
    mia: @enter_waived("Mia Ek", "Mixer"),
    sam: @enter_waived("Sam Orr", "story artist"),
    uma: @enter_waived("Uma Li", "Caterer"),
    wes: @enter_waived("Wes Poe", "Writer"),
  }
}

pub const usual_roll = "[Story], Wes Poe, Sam Orr, [Sound], Mia Ek, [Additional Credits], Uma Li"

// ## Drafts

pub fn Crew.draft(self, code: Str) -> Reply { @pat.get("{@film}/territories/{code}/draft") }

// The roll of a draft or a release, and then how long the edition is.
pub fn roll_of(reply: Reply) -> Text {
  (screening, frames) = (Screening(reply.json_at("edition")), reply.int_at("edition.frames"))
  screening.expect_to_fit(reply.int_at("edition.allotted_frames"), card_rows: 4)
  "{screening.roll()} in {frames}"
}

// Each card's names, run together, and then how long the edition is.
pub fn Crew.cards_within(self, frames: Int) -> Text {
  @allot("FR", frames)
  draft = @draft("FR")
  cards = List.filled_by(draft.int_at("edition.cards.size"), card => {
    lines = "edition.cards.{card}.lines"
    List.filled_by(draft.int_at("{lines}.size"), at => draft.text_at("{lines}.{at}.name")).join("")
  })

  "{cards.join(" ")} in {draft.int_at("edition.frames")}"
}

// The `field` and the studio of each item in one of a conflict's lists.
pub fn with_studios(draft: Reply, list: Str, field: Str) -> List<Text> {
  List.filled_by(draft.int_at("{list}.size"), at => {
    "{draft.text_at("{list}.{at}.{field}")} of {draft.text_at("{list}.{at}.studio")}"
  })
}

// France's one conflict: its kind, its credits and its conditions.
pub fn Crew.sole_conflict(self) -> Text {
  draft = @draft("FR")
  expect draft.int_at("conflicts.size") == 1
  cited = with_studios(draft, "conflicts.0.credits", "name")
    + with_studios(draft, "conflicts.0.conditions", "term.kind")
  "{draft.text_at("conflicts.0.kind")}: {cited.join(", ")}"
}

// ## Releases

pub fn Crew.releases_path(self, code: Str) -> Text { "{@film}/territories/{code}/releases" }

// The producer asks to release the draft that they've `seen`, or else looks at today's first.
pub fn Crew.release(
  self,
  code: Str,
  seen: Reply? = none,
  also: List<Text>? = none,
  note: Str? = none,
) -> Reply {
  @pat.post(@releases_path(code), approval_of(seen else @draft(code), also, note))
}

pub fn Crew.read_release(self, code: Str, number: Int = 1) -> Reply {
  @sam.get("{@releases_path(code)}/{number}")
}

pub fn Crew.is_current(self, code: Str, number: Int = 1) -> Bool {
  @read_release(code, number).json_at("is_current") == "true"
}

// Gives a territory all the releases that it may have. The last is current.
pub fn Crew.use_up_releases(self, code: Str) {
  for number in 1..=100 {
    @allot(code, 1_000 + number)
    expect @release(code).int_at("number") == number
  }
}
