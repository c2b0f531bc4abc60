// These tests break each rule in `State.rules` on purpose. The routes never do, so nothing else
// would notice if a rule were weakened or removed.
import settings { Given }
import ./arrange { arrange }
import ./briefing
import ./departments { Department }
import ./producers { Producers }
import ./samples
import ./scope { Code }

with Given = settings.give(Producers { names: none })

fn film_by(producer: Str) -> Film { Film { title: "Moon Fox", producer } }
fn seat(studio: Str) -> Seat { Seat { account: "someone", studio } }

// Pat produces the film "fox". Nora coordinates for North, and Sam for South. North has
// entered Ann as "a" and Di as "d", and South has promised Di a card alone. Both are Directors, and
// that role's place is stored.
fn sample_state() -> State {
  var state = State {}
  state.films.put("fox", film_by("pat"))
  state.seats.put(("fox", "nora"), seat("North"))
  state.seats.put(("fox", "sam"), seat("South"))
  allot(edit state, "FR", 1_000)
  enter(edit state, "a", anns_entry())
  enter(edit state, "d", entry_for("Di"))
  promise(edit state, "solo", "South", :alone)
  place(edit state, "a", "Director")
  state
}

fn place(edit state: State, credit: Str, role: Label) {
  state.role_places.put(("fox", credit, 0), Private("fox", PlacedRole { role }))
}

fn is_allowed(user_id: Str, make_edit: fn(edit State)) -> Bool {
  is_allowed_from(sample_state(), user_id, make_edit)
}

fn is_allowed_from(before: State, user_id: Str, make_edit: fn(edit State)) -> Bool {
  var after = copy before, tx = saved_state.fake_tx(user_id, Moment.epoch())
  make_edit(edit after)
  saved_state.run_rules(before, after, edit tx)
  tx.broken_rule is none
}

test "a film stays with the producer who started it" {
  expect is_allowed("bo", state => state.films.put("owl", film_by("bo")))
  expect not is_allowed("bo", state => state.films.put("owl", film_by("pat")))
  expect not is_allowed("bo", state => state.films.put("fox", film_by("bo")))
  expect not is_allowed("pat", state => state.films.remove("fox"))
}

test "an account that isn't listed starts no film, and keeps those that it has"
    with Given = settings.give(Producers { names: ["lee"] }) {
  expect not is_allowed("pat", state => state.films.put("owl", film_by("pat")))
  expect is_allowed("pat", state => allot(edit state, "JP", 1_000))
}

test "a producer has at most 20 films" {
  count = each(20, 21)
  allowed = is_allowed("bo", state => {
    for i in 0..count { state.films.put("{i}", film_by("bo")) }
  })

  expect allowed == (count == 20)
}

// Returns those who may make this edit. Ann is a contributor, and Bo is an outsider.
fn who_may(make_edit: fn(edit State)) -> Text {
  ["pat", "nora", "sam", "ann", "bo"].filter(user => is_allowed(user, make_edit)).join(" ")
}

test "only the producer appoints coordinators, up to 200" {
  expect who_may(state => state.seats.put(("fox", "sam"), seat("North"))) == "pat"
  expect who_may(state => state.seats.remove(("fox", "sam"))) == "pat"
  expect who_may(state => for i in 2..200 { state.seats.put(("fox", "{i}"), seat("East")) })
    == "pat"
  expect who_may(state => for i in 2..201 { state.seats.put(("fox", "{i}"), seat("East")) }) == ""
}

fn allot(edit state: State, code: Str, frames: Int) {
  state.territories.put(("fox", code), Private("fox", Territory { frames }))
}

test "only the producer sets territories, up to 250, and nobody removes one" {
  expect who_may(state => allot(edit state, "FR", 1)) == "pat"
  expect who_may(state => for i in 1..250 { allot(edit state, "{i}", 1) }) == "pat"
  expect who_may(state => for i in 1..251 { allot(edit state, "{i}", 1) }) == ""
  expect who_may(state => state.territories.remove(("fox", "FR"))) == ""
}

fn head_directors(edit state: State, heading: Str) {
  order = RunningOrder { departments: [Department { heading, roles: ["Director"] }] }
  state.running_orders.put("fox", Private("fox", order))
}

test "only the producer sets the running order, and no other film can be made its owner" {
  expect who_may(state => head_directors(edit state, "Direction")) == "pat"
  expect who_may(state => {
    state.running_orders.put("fox", Private("owl", departments.no_departments))
  }) == ""
}

fn anns_entry() -> Entry {
  contributor = Account { id: "ann", name: "ann" }
  Entry { studio: "North", name: "Ann", role: "Director", contributor, territories: none }
}

fn entry_for(name: Str) -> Entry { Entry { ..anns_entry(), name, contributor: none } }

fn enter(edit state: State, id: Str, entry: Entry) {
  state.credits.put(("fox", id), Private("fox", entry))
}

test "only its studio enters, changes or withdraws a credit" {
  expect who_may(state => enter(edit state, "b", entry_for("Bo"))) == "nora"
  expect who_may(state => enter(edit state, "a", Entry { ..anns_entry(), role: "Runner" }))
    == "nora"
  expect who_may(state => enter(edit state, "a", Entry { ..anns_entry(), studio: "South" })) == ""
  expect who_may(state => state.credits.remove(("fox", "a"))) == "nora"
}

test "nobody gives a credit a name or a role that can't be seen" {
  set_time_limit(120s)
  for mark in samples.blanks() {
    blank = "{mark} {mark}"
    expect who_may(state => enter(edit state, "a", proofed(:approved, blank))) == ""
    expect who_may(state => enter(edit state, "b", Entry { ..entry_for("Bo"), role: blank })) == ""
    expect who_may(state => enter(edit state, "b", entry_for("{mark}B"))) == "nora"
  }
}

test "only its studio gives a credit a surname, which has to be seen" {
  for (surname, allowed) in [("Lee", "nora"), ("\u{200b}", "")] {
    expect who_may(state => enter(edit state, "a", Entry { ..anns_entry(), surname })) == allowed
    expect who_may(state => enter(edit state, "a", Entry { ..proofed(:approved), surname })) == ""
  }
}

test "a role keeps its place for just as long as a credit has it" {
  var before = sample_state()
  for id in ["m", "n"] {
    enter(edit before, id, Entry { ..entry_for(id), role: "Mixer" })
  }

  is_stored = each(false, true)
  if is_stored { place(edit before, "m", "MIXER") }

  expect is_allowed_from(before, "nora", state => state.credits.remove(("fox", "m"))) == is_stored
  moved = Entry { ..anns_entry(), role: "Mixer" }
  expect is_allowed_from(before, "nora", state => enter(edit state, "a", moved)) == is_stored
  expect is_allowed_from(before, "nora", state => {
    for id in ["m", "n"] { state.credits.remove(("fox", id)) }
  }) != is_stored

  expect not is_allowed_from(before, "nora", state => place(edit state, "b", "Mixer"))
  expect not is_allowed_from(before, "nora", state => place(edit state, "b", "Gaffer"))
}

test "a film has at most 10,000 credits" {
  count = each(10_000, 10_001)
  allowed =
    is_allowed("nora", state => for i in 2..count { enter(edit state, "{i}", entry_for("{i}")) })
  expect allowed == (count == 10_000)
}

fn promise(edit state: State, id: Str, studio: Str, term: Term) {
  clause = Clause { studio, credit: "d", term, territories: none }
  state.conditions.put(("fox", id), Private("fox", clause))
}

test "only its studio records, changes or withdraws a condition" {
  expect who_may(state => promise(edit state, "new", "North", :first)) == "nora"
  expect who_may(state => promise(edit state, "solo", "South", :on_card)) == "sam"
  expect who_may(state => promise(edit state, "solo", "North", :on_card)) == ""
  expect who_may(state => state.conditions.remove(("fox", "solo"))) == "sam"
  expect who_may(state => state.credits.remove(("fox", "d"))) == ""
}

test "a condition names credits that exist" {
  expect who_may(state => promise(edit state, "new", "South", samples.before("a"))) == "sam"
  expect who_may(state => promise(edit state, "new", "South", samples.before("nobody"))) == ""

  orphan = Clause { studio: "South", credit: "nobody", term: :alone, territories: none }
  expect who_may(state => state.conditions.put(("fox", "new"), Private("fox", orphan))) == ""
}

test "a credit that a condition names as the other can't be withdrawn" {
  var before = sample_state()
  promise(edit before, "new", "South", samples.before("a"))
  expect not is_allowed_from(before, "nora", state => state.credits.remove(("fox", "a")))
}

fn any_scope() -> Codes? {
  match each("", "FR", "JP", "FR JP") {
    "" => none
    listed => Codes.of(listed.words().map(code => Code.of(code) else panic("it's a code")))
  }
}

// "DE" stands for a territory that the producer may add later.
fn codes_in(listed: Codes?) -> List<Text> {
  codes = listed else return ["DE", "FR", "JP"]
  codes.map(code => copy code[..])
}

test "a credit may leave just the territories where no condition depends on it" {
  (anns, was, now, promised) = (any_scope(), any_scope(), any_scope(), any_scope())
  is_on_di = each(true, false)
  (credit, other, its_scope) = if is_on_di { ("d", "a", was) } else { ("a", "d", anns) }

  // The route refuses a condition that lists a territory which doesn't show its credit.
  if promised is not none and not codes_in(promised).all(code => codes_in(its_scope).has(code)) {
    return
  }

  var before = sample_state()
  allot(edit before, "JP", 1_000)
  enter(edit before, "a", Entry { ..anns_entry(), territories: anns })
  enter(edit before, "d", Entry { ..entry_for("Di"), territories: was })
  clause = Clause { studio: "South", credit, term: samples.before(other), territories: promised }
  before.conditions.put(("fox", "solo"), Private("fox", clause))

  needed =
    codes_in(promised).filter(code => codes_in(its_scope).has(code) and codes_in(was).has(code))
  moved = Entry { ..entry_for("Di"), territories: now }
  expect is_allowed_from(before, "nora", state => enter(edit state, "d", moved))
    == needed.all(code => codes_in(now).has(code))
}

test "a credit keeps its contributor just while another studio's condition depends on it" {
  (studio, is_on_ann) = (each("North", "South"), each(true, false))
  (was, now) = (each("", "ann"), each("", "ann", "bob"))
  (credit, other) = if is_on_ann { ("a", "d") } else { ("d", "a") }

  var before = sample_state()
  enter(edit before, "a", anns_entry_for(was))
  clause = Clause { studio, credit, term: samples.before(other), territories: none }
  before.conditions.put(("fox", "new"), Private("fox", clause))
  expect is_allowed_from(before, "nora", state => enter(edit state, "a", anns_entry_for(now)))
    == (studio == "North" or was == "" or was == now)
}

test "a credit keeps its role just while another studio's condition depends on it" {
  (studio, is_on_ann) = (each("North", "South"), each(true, false))
  (role, is_retyped) =
    each(("Caterer", false), ("Art Director", false), (" DIRECTOR\u{a0}", true), ("Director", true))
  (credit, other) = if is_on_ann { ("a", "d") } else { ("d", "a") }

  var before = sample_state()
  clause = Clause { studio, credit, term: samples.before(other), territories: none }
  before.conditions.put(("fox", "new"), Private("fox", clause))
  changed = Entry { ..anns_entry(), name: each("Ann", "Anne"), role }
  expect is_allowed_from(before, "nora", state => enter(edit state, "a", changed))
    == (studio == "North" or is_retyped)
}

// An empty id is no account.
fn anns_entry_for(id: Str) -> Entry {
  Entry { ..anns_entry(), contributor: if id == "" { none } else { Account { id, name: id } } }
}

test "an account can have a role twice just if no territory shows both" {
  (first, second) = (any_scope(), any_scope())
  var before = sample_state()
  enter(edit before, "a", Entry { ..anns_entry(), territories: first })
  again = Entry { ..anns_entry(), name: "アン", territories: second }
  expect is_allowed_from(before, "nora", state => enter(edit state, "b", again))
    == not codes_in(first).any(code => codes_in(second).has(code))
}

test "a film has at most 10,000 conditions" {
  count = each(10_000, 10_001)
  allowed =
    is_allowed("sam", state => for i in 1..count { promise(edit state, "{i}", "South", :last) })
  expect allowed == (count == 10_000)
}

fn proofed(proof: Proof, name: Str = "Ann") -> Entry { Entry { ..anns_entry(), name, proof } }

test "only its contributor approves a name, and only the producer waives that" {
  expect who_may(state => enter(edit state, "a", proofed(:approved, "Anne"))) == "ann"
  expect who_may(state => enter(edit state, "a", proofed(:waived))) == "pat"
  expect who_may(state => enter(edit state, "a", proofed(:waived, "Anne"))) == ""
  expect who_may(state => enter(edit state, "a", Entry { ..proofed(:approved), role: "Star" }))
    == ""
  expect who_may(state => enter(edit state, "b", Entry { ..entry_for("Bo"), proof: :approved }))
    == ""
}

test "a studio can't carry a proof over to another name or person" {
  approved = proofed(:approved)
  var before = sample_state()
  enter(edit before, "a", approved)
  expect is_allowed_from(before, "nora", state => enter(edit state, "a", Entry {
    ..approved,
    role: "Writer",
  }))

  changed = each(Entry { ..approved, name: "Anne" }, Entry { ..approved, contributor: none })
  expect not is_allowed_from(before, "nora", state => enter(edit state, "a", changed))
}

test "a contributor may take another entry's name, and a studio may not" {
  expect who_may(state => enter(edit state, "a", proofed(:approved, "di"))) == "ann"
  expect who_may(state => enter(edit state, "a", proofed(:waiting, "di"))) == ""
}

// ## Releases

// The sample, with both names proofed.
fn ready_state() -> State {
  var state = sample_state()
  enter(edit state, "a", proofed(:approved))
  enter(edit state, "d", Entry { ..entry_for("Di"), proof: :waived })
  state
}

fn draft_of(state: State) -> Edition {
  reader = private_rows.read_as("fox")
  brief = briefing.brief_for(state, reader, "FR") else panic("it has FR")
  arrange(brief, briefing.sorting_for(state, reader, brief))
}

fn release(edit state: State, number: Int, released: Edition) {
  summary = Release { at: Moment.epoch(), fingerprint: released.fingerprint(), note: none }
  state.releases.put(("fox", "FR", number), Private("fox", summary))
  state.editions.put(("fox", "FR", number), Private("fox", released))
}

test "only the producer releases, up to 100 times" {
  (before, draft) = (ready_state(), draft_of(ready_state()))
  expect is_allowed_from(before, "pat", state => for i in 1..=100 { release(edit state, i, draft) })
  expect not is_allowed_from(
    before,
    "pat",
    state => for i in 1..=101 { release(edit state, i, draft) },
  )
  expect not is_allowed_from(before, each("nora", "ann"), state => release(edit state, 1, draft))
}

test "an edition can't be released once the film has moved on from it" {
  draft = draft_of(ready_state())
  var before = ready_state()
  match each(0..6) {
    0 => enter(edit before, "b", Entry { ..entry_for("Bo"), proof: :waived })
    1 => enter(edit before, "a", proofed(:approved, "Anne"))
    2 => enter(edit before, "a", proofed(:waiting))
    3 => promise(edit before, "new", "South", samples.min_size(2))
    4 => head_directors(edit before, "Direction")
    else => allot(edit before, "FR", 197)
  }

  expect not is_allowed_from(before, "pat", state => release(edit state, 1, draft))
}

test "an edition that credits someone twice can't be released" {
  var before = ready_state()
  enter(edit before, "a", proofed(:approved, "di"))
  expect not is_allowed_from(before, "pat", state => release(edit state, 1, draft_of(before)))
}

fn any_stored_entry() -> Entry {
  role = each("Writer", "Key Animator", "key\u{a0}animator")
  Entry { ..anns_entry_for(each("", "ann", "bob")), name: each("Ann", "Bo"), role, proof: :waived }
}

fn are_twins(a: Entry, b: Entry) -> Bool {
  have_accounts = a.contributor is not none and b.contributor is not none
  (a.role == "Writer") == (b.role == "Writer")
    and if have_accounts { a.contributor == b.contributor } else { a.name == b.name }
}

test "whatever entries are stored, they can be released just if nobody has a role twice" {
  (a, b, c) = (any_stored_entry(), any_stored_entry(), any_stored_entry())
  var before = ready_state()
  for (id, entry) in [("a", a), ("b", b), ("c", c)] { enter(edit before, id, entry) }
  expect is_allowed_from(before, "pat", state => release(edit state, 1, draft_of(before)))
    == not (are_twins(a, b) or are_twins(a, c) or are_twins(b, c))
}

// Other ways to type two words, which an audience would read as the same.
fn lookalikes(first: Str, second: Str) -> List<Text> {
  samples.spaces().flat_map(space => ["{first}{space}{second}", "{space}{first} {space}{second} "])
    + samples.invisibles().map(mark => "{mark} {first}{mark} {mark} {second}")
}

test "no space or invisible character lets someone be entered or released twice" {
  entry = Entry { ..entry_for("Di Lu"), role: "Key Animator", proof: :waived }
  var alone = ready_state()
  enter(edit alone, "d", entry)
  place(edit alone, "d", entry.role)

  copies = lookalikes("Di", "Lu").map(name => Entry { ..entry, name })
    + lookalikes("Key", "Animator").map(role => Entry { ..entry, role })
  expect copies.size > 8_000
  for twin in copies {
    waiting = Entry { ..twin, proof: :waiting }
    expect not is_allowed_from(alone, "nora", state => enter(edit state, "b", waiting))

    var doubled = copy alone
    enter(edit doubled, "b", twin)
    expect not is_allowed_from(doubled, "pat", state => release(edit state, 1, draft_of(doubled)))
  }

  // A difference that can be seen makes another person.
  other = Entry { ..entry, name: each("DiLu", "Di Lú", "Di-Lu", "Lu Di"), proof: :waiting }
  expect is_allowed_from(alone, "nora", state => enter(edit state, "b", other))
}

test "a release takes the next number, and the fingerprint of its own edition" {
  (before, draft) = (ready_state(), draft_of(ready_state()))
  expect is_allowed_from(before, "pat", state => release(edit state, 1, draft))
  expect not is_allowed_from(before, "pat", state => release(edit state, each(0, 2), draft))
  expect not is_allowed_from(before, "pat", state => {
    release(edit state, 1, draft)
    summary = Release { at: Moment.epoch(), fingerprint: "of another draft", note: none }
    state.releases.put(("fox", "FR", 1), Private("fox", summary))
  })
}

test "a release and its edition are saved together" {
  expect not is_allowed_from(ready_state(), "pat", state => {
    release(edit state, 1, draft_of(state))
    key = ("fox", "FR", 1)
    if each(true, false) { state.releases.remove(key) } else { state.editions.remove(key) }
  })
}

test "a release is never changed or removed" {
  var before = ready_state()
  release(edit before, 1, draft_of(before))
  allot(edit before, "FR", 999)
  expect is_allowed_from(before, "pat", state => release(edit state, 2, draft_of(before)))
  expect not is_allowed_from(before, "pat", state => release(edit state, 1, draft_of(before)))
  expect not is_allowed_from(before, "pat", state => {
    state.releases.remove(("fox", "FR", 1))
    state.editions.remove(("fox", "FR", 1))
  })
}
