// The routes by which the producer releases editions.
import error
import format { Flat }
import json { Json }
import server/http { Created, Request, Response, SignedIn }
import server/private_rows { Private, Reader }
import server/verbs { Verbs }
import ./access
import ./arrange { arrange }
import ./briefing { awaiting_proof, brief_for, Draft, sorting_for }
import ./corrections { Corrections }
import ./cue_sheet { CueSheet }
import ./edition { Edition }
import ./rules
import ./scope { Code, Codes }
import ./state { database, open, Release, State }
import ./territories
import ./text_rules { Label, UnmarkedLabel }
import ./twins

pub fn add_routes(edit router: http.Router<Text>) {
  // A change usually gets one second, which isn't enough to check the largest edition with
  // headings. The time limit and the memory are for 21 of those.
  router.with(http.Options { cpu: 10s, time_limit: 10m, memory: 6 << 30 }, group => {
    group.write("POST /films/:film/territories/:code/releases", create)
  })

  router.read("GET /films/:film/territories/:code/releases", list)
  router.read("GET /films/:film/territories/:code/releases/:number", show)
}

type OtherCodes = List<Code>
  where it.size <= 20 and Set.of(it).size == it.size, "must list up to 20 territories, each once"

// `fingerprint` is that of the draft which the producer has looked at.
data Form is Json { fingerprint: Text, note: UnmarkedLabel? = none, also: OtherCodes? = none }
data Summary is Json { number: Int, released_at: Moment, fingerprint: Text, note: Text? }
data Numbered { territory: Text, number: Int }
data CreatedReply is Json { summary: Flat<Summary>, also: List<Numbered>? }

fn summary_of(number: Int, release: Release) -> Summary {
  Summary { number, released_at: release.at, fingerprint: release.fingerprint, note: release.note }
}

fn summary_at(state: State, reader: Reader, code: Str, number: Int) -> Summary? {
  summary_of(number, open(try state.releases.get((reader.owner, code, number)), reader))
}

fn create(caller: SignedIn<Text>, request: Request, film: Str, code: Code, form: Form) -> Response {
  // Arranging can be slow, so it's done before the change, which other writers have to wait for.
  // Nothing about the draft is refused until the change, so that a retry gets its first reply.
  (draft, others) = database.read(request, state => {
    insider = access.reading(state, caller, film)
    insider.must_produce()
    own = draft_for(state, insider.reader, code)
    codes = form.also else []
    error.check(not codes.has(code), "`also` can't list the territory in the path.")
    territories.must_exist(state, film, Codes.of(copy codes))
    (own, codes.map(other => (other, draft_for(state, insider.reader, other))))
  })

  // It's all one change, so a refusal or a crash leaves every territory as it was.
  database.write(request, caller, (state, tx) => {
    insider = access.writing(state, tx, film)
    insider.must_produce()
    own = approved(state, insider.reader, code, draft, form.fingerprint)
    also = due_among(state, insider.reader, others, own.edition)

    saved = save(edit state, insider.reader, [own] + also, tx.now, form.note)
    summary = summary_at(state, insider.reader, code, saved[0].number) else panic("it was saved")
    Created(CreatedReply {
      summary: Flat(summary),
      also: if form.also is none { none } else { copy saved[1..] },
    }).respond()
  })
}

// Returns none if the territory's conditions conflict.
fn draft_for(state: State, reader: Reader, code: Str) -> Draft? {
  brief = error.found(brief_for(state, reader, code))
  sorting = sorting_for(state, reader, brief)
  arranged = arrange(brief, sorting) catch _ { return none }
  Draft { edition: arranged, brief, sorting }
}

// ## Deciding what to release

// An edition that's ready to be released in a territory.
data Due { code: Text, edition: read Edition, fingerprint: Text }

spec fn is_sound(state: State, reader: Reader, code: Str, shown: Edition) -> Bool {
  briefing.is_true_to_record(state, reader, code, shown)
    and every line in shown.lines { briefing.is_proofed(state, reader, line.credit.id) }
    and twins.are_absent(state, reader, shown.credits())
}

spec fn may_be_released(state: State, reader: Reader, due: Due) -> Bool {
  is_sound(state, reader, due.code, due.edition) and due.fingerprint == due.edition.fingerprint()
}

// The territory in the path. Its draft has to be the one that the producer saw, which is asked
// before anything about its names, and it's refused where another territory would be skipped.
fn approved(state: State, reader: Reader, code: Str, arranged: Draft?, fingerprint: Str) -> Due {
  from arranged
  claim if succeeds { may_be_released(state, reader, result) }
  claim if succeeds { result.code == code and result.fingerprint == fingerprint }

  draft = arranged else fail in_conflict()
  if draft.edition.fingerprint() != fingerprint { fail draft_changed() }
  if unless_latest(state, reader, code, draft, fingerprint) is some(due) { return due }

  // A name can await proof again without changing the draft. That's the refusal to act on.
  must_be_proofed(state, reader, draft.edition)
  fail error.conflict("This draft is already the latest release.", code: "already_released")
}

// Those of these territories that go out along with the edition that the producer has `seen`. A
// refusal's message begins with the territory's code.
fn due_among(state: State, reader: Reader, drafts: [(Code, Draft?)], seen: Edition) -> List<Due> {
  from drafts
  claim if succeeds {
    every due in result { may_be_released(state, reader, due) }
  }

  claim if succeeds {
    every due in result { due.edition.lines == seen.lines }
  }

  var found = List<Due>()
  for (code, arranged) in drafts {
    draft = arranged else fail error.with_field(in_conflict(), code)
    outcome = unless_latest(state, reader, code, draft, draft.edition.fingerprint()) catch e {
      fail error.with_field(e, code)
    }

    found.push(outcome else continue)
  }

  // Rule 5 of NOTES.md. It comes last so that it takes the place of no other refusal.
  if found.first_where(due => not due.edition.looks_like(seen)) is some(unseen) {
    refusal = error.conflict(
      "This draft isn't the one that you saw. Look at it, and release it by itself.",
      code: "draft_changed",
    )
    fail error.with_field(refusal, unseen.code)
  }

  found
}

// The checks that every territory gets. Returns none if the draft is already its latest release.
// Nothing is then released there, so it needs neither proofs nor room.
fn unless_latest(state: State, reader: Reader, code: Str, draft: Draft, fingerprint: Str) -> Due? {
  from draft
  proved require fingerprint == draft.edition.fingerprint()
  claim if succeeds and result is some(due) { may_be_released(state, reader, due) }
  claim if succeeds and result is some(due) { due.code == code and due.fingerprint == fingerprint }

  must_still_stand(state, reader, code, draft)
  if is_latest(state, reader, code, fingerprint) { return none }
  must_be_proofed(state, reader, draft.edition)
  must_have_room(state, reader, code)
  Due { code, edition: draft.edition, fingerprint }
}

fn in_conflict() -> error.Error {
  error.conflict("The draft has conflicts.", code: "in_conflict")
}

fn draft_changed() -> error.Error {
  error.conflict("The draft has changed. Look at it again.", code: "draft_changed")
}

// The film may have changed since the draft was arranged, so this checks it against the rows again.
fn must_still_stand(state: State, reader: Reader, code: Str, draft: Draft) {
  if not briefing.is_draft_current(state, reader, code, draft) { fail draft_changed() }

  if not twins.among(state, reader, draft.edition.credits()).is_empty() {
    fail error.conflict("Someone is credited twice.", code: "in_conflict")
  }
}

fn must_be_proofed(state: State, reader: Reader, shown: Edition) {
  if not awaiting_proof(state, reader, shown.lines).is_empty() {
    fail error.conflict("Some names haven't been proofed.", code: "awaiting_proof")
  }
}

fn is_latest(state: State, reader: Reader, code: Str, fingerprint: Str) -> Bool {
  latest = state.releases.all().under((reader.owner, code)).reversed().limit(1).values()
  latest.any(row => open(row, reader).fingerprint == fingerprint)
}

// The store's rules have the same quota, but they're asked only at the end of the change, and don't
// say which territory is full.
fn must_have_room(state: State, reader: Reader, code: Str) {
  if state.releases.count_under((reader.owner, code)) >= rules.max_releases {
    fail error.conflict("A territory may have {rules.max_releases} releases.")
  }
}

// ## Saving it

spec fn release_count(state: State, film: Str, code: Str) -> Int {
  state.releases.count_in(:under((film, code)))
}

spec fn is_saved_at(state: State, reader: Reader, key: (Text, Text, Int), due: Due) -> Bool {
  key.0 == reader.owner
    and key.1 == due.code
    and state.releases.row(key)?.read(reader)?.fingerprint == due.fingerprint
    and state.editions.row(key)?.read(reader) is some(shown)
    and identical(shown, due.edition)
}

spec fn are_saved_as(state: State, reader: Reader, batch: [Due], saved: [Numbered]) -> Bool {
  saved.size == batch.size and every i in 0..batch.size {
    saved[i].territory == batch[i].code
      and is_saved_at(state, reader, (reader.owner, batch[i].code, saved[i].number), batch[i])
  }
}

// Nothing has changed but that there are new releases, each of which is one of these.
spec fn only_adds(before: State, after: State, reader: Reader, batch: [Due]) -> Bool {
  identical(after, State { ..before, releases: after.releases, editions: after.editions })
    and every code: Text {
      release_count(before, reader.owner, code) <= release_count(after, reader.owner, code)
    }
    and every key: (Text, Text, Int) {
      (identical(after.releases.row(key), before.releases.row(key))
          and identical(after.editions.row(key), before.editions.row(key)))
        or (before.releases.row(key) is none
          and before.editions.row(key) is none
          and release_count(before, key.0, key.1) < key.2 <= release_count(after, key.0, key.1)
          and any due in batch { is_saved_at(after, reader, key, due) })
    }
}

fn save(
  edit state: State,
  reader: Reader,
  batch: [Due],
  at: Moment,
  note: Label?,
) -> List<Numbered> {
  proved require every due in batch { may_be_released(state, reader, due) }
  claim only_adds(old state, state, reader, batch)
  claim are_saved_as(state, reader, batch, result)
  claim every key: (Text, Text, Int) {
    if (old state).editions.row(key) is none
        and state.editions.row(key)?.read(reader) is some(shown) {
      is_sound(state, reader, key.1, shown)
    }
  }

  film = reader.owner
  var saved = List<Numbered>()
  for due in batch {
    invariant only_adds(old state, state, reader, batch)

    number = state.releases.count_under((film, due.code)) + 1
    release = Release { at, fingerprint: due.fingerprint, note }
    state.releases.insert((film, due.code, number), Private(film, release))
    state.editions.insert((film, due.code, number), Private(film, due.edition))
    prove is_saved_at(state, reader, (film, due.code, number), due)
    saved.push(Numbered { territory: due.code, number })
  }

  // Whether an edition is sound doesn't depend on any release.
  prove every due in batch { is_sound(state, reader, due.code, due.edition) }
  saved
}

// ## Reading releases

data ReleasesReply is Json { releases: List<Summary> }

fn list(caller: SignedIn<Text>, request: Request, film: Str, code: Code) -> ReleasesReply {
  database.read(request, state => {
    reader = access.reading(state, caller, film).reader
    if not state.territories.has((film, code)) { fail error.not_found() }
    rows = state.releases.all().under((film, code)).to_list()
    ReleasesReply { releases: rows.map(((key, row)) => summary_of(key.2, open(row, reader))) }
  })
}

// `is_current` says whether the edition would still meet what's on record today, running order
// included.
data ReleaseReply is Json {
  summary: Flat<Summary>,
  is_current: Bool,
  corrections: Corrections?,
  edition: CueSheet,
}

fn show(
  caller: SignedIn<Text>,
  request: Request,
  film: Str,
  code: Code,
  number: Int,
) -> ReleaseReply {
  database.read(request, state => {
    reader = access.reading(state, caller, film).reader
    summary = error.found(summary_at(state, reader, code, number))
    released = edition_of(state, reader, code, number)
    ReleaseReply {
      summary: Flat(summary),
      is_current: briefing.is_current(state, reader, code, released),
      corrections: corrections_to(state, reader, code, number - 1, released),
      edition: CueSheet(released),
    }
  })
}

// What `later` changes in the release with this number. Number 0 is no release, and gives none.
pub fn corrections_to(
  state: State,
  reader: Reader,
  code: Str,
  number: Int,
  later: Edition,
) -> Corrections? {
  if number == 0 { return none }
  corrections.between(edition_of(state, reader, code, number).lines, later.lines)
}

fn edition_of(state: State, reader: Reader, code: Str, number: Int) -> Edition {
  row = state.editions.get((reader.owner, code, number)) else panic("each release has an edition")
  open(row, reader)
}
