// The routes by which the producer releases editions.
import error
import format { Flat }
import json { Json }
import server/http { Created, Request, Response, SignedIn }
import server/private_rows { Private, Reader }
import server/verbs { Verbs }
import ./access
import ./arrange { arrange }
import ./brief { Brief, Label }
import ./briefing { awaiting_proof, brief_for }
import ./corrections { Corrections }
import ./cue_sheet { CueSheet }
import ./edition { Edition }
import ./rules
import ./scope { Code, Codes }
import ./state { database, open, Release, State }
import ./territories
import ./twins

pub fn add_routes(edit router: http.Router<Text>) {
  // A change usually gets one second, which isn't enough to check the largest edition with
  // headings. The time limit and the memory are for 21 of those.
  router.with(http.Options { cpu: 10s, time_limit: 10m, memory: 6 << 30 }, group => {
    group.write("POST /films/:film/territories/:code/releases", create)
  })

  router.read("GET /films/:film/territories/:code/releases", list)
  router.read("GET /films/:film/territories/:code/releases/:number", show)
}

type OtherCodes = List<Code>
  where it.size <= 20 and Set.of(it).size == it.size, "must list up to 20 territories, each once"

// `fingerprint` is that of the draft which the producer has looked at.
data Form is Json { fingerprint: Text, note: Label? = none, also: OtherCodes? = none }
data Summary is Json { number: Int, released_at: Moment, fingerprint: Text, note: Text? }
data Numbered { territory: Text, number: Int }
data CreatedReply is Json { summary: Flat<Summary>, also: List<Numbered>? }

fn summary_of(number: Int, release: Release) -> Summary {
  Summary { number, released_at: release.at, fingerprint: release.fingerprint, note: release.note }
}

fn create(caller: SignedIn<Text>, request: Request, film: Str, code: Code, form: Form) -> Response {
  // Arranging can be slow, so it's done before the change, which other writers have to wait for.
  // Nothing about the draft is refused until the change, so that a retry gets its first reply.
  (draft, others) = database.read(request, state => {
    insider = access.reading(state, caller, film)
    insider.must_produce()
    own = draft_for(state, insider.reader, code)
    codes = form.also else []
    error.check(not codes.has(code), "`also` can't list the territory in the path.")
    territories.must_exist(state, film, Codes.of(copy codes))
    (own, codes.map(other => (other, draft_for(state, insider.reader, other))))
  })

  // It's all one change, so a refusal or a crash leaves every territory as it was.
  database.write(request, caller, (state, tx) => {
    insider = access.writing(state, tx, film)
    insider.must_produce()
    approved = draft else fail in_conflict()
    must_be_ready(state, insider.reader, code, approved, form.fingerprint)

    release = Release { at: tx.now, fingerprint: form.fingerprint, note: form.note }
    number = save(edit state, film, code, release, approved.edition)
    also = release_others(edit state, insider.reader, others, release, approved.edition)
    Created(CreatedReply {
      summary: Flat(summary_of(number, release)),
      also: if form.also is none { none } else { also },
    }).respond()
  })
}

// Releases these territories along with `first`, whose edition the producer has `seen`. A refusal's
// message begins with the territory's code.
fn release_others(
  edit state: State,
  reader: Reader,
  drafts: [(Code, Draft?)],
  first: Release,
  seen: Edition,
) -> List<Numbered> {
  var released = List<Numbered>(), unseen = List<Text>()
  for (code, arranged) in drafts {
    draft = arranged else fail error.with_field(in_conflict(), code)
    outcome = release_unless_latest(edit state, reader, code, draft, first) catch e {
      fail error.with_field(e, code)
    }

    released.push(Numbered { territory: code, number: outcome else continue })
    if not draft.edition.looks_like(seen) { unseen.push(code) }
  }

  // Rule 5 of NOTES.md. It comes last so that it takes the place of no other refusal.
  if unseen.first() is some(code) {
    refusal = error.conflict(
      "This draft isn't the one that you saw. Look at it, and release it by itself.",
      code: "draft_changed",
    )
    fail error.with_field(refusal, code)
  }

  released
}

// Returns the release's number, or none if the draft is already the latest release.
fn release_unless_latest(
  edit state: State,
  reader: Reader,
  code: Str,
  draft: Draft,
  first: Release,
) -> Int? {
  must_be_sound(state, reader, code, draft)
  fingerprint = draft.edition.fingerprint()
  if is_latest(state, reader, code, fingerprint) { return none }
  must_be_proofed(state, reader, draft.edition)
  save(edit state, reader.owner, code, Release { ..first, fingerprint }, draft.edition)
}

// An edition, and the brief that it was arranged from.
data Draft { edition: Edition, source: Brief }

// Returns none if the territory's conditions conflict.
fn draft_for(state: State, reader: Reader, code: Str) -> Draft? {
  source = error.found(brief_for(state, reader, code))
  arranged = arrange(source) catch _ { return none }
  Draft { edition: arranged, source }
}

fn in_conflict() -> error.Error {
  error.conflict("The draft has conflicts.", code: "in_conflict")
}

fn draft_changed() -> error.Error {
  error.conflict("The draft has changed. Look at it again.", code: "draft_changed")
}

fn must_be_ready(state: State, reader: Reader, code: Str, draft: Draft, fingerprint: Str) {
  if draft.edition.fingerprint() != fingerprint { fail draft_changed() }
  must_be_sound(state, reader, code, draft)
  must_be_proofed(state, reader, draft.edition)
  if is_latest(state, reader, code, fingerprint) {
    fail error.conflict("This draft is already the latest release.", code: "already_released")
  }
}

// The film may have changed since the draft was arranged, so this checks it against the rows again.
fn must_be_sound(state: State, reader: Reader, code: Str, draft: Draft) {
  if not briefing.is_current(state, reader, code, draft.edition, draft.source) {
    fail draft_changed()
  }

  if not twins.among(state, reader, draft.edition.credits()).is_empty() {
    fail error.conflict("Someone is credited twice.", code: "in_conflict")
  }
}

fn must_be_proofed(state: State, reader: Reader, shown: Edition) {
  if not awaiting_proof(state, reader, shown.lines).is_empty() {
    fail error.conflict("Some names haven't been proofed.", code: "awaiting_proof")
  }
}

fn is_latest(state: State, reader: Reader, code: Str, fingerprint: Str) -> Bool {
  latest = state.releases.all().under((reader.owner, code)).reversed().limit(1).values()
  latest.any(row => open(row, reader).fingerprint == fingerprint)
}

// Returns the release's number. The store's rules have the same quota, but they're asked only at
// the end of the change, and don't say which territory is full.
fn save(edit state: State, film: Str, code: Str, release: Release, shown: Edition) -> Int {
  number = state.releases.count_under((film, code)) + 1
  if number > rules.max_releases {
    fail error.conflict("A territory may have {rules.max_releases} releases.")
  }

  state.releases.insert((film, code, number), Private(film, release))
  state.editions.insert((film, code, number), Private(film, shown))
  number
}

data ReleasesReply is Json { releases: List<Summary> }

fn list(caller: SignedIn<Text>, request: Request, film: Str, code: Code) -> ReleasesReply {
  database.read(request, state => {
    reader = access.reading(state, caller, film).reader
    if not state.territories.has((film, code)) { fail error.not_found() }
    rows = state.releases.all().under((film, code)).to_list()
    ReleasesReply { releases: rows.map(((key, row)) => summary_of(key.2, open(row, reader))) }
  })
}

// `is_current` says whether the edition would still meet what's on record today, running order
// included.
data ReleaseReply is Json {
  summary: Flat<Summary>,
  is_current: Bool,
  corrections: Corrections?,
  edition: CueSheet,
}

fn show(
  caller: SignedIn<Text>,
  request: Request,
  film: Str,
  code: Code,
  number: Int,
) -> ReleaseReply {
  database.read(request, state => {
    reader = access.reading(state, caller, film).reader
    release = open(error.found(state.releases.get((film, code, number))), reader)
    released = edition_of(state, reader, code, number)
    ReleaseReply {
      summary: Flat(summary_of(number, release)),
      is_current: briefing.is_current(state, reader, code, released),
      corrections: corrections_to(state, reader, code, number - 1, released),
      edition: CueSheet(released),
    }
  })
}

// What `later` changes in the release with this number. Number 0 is no release, and gives none.
pub fn corrections_to(
  state: State,
  reader: Reader,
  code: Str,
  number: Int,
  later: Edition,
) -> Corrections? {
  if number == 0 { return none }
  corrections.between(edition_of(state, reader, code, number).lines, later.lines)
}

fn edition_of(state: State, reader: Reader, code: Str, number: Int) -> Edition {
  row = state.editions.get((reader.owner, code, number)) else panic("each release has an edition")
  open(row, reader)
}
