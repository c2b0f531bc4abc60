// The routes by which the producer releases editions.
import error
import format { Flat }
import json { Json }
import server/http { Created, Request, Response, SignedIn }
import server/private_rows { Private, Reader }
import server/verbs { Verbs }
import ./access
import ./arrange { arrange }
import ./brief { Brief, Label }
import ./briefing { awaiting_proof, brief_for }
import ./corrections { Corrections }
import ./cue_sheet { CueSheet }
import ./edition { Edition }
import ./scope { Code }
import ./state { database, open, Release, State }
import ./twins

pub fn add_routes(edit router: http.Router<Text>) {
  // A change usually gets one second, which isn't enough to check the largest edition with
  // headings.
  router.with(http.Options { cpu: 10s }, group => {
    group.write("POST /films/:film/territories/:code/releases", create)
  })

  router.read("GET /films/:film/territories/:code/releases", list)
  router.read("GET /films/:film/territories/:code/releases/:number", show)
}

// `fingerprint` is that of the draft which the producer has looked at.
data Form is Json { fingerprint: Text, note: Label? = none }
data Summary is Json { number: Int, released_at: Moment, fingerprint: Text, note: Text? }

fn summary_of(number: Int, release: Release) -> Summary {
  Summary { number, released_at: release.at, fingerprint: release.fingerprint, note: release.note }
}

fn create(caller: SignedIn<Text>, request: Request, film: Str, code: Code, form: Form) -> Response {
  // Arranging can be slow, so it's done before the change, which other writers have to wait for.
  // Nothing about the draft is refused until the change, so that a retry gets its first reply.
  draft = database.read(request, state => {
    insider = access.reading(state, caller, film)
    insider.must_produce()
    brief = error.found(brief_for(state, insider.reader, code))
    arranged = arrange(brief) catch _ { return none }
    some((arranged, brief))
  })

  database.write(request, caller, (state, tx) => {
    insider = access.writing(state, tx, film)
    insider.must_produce()
    (approved, source) =
      draft else fail error.conflict("The draft has conflicts.", code: "in_conflict")
    must_be_ready(state, insider.reader, code, approved, source, form.fingerprint)

    number = state.releases.count_under((film, code)) + 1
    release = Release { at: tx.now, fingerprint: form.fingerprint, note: form.note }
    state.releases.insert((film, code, number), Private(film, release))
    state.editions.insert((film, code, number), Private(film, approved))
    Created(summary_of(number, release)).respond()
  })
}

// The film may have changed since `draft` was arranged from `source`, so this checks it against the
// rows again.
fn must_be_ready(
  state: State,
  reader: Reader,
  code: Str,
  draft: Edition,
  source: Brief,
  fingerprint: Str,
) {
  if draft.fingerprint() != fingerprint
      or not briefing.is_current(state, reader, code, draft, source) {
    fail error.conflict("The draft has changed. Look at it again.", code: "draft_changed")
  }

  if not twins.among(state, reader, draft.credits()).is_empty() {
    fail error.conflict("Someone is credited twice.", code: "in_conflict")
  }

  if not awaiting_proof(state, reader, draft.lines).is_empty() {
    fail error.conflict("Some names haven't been proofed.", code: "awaiting_proof")
  }

  latest = state.releases.all().under((reader.owner, code)).reversed().limit(1).values()
  if latest.any(row => open(row, reader).fingerprint == fingerprint) {
    fail error.conflict("This draft is already the latest release.", code: "already_released")
  }
}

data ReleasesReply is Json { releases: List<Summary> }

fn list(caller: SignedIn<Text>, request: Request, film: Str, code: Code) -> ReleasesReply {
  database.read(request, state => {
    reader = access.reading(state, caller, film).reader
    if not state.territories.has((film, code)) { fail error.not_found() }
    rows = state.releases.all().under((film, code)).to_list()
    ReleasesReply { releases: rows.map(((key, row)) => summary_of(key.2, open(row, reader))) }
  })
}

// `is_current` says whether the edition would still meet what's on record today, running order
// included.
data ReleaseReply is Json {
  summary: Flat<Summary>,
  is_current: Bool,
  corrections: Corrections?,
  edition: CueSheet,
}

fn show(
  caller: SignedIn<Text>,
  request: Request,
  film: Str,
  code: Code,
  number: Int,
) -> ReleaseReply {
  database.read(request, state => {
    reader = access.reading(state, caller, film).reader
    release = open(error.found(state.releases.get((film, code, number))), reader)
    released = edition_of(state, reader, code, number)
    ReleaseReply {
      summary: Flat(summary_of(number, release)),
      is_current: briefing.is_current(state, reader, code, released),
      corrections: corrections_to(state, reader, code, number - 1, released),
      edition: CueSheet(released),
    }
  })
}

// What `later` changes in the release with this number. Number 0 is no release, and gives none.
pub fn corrections_to(
  state: State,
  reader: Reader,
  code: Str,
  number: Int,
  later: Edition,
) -> Corrections? {
  if number == 0 { return none }
  corrections.between(edition_of(state, reader, code, number).lines, later.lines)
}

fn edition_of(state: State, reader: Reader, code: Str, number: Int) -> Edition {
  row = state.editions.get((reader.owner, code, number)) else panic("each release has an edition")
  open(row, reader)
}
