// The route that shows what a territory's edition would be now, or why there can't be one.
import error
import json { Json }
import server/http { Request, SignedIn }
import server/private_rows { Reader }
import server/verbs { Verbs }
import ./access
import ./advice
import ./arrange { arrange }
import ./brief { Brief, Condition, Credit, Term }
import ./briefing { brief_for, sorting_for }
import ./conflict { Conflict }
import ./corrections { Corrections }
import ./cue_sheet { CueSheet }
import ./releases
import ./scope { Code }
import ./state { database, open, State }
import ./twins

pub fn add_routes(edit router: http.Router<Text>) {
  router.read("GET /films/:film/territories/:code/draft", show)
}

type DraftReply = arranged(Arranged) | in_conflict(InConflict)
DraftReply is Json { tag = :member("status") }

// Only a film with departments has `unlisted_roles` and `overrides`.
data Arranged {
  fingerprint: Text,
  awaiting_proof: List<Credit>,
  corrections: Corrections?,
  unlisted_roles: List<Text>?,
  overrides: List<CitedCondition>?,
  edition: CueSheet,
}

data InConflict { conflicts: List<ConflictReply> }

data ConflictReply {
  kind: Text,
  message: Text,
  needed_frames: Int?,
  credits: List<CitedCredit>,
  conditions: List<CitedCondition>,
}

data CitedCredit { id: Text, studio: Text, name: Text, role: Text }
data CitedCondition { id: Text, studio: Text, credit: Text, term: Term }

fn show(caller: SignedIn<Text>, request: Request, film: Str, code: Code) -> DraftReply {
  database.read(request, state => {
    reader = access.reading(state, caller, film).reader
    brief = error.found(brief_for(state, reader, code))
    doubled = twins.among(state, reader, brief.credits)
    if not doubled.is_empty() { return report(state, reader, brief, doubled) }

    sorting = sorting_for(state, reader, brief)
    draft = arrange(brief, sorting) catch e { return report(state, reader, brief, e.found) }
    latest = state.releases.count_under((film, code))
    :arranged(Arranged {
      fingerprint: draft.fingerprint(),
      awaiting_proof: briefing.awaiting_proof(state, reader, draft.lines),
      corrections: releases.corrections_to(state, reader, code, latest, draft),
      unlisted_roles: draft.ranks.map(ranks => advice.unlisted_roles(brief, ranks)),
      overrides: draft.ranks.map(ranks => {
        advice.overrides(brief, ranks)
          .map(at => cite_condition(state, reader, brief.conditions[at]))
      }),
      edition: CueSheet(draft),
    })
  })
}

spec fn has_own_studios(state: State, reader: Reader, reply: ConflictReply) -> Bool {
  every cited in reply.credits { state.entry(reader, cited.id)?.studio == cited.studio }
    and every cited in reply.conditions { state.clause(reader, cited.id)?.studio == cited.studio }
}

fn report(state: State, reader: Reader, brief: Brief, conflicts: [Conflict]) -> DraftReply {
  claim result is :in_conflict(sent)
    and every reply in sent.conflicts { has_own_studios(state, reader, reply) }

  :in_conflict(InConflict {
    conflicts: conflicts.map(found => explain(state, reader, brief, found)),
  })
}

fn explain(state: State, reader: Reader, brief: Brief, found: Conflict) -> ConflictReply {
  ConflictReply {
    kind: found.reason.kind(),
    message: found.reason.explain(),
    needed_frames: if found.reason is :too_long(time) { time.needed() } else { none },
    credits: found.credits.map(at => cite_credit(state, reader, brief.credits[at])),
    conditions: found.conditions.map(at => cite_condition(state, reader, brief.conditions[at])),
  }
}

fn cite_credit(state: State, reader: Reader, credit: Credit) -> CitedCredit {
  Credit { id, name, role } = credit
  row = state.credits.get((reader.owner, id)) else panic("the brief is from this state")
  CitedCredit { id, studio: open(row, reader).studio, name, role }
}

fn cite_condition(state: State, reader: Reader, condition: Condition) -> CitedCondition {
  Condition { id, credit, term } = condition
  row = state.conditions.get((reader.owner, id)) else panic("the brief is from this state")
  CitedCondition { id, studio: open(row, reader).studio, credit, term }
}
