// The routes by which names are proofed.
import error
import format { Flat }
import json { Json }
import server/http { Request, Response, SignedIn }
import server/private_rows { Private }
import server/saved_state { Tx }
import server/verbs { Verbs }
import ./access
import ./conditions { ConditionReply }
import ./credits { CreditReply }
import ./state { database, Entry, open, State }
import ./text_rules { Label }

pub fn add_routes(edit router: http.Router<Text>) {
  // At the limits, one account may have all of a film's credits and conditions.
  router.with(http.Options { memory: 768 << 20 }, group => {
    group.read("GET /films/:film/my-credits", list_own)
  })

  router.write("PUT /films/:film/my-credits/:id/proof", approve)
  router.write("PUT /films/:film/credits/:id/waiver", waive)
}

// This has nothing from the arrangement. A name's place, size or time on screen can be the result
// of someone else's terms, and would give those away.
data OwnCreditReply { credit: Flat<CreditReply>, conditions: List<ConditionReply> }
data OwnReply is Json { credits: List<OwnCreditReply> }

fn list_own(caller: SignedIn<Text>, request: Request, film: Str) -> OwnReply {
  database.read(request, state => {
    found = access.own_credits(state, caller, film)
    if found.is_empty() { fail error.not_found() }
    OwnReply { credits: found.map(own => reply_for(own)) }
  })
}

fn reply_for(own: access.OwnCredit) -> OwnCreditReply {
  OwnCreditReply {
    credit: Flat(credits.reply_for(own.id, own.entry)),
    conditions: own.clauses.map(((id, clause)) => conditions.reply_for(id, clause)),
  }
}

// The request spells out the name, so nobody approves one that changed after they read it.
data Spelling is Json { name: Label }

fn approve(
  caller: SignedIn<Text>,
  request: Request,
  film: Str,
  id: Str,
  spelling: Spelling,
) -> Response {
  database.write(request, caller, (state, tx) => {
    credits.must_be_seen(spelling.name)
    http.json_of(200, approve_own(edit state, tx, film, id, spelling.name))
  })
}

pub fn approve_own(edit state: State, tx: Tx, film: Str, id: Str, name: Label) -> CreditReply {
  spec reader = private_rows.read_as(film)
  claim succeeds == ((old state).entry(reader, id)?.contributor?.id == tx.user_id)
  claim if fails { identical(state, old state) }
  claim if succeeds and (old state).entry(reader, id) is some(was) {
    identical(state.entry(reader, id), some(Entry { ..was, name, proof: :approved }))
  }

  claim state.credits.differs_only_at((old state).credits, (film, id))
  claim identical(state.entry(reader, id)?.territories, (old state).entry(reader, id)?.territories)

  current = access.own_entry(state, tx, film, id) else fail error.not_found()
  entry = Entry { ..current, name, proof: :approved }
  state.credits.put((film, id), Private(film, entry))
  credits.reply_for(id, entry)
}

// For someone who has no account, or can't be reached.
fn waive(
  caller: SignedIn<Text>,
  request: Request,
  film: Str,
  id: Str,
  spelling: Spelling,
) -> Response {
  database.write(request, caller, (state, tx) => {
    insider = access.writing(state, tx, film)
    insider.must_produce()
    var entry = open(error.found(state.credits.get((film, id))), insider.reader)
    if entry.name != spelling.name {
      fail error.conflict("The credit has a different name.", code: "name_changed")
    }

    if entry.proof is :waiting { entry.proof = :waived }
    state.credits.put((film, id), Private(film, entry))
    http.json_of(200, credits.reply_for(id, entry))
  })
}
