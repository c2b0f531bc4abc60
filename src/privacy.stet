// Proves that a contributor learns nothing of anyone else's entries or terms by proofing a name,
// from the reply or from a refusal. Nothing calls this code. What they can read is claimed in
// access.stet.
import error
import server/private_rows { read_as }
import server/saved_state { Tx }
import ./credits { CreditReply }
import ./proofing
import ./rules
import ./state { State }
import ./text_rules { Label }

type Outcome = replied(CreditReply) | refused(error.Error)

fn outcome_of(edit state: State, tx: Tx, film: Str, id: Str, name: Label) -> Outcome {
  :replied(proofing.approve_own(edit state, tx, film, id, name) catch e { return :refused(e) })
}

// Two states give the same reply, however else they differ, if they agree on the caller's own
// entry.
pub fn reply_ignores_others(
  edit a: State,
  edit b: State,
  tx: Tx,
  film: Str,
  id: Str,
  name: Label,
) -> ProofOnly<Bool> fails nothing {
  claim result

  spec in_a = a.entry(read_as(film), id)
  spec in_b = b.entry(read_as(film), id)
  spec is_own = in_a?.contributor?.id == tx.user_id or in_b?.contributor?.id == tx.user_id
  from_a = outcome_of(edit a, tx, film, id, name)
  from_b = outcome_of(edit b, tx, film, id, name)
  proof_only(identical(from_a, from_b) or (is_own and not identical(in_a, in_b)))
}

// No rule overturns that reply. The others are proved never to refuse any route.
pub fn proof_is_never_refused(
  edit state: State,
  edit tx: Tx,
  film: Str,
  id: Str,
  name: Label,
) -> Bool fails nothing {
  claim result

  if tx.broken_rule is not none { return true }
  before = copy state
  _ = proofing.approve_own(edit state, tx, film, id, name) catch _ { return true }
  rules.guard_requests(before, state, owner => read_as(owner), edit tx)
  tx.broken_rule is none
}
