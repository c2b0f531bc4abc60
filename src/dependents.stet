// The conditions that depend on a credit: those that are on it, and those whose term names it. One
// studio could undo another's promise by taking that credit away, wholly or from a territory.
import server/private_rows { Reader }
import ./scope { Codes }
import ./state { Clause, open, State }

pub fn has_any(state: State, film: Str, credit: Str) -> Bool {
  state.conditions.count_by(it => it.credit, (film, credit)) > 0
    or state.conditions.count_by(it => it.other, (film, credit)) > 0
}

// Whether a credit that goes from one scope to another leaves a territory where one of them
// applied.
pub fn are_stranded(state: State, reader: Reader, credit: Str, was: Codes?, now: Codes?) -> Bool {
  loss = scope.loss(was, now) else return false
  key = (reader.owner, credit)
  on_it = state.conditions.all_with_key(it => it.credit, key).keys()
  naming_it = state.conditions.all_with_key(it => it.other, key).keys()
  on_it.any(id => loss.touches(clause_at(state, reader, id).territories))
    or naming_it.any(id => loss.touches(reach_of(state, reader, clause_at(state, reader, id))))
}

fn clause_at(state: State, reader: Reader, key: (Text, Text)) -> Clause {
  open(state.conditions.get(key) else panic("the index gave its key"), reader)
}

// A condition that lists no territories applies wherever the credit that it's on is shown.
fn reach_of(state: State, reader: Reader, clause: Clause) -> Codes? {
  if clause.territories is not none { return clause.territories }
  row = state.credits.get((reader.owner, clause.credit)) else panic("a condition's credit stays")
  open(row, reader).territories
}
