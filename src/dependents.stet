// The conditions that depend on a credit: those that are on it, and those whose term names it. One
// studio could undo another's promise by taking that credit away: wholly, from a territory, from
// its contributor, or from its role.
import server/private_rows { Reader }
import ./scope { applies, Codes }
import ./state { Clause, Entry, open, State }
import ./text_rules { label_key }

spec fn is_shown(state: State, reader: Reader, credit: Str, code: Str) -> Bool {
  state.entry(reader, credit) is some(entry) and applies(entry.territories, code)
}

// Whether the condition asks for anything of the territory's edition.
pub spec fn is_in_force(state: State, reader: Reader, id: Str, code: Str) -> Bool {
  state.clause(reader, id) is some(clause)
    and applies(clause.territories, code)
    and is_shown(state, reader, clause.credit, code)
    and is_shown(state, reader, clause.term.other() else clause.credit, code)
}

spec fn needs(state: State, reader: Reader, clause: Clause, credit: Str, code: Str) -> Bool {
  applies(clause.territories, code)
    and (clause.credit == credit
      or (clause.term.other() == credit and is_shown(state, reader, clause.credit, code)))
}

pub fn has_any(state: State, reader: Reader, credit: Str) -> Bool {
  claim every id: Text {
    if state.clause(reader, id) is some(clause)
        and (clause.credit == credit or clause.term.other() == credit) {
      result
    }
  }

  state.conditions.count_by(it => it.credit, (reader.owner, credit)) > 0
    or state.conditions.count_by(it => it.other, (reader.owner, credit)) > 0
}

// Whether a credit that goes from one scope to another leaves a territory where one of them
// applied.
pub fn are_stranded(state: State, reader: Reader, credit: Str, was: Codes?, now: Codes?) -> Bool {
  claim every id: Text {
    every code: Text {
      if state.clause(reader, id) is some(clause)
          and needs(state, reader, clause, credit, code)
          and applies(was, code)
          and not applies(now, code) {
        result
      }
    }
  }

  loss = scope.loss(was, now) else return false
  (on_it, naming_it) = (keys_on(state, reader, credit), keys_naming(state, reader, credit))
  on_it.any(id => loss.touches(clause_at(state, reader, id).territories))
    or naming_it.any(id => loss.touches(reach_of(state, reader, clause_at(state, reader, id))))
}

// Whether a change takes a credit from its contributor while another studio's condition depends on
// it. A studio's own conditions don't hold it back, so it can mend a wrong choice of account.
pub fn lose_their_person(
  state: State,
  reader: Reader,
  credit: Str,
  was: Entry,
  now: Entry,
) -> Bool {
  claim every id: Text {
    if state.clause(reader, id) is some(clause)
        and (clause.credit == credit or clause.term.other() == credit)
        and clause.studio != was.studio
        and was.contributor is some(account)
        and now.contributor?.id != account.id {
      result
    }
  }

  account = was.contributor else return false
  now.contributor?.id != account.id and has_any_from_others(state, reader, credit, was.studio)
}

// The same for a change of role. A role that's only retyped hasn't changed.
pub fn lose_their_role(state: State, reader: Reader, credit: Str, was: Entry, now: Entry) -> Bool {
  was.role != now.role
    and label_key(was.role) != label_key(now.role)
    and has_any_from_others(state, reader, credit, was.studio)
}

fn has_any_from_others(state: State, reader: Reader, credit: Str, studio: Str) -> Bool {
  claim every id: Text {
    if state.clause(reader, id) is some(clause)
        and (clause.credit == credit or clause.term.other() == credit)
        and clause.studio != studio {
      result
    }
  }

  (on_it, naming_it) = (keys_on(state, reader, credit), keys_naming(state, reader, credit))
  on_it.any(id => clause_at(state, reader, id).studio != studio)
    or naming_it.any(id => clause_at(state, reader, id).studio != studio)
}

fn keys_on(state: State, reader: Reader, credit: Str) -> List<(Text, Text)> {
  claim every id: Text {
    if state.clause(reader, id)?.credit == credit { result.has((reader.owner, id)) }
  }

  state.conditions.all_with_key(it => it.credit, (reader.owner, credit)).keys()
}

fn keys_naming(state: State, reader: Reader, credit: Str) -> List<(Text, Text)> {
  claim every id: Text {
    if state.clause(reader, id) is some(clause) and clause.term.other() == credit {
      result.has((reader.owner, id))
    }
  }

  state.conditions.all_with_key(it => it.other, (reader.owner, credit)).keys()
}

fn clause_at(state: State, reader: Reader, key: (Text, Text)) -> Clause {
  claim state.conditions.row(key)?.read(reader) == result

  open(state.conditions.get(key) else panic("the index gave its key"), reader)
}

// A condition that lists no territories applies wherever the credit that it's on is shown.
fn reach_of(state: State, reader: Reader, clause: Clause) -> Codes? {
  claim every code: Text {
    if applies(clause.territories, code) and is_shown(state, reader, clause.credit, code) {
      applies(result, code)
    }
  }

  if clause.territories is not none { return clause.territories }
  row = state.credits.get((reader.owner, clause.credit)) else panic("a condition's credit stays")
  open(row, reader).territories
}
