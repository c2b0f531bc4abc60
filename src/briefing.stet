// Gathers a territory's brief from a film's rows, and holds an edition up against them.
import server/private_rows { Reader }
import ./brief { Brief, Condition, Credit }
import ./edition { Edition, Line }
import ./scope { Codes }
import ./state { Clause, Entry, open, State }

spec fn applies(codes: Codes?, code: Str) -> Bool {
  if codes is some(listed) {
    any each in listed { each == code }
  } else {
    true
  }
}

spec fn has_just_its_credits(state: State, reader: Reader, code: Str, credits: [Credit]) -> Bool {
  every id: Text {
    if state.credits.row((reader.owner, id))?.read(reader) is some(entry)
        and applies(entry.territories, code) {
      credits.has(Credit { id, name: entry.name, role: entry.role })
    }
  }
    and every credit in credits {
      state.credits.row((reader.owner, credit.id))?.read(reader) is some(entry)
        and applies(entry.territories, code)
    }
}

spec fn has_all_its_conditions(
  state: State,
  reader: Reader,
  code: Str,
  conditions: [Condition],
) -> Bool {
  every id: Text {
    if state.conditions.row((reader.owner, id))?.read(reader) is some(clause)
        and applies(clause.territories, code) {
      conditions.has(Condition { id, credit: clause.credit, term: clause.term })
    }
  }
}

// Returns none if the film has no such territory.
pub fn brief_for(state: State, reader: Reader, code: Str) -> Brief? {
  claim result?.territory == state.territories.row((reader.owner, code))?.read(reader)
  claim if result is some(brief) { has_just_its_credits(state, reader, code, brief.credits) }
  claim if result is some(brief) {
    has_all_its_conditions(state, reader, code, brief.conditions)
  }

  territory = open(try state.territories.get((reader.owner, code)), reader)
  credits = credits_in(state, reader, code)
  Brief { territory, credits, conditions: conditions_in(state, reader, code) }
}

// This and the next take one row at a time, since a film's rows can be far larger than its brief.
fn credits_in(state: State, reader: Reader, code: Str) -> List<Credit> {
  claim has_just_its_credits(state, reader, code, result)

  state.credits.all().under(reader.owner).keys().filter_map(key => {
    entry = open(state.credits.get(key) else panic("the walk gave its key"), reader)
    if not scope.includes(entry.territories, code) { return none }
    some(Credit { id: key.1, name: entry.name, role: entry.role })
  })
}

fn conditions_in(state: State, reader: Reader, code: Str) -> List<Condition> {
  claim has_all_its_conditions(state, reader, code, result)

  state.conditions.all().under(reader.owner).keys().filter_map(key => {
    clause = open(state.conditions.get(key) else panic("the walk gave its key"), reader)
    if not scope.includes(clause.territories, code) { return none }
    some(Condition { id: key.1, credit: clause.credit, term: clause.term })
  })
}

// Whether this edition meets everything that's on record for the territory.
pub fn is_met_by(state: State, reader: Reader, code: Str, shown: Edition) -> Bool {
  brief = brief_for(state, reader, code) else return false
  shown.territory == brief.territory and edition.meets(brief, shown.lines)
}

// The credits on these lines whose names are neither approved nor waived. They have to exist.
pub fn awaiting_proof(state: State, reader: Reader, lines: [Line]) -> List<Credit> {
  lines.map(line => line.credit).filter(credit => {
    row = state.credits.get((reader.owner, credit.id)) else panic("the lines meet the brief")
    open(row, reader).proof is :waiting
  })
}
