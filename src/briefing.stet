// Gathers a territory's brief from a film's rows, and holds an edition up against them.
import server/private_rows { Reader }
import ./brief { Brief, Condition, Credit }
import ./edition { Edition, Line }
import ./scope { Codes }
import ./state { Clause, Entry, open, State }

spec fn applies(codes: Codes?, code: Str) -> Bool {
  if codes is some(listed) {
    any each in listed { each == code }
  } else {
    true
  }
}

// Returns none if the film has no such territory.
pub fn brief_for(state: State, reader: Reader, code: Str) -> Brief? {
  film = reader.owner
  territory = open(try state.territories.get((film, code)), reader)
  entries = state.credits.all().under(film).map(row => (row.key().1, open(row.value(), reader)))
  clauses = state.conditions.all().under(film).map(row => (row.key().1, open(row.value(), reader)))
  Brief { territory, credits: credits_in(code, entries), conditions: conditions_in(code, clauses) }
}

fn credits_in(code: Str, entries: [(Text, Entry)]) -> List<Credit> {
  claim every (id, entry) in entries {
    if applies(entry.territories, code) {
      result.has(Credit { id, name: entry.name, role: entry.role })
    }
  }

  claim every credit in result {
    any (id, entry) in entries { id == credit.id and applies(entry.territories, code) }
  }

  entries
    .filter(((_, entry)) => scope.includes(entry.territories, code))
    .map(((id, entry)) => Credit { id, name: entry.name, role: entry.role })
}

fn conditions_in(code: Str, clauses: [(Text, Clause)]) -> List<Condition> {
  claim every (id, clause) in clauses {
    if applies(clause.territories, code) {
      result.has(Condition { id, credit: clause.credit, term: clause.term })
    }
  }

  clauses
    .filter(((_, clause)) => scope.includes(clause.territories, code))
    .map(((id, clause)) => Condition { id, credit: clause.credit, term: clause.term })
}

// Whether this edition meets everything that's on record for the territory.
pub fn is_met_by(state: State, reader: Reader, code: Str, shown: Edition) -> Bool {
  brief = brief_for(state, reader, code) else return false
  shown.territory == brief.territory and edition.meets(brief, shown.lines)
}

// The credits on these lines whose names are neither approved nor waived. They have to exist.
pub fn awaiting_proof(state: State, reader: Reader, lines: [Line]) -> List<Credit> {
  lines.map(line => line.credit).filter(credit => {
    row = state.credits.get((reader.owner, credit.id)) else panic("the lines meet the brief")
    open(row, reader).proof is :waiting
  })
}
