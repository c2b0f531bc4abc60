// Gathers a territory's brief from a film's rows, and holds an edition up against them.
import server/private_rows { Reader }
import ./arrange
import ./brief { Brief, Condition, Credit }
import ./departments { no_departments, RunningOrder }
import ./edition { Edition, Line }
import ./ranking { Sorting }
import ./roles
import ./scope { applies }
import ./state { open, State }

// ## What's on record for a territory

spec fn is_promised(state: State, reader: Reader, code: Str, credit: Credit) -> Bool {
  state.entry(reader, credit.id) is some(entry)
    and applies(entry.territories, code)
    and (entry.name == credit.name and entry.role == credit.role)
}

spec fn has_just_its_credits(state: State, reader: Reader, code: Str, credits: [Credit]) -> Bool {
  every id: Text {
    if state.entry(reader, id) is some(entry) and applies(entry.territories, code) {
      credits.has(Credit { id, name: entry.name, role: entry.role })
    }
  } and every credit in credits { is_promised(state, reader, code, credit) }
}

spec fn has_just_its_conditions(
  state: State,
  reader: Reader,
  code: Str,
  conditions: [Condition],
) -> Bool {
  every id: Text {
    if state.clause(reader, id) is some(clause) and applies(clause.territories, code) {
      conditions.has(Condition { id, credit: clause.credit, term: clause.term })
    }
  }
    and every condition in conditions {
      state.clause(reader, condition.id) is some(clause)
        and applies(clause.territories, code)
        and (clause.credit == condition.credit and clause.term == condition.term)
    }
}

// Rule 1 of NOTES.md, in terms of the stored rows.
spec fn credits_each_once(state: State, reader: Reader, code: Str, lines: [Line]) -> Bool {
  every id: Text {
    if state.entry(reader, id) is some(entry) and applies(entry.territories, code) {
      any line in lines { line.credit.id == id }
    }
  }
    and every line in lines { is_promised(state, reader, code, line.credit) }
    and edition.has_no_repeats(lines)
}

// Rule 2.
spec fn keeps_each_clause(state: State, reader: Reader, code: Str, lines: [Line]) -> Bool {
  every id: Text {
    if state.clause(reader, id) is some(clause) and applies(clause.territories, code) {
      edition.gives(lines, clause.credit, clause.term)
    }
  }
}

// Rule 3.
spec fn fits_its_territory(state: State, reader: Reader, code: Str, shown: Edition) -> Bool {
  state.territories.row((reader.owner, code))?.read(reader) == shown.territory
    and edition.is_laid_out(shown.territory, shown.lines)
}

spec fn order_on_record(state: State, reader: Reader) -> RunningOrder {
  state.running_orders.row(reader.owner)?.read(reader) else no_departments
}

pub spec fn is_true_to_record(state: State, reader: Reader, code: Str, shown: Edition) -> Bool {
  credits_each_once(state, reader, code, shown.lines)
    and keeps_each_clause(state, reader, code, shown.lines)
    and fits_its_territory(state, reader, code, shown)
    and edition.is_headed(order_on_record(state, reader), shown.lines)
}

pub spec fn is_proofed(state: State, reader: Reader, id: Str) -> Bool {
  state.entry(reader, id)?.proof is some(:approved | :waived)
}

// ## Gathering it

// Returns none if the film has no such territory.
pub fn brief_for(state: State, reader: Reader, code: Str) -> Brief? {
  claim result?.territory == state.territories.row((reader.owner, code))?.read(reader)
  claim if result is some(brief) {
    identical(brief.running_order, order_on_record(state, reader))
  }

  claim if result is some(brief) { has_just_its_credits(state, reader, code, brief.credits) }
  claim if result is some(brief) {
    has_just_its_conditions(state, reader, code, brief.conditions)
  }

  territory = open(try state.territories.get((reader.owner, code)), reader)
  credits = credits_in(state, reader, code)
  conditions = conditions_in(state, reader, code)
  Brief { territory, credits, conditions, running_order: running_order_of(state, reader) }
}

// The brief has to be from this state. Surnames are only gathered if a department sorts by them.
pub fn sorting_for(state: State, reader: Reader, brief: Brief) -> Sorting {
  is_alphabetical = brief.running_order.departments.any(department => department.alphabetical)
  Sorting {
    roles: roles.keys_by_place(state, reader, brief.credits),
    surnames: if is_alphabetical { surnames_of(state, reader, brief.credits) } else { Map() },
  }
}

pub fn running_order_of(state: State, reader: Reader) -> RunningOrder {
  open(state.running_orders.get(reader.owner) else return no_departments, reader)
}

fn surnames_of(state: State, reader: Reader, credits: [Credit]) -> Map<Text, Text> {
  var surnames = Map<Text, Text>()
  for credit in credits {
    row = state.credits.get((reader.owner, credit.id)) else panic("the credit is on record")
    surnames[credit.id] = open(row, reader).surname else continue
  }

  surnames
}

// This and the next take one row at a time, since a film's rows can be far larger than its brief.
fn credits_in(state: State, reader: Reader, code: Str) -> List<Credit> {
  claim has_just_its_credits(state, reader, code, result)

  state.credits.all().under(reader.owner).keys().filter_map(key => {
    entry = open(state.credits.get(key) else panic("the walk gave its key"), reader)
    if not scope.includes(entry.territories, code) { return none }
    some(Credit { id: key.1, name: entry.name, role: entry.role })
  })
}

fn conditions_in(state: State, reader: Reader, code: Str) -> List<Condition> {
  claim has_just_its_conditions(state, reader, code, result)

  state.conditions.all().under(reader.owner).keys().filter_map(key => {
    clause = open(state.conditions.get(key) else panic("the walk gave its key"), reader)
    if not scope.includes(clause.territories, code) { return none }
    some(Condition { id: key.1, credit: clause.credit, term: clause.term })
  })
}

// ## Holding an edition up against it

// Whether this edition meets everything that's on record for the territory.
pub fn is_met_by(state: State, reader: Reader, code: Str, shown: Edition) -> Bool {
  claim result == is_true_to_record(state, reader, code, shown)

  brief_met_by(state, reader, code, shown) is not none
}

// Today's brief, if this edition meets it.
fn brief_met_by(state: State, reader: Reader, code: Str, shown: Edition) -> Brief? {
  claim (result is not none) == is_true_to_record(state, reader, code, shown)
  claim if result is some(brief) {
    identical(brief.running_order, order_on_record(state, reader))
  }

  brief = try brief_for(state, reader, code)
  if shown.territory != brief.territory or not edition.meets(brief, shown.lines) { return none }
  brief
}

// An edition's order is only judged if the film has departments, or had when it was arranged.
fn is_order_judged(brief: Brief, shown: Edition) -> Bool {
  shown.ranks is not none or not brief.running_order.departments.is_empty()
}

// Whether this edition meets the record, and hasn't been overtaken by a change of running order or
// surname.
pub fn is_current(state: State, reader: Reader, code: Str, shown: Edition) -> Bool {
  claim if result { is_true_to_record(state, reader, code, shown) }
  claim if shown.ranks is none and order_on_record(state, reader).departments.is_empty() {
    result == is_true_to_record(state, reader, code, shown)
  }

  brief = brief_met_by(state, reader, code, shown) else return false
  not is_order_judged(brief, shown)
    or arrange.is_still_in_order(brief, sorting_for(state, reader, brief), shown)
}

// An edition, and what it was arranged from.
pub data Draft { edition: Edition, brief: Brief, sorting: Sorting }

// Gives the answer of `is_current`, but sooner, since other writers wait for it. If nothing has
// changed since the draft was arranged, the names needn't be sorted again.
pub fn is_draft_current(state: State, reader: Reader, code: Str, draft: Draft) -> Bool {
  claim if result { is_true_to_record(state, reader, code, draft.edition) }
  claim if draft.edition.ranks is none and order_on_record(state, reader).departments.is_empty() {
    result == is_true_to_record(state, reader, code, draft.edition)
  }

  brief = brief_met_by(state, reader, code, draft.edition) else return false
  if not is_order_judged(brief, draft.edition) { return true }
  sorting = sorting_for(state, reader, brief)
  is_unchanged = brief == draft.brief and sorting == draft.sorting
  is_unchanged or arrange.is_still_in_order(brief, sorting, draft.edition)
}

// The credits on these lines whose names are neither approved nor waived. They have to exist.
pub fn awaiting_proof(state: State, reader: Reader, lines: [Line]) -> List<Credit> {
  claim every line in lines {
    result.has(line.credit) != is_proofed(state, reader, line.credit.id)
  }

  claim every credit in result {
    any line in lines { line.credit == credit }
  }

  lines.map(line => line.credit).filter(credit => {
    row = state.credits.get((reader.owner, credit.id)) else panic("the lines meet the brief")
    open(row, reader).proof is :waiting
  })
}
