// How an edition's credits differ from those of the release before it.
import json { Json }
import ./brief { Credit }
import ./edition { Line }

pub data Corrections is Json { added: List<Credit>, removed: List<Credit>, changed: List<Change> }
pub data Change { was: Credit, now: Credit }

pub fn between(earlier: [Line], later: [Line]) -> Corrections {
  var unmatched = Map.of(earlier, line => (line.credit.id, line.credit))
  var added = List<Credit>(), changed = List<Change>()
  for Line { credit: now, .. } in later {
    match unmatched.swap_remove(now.id) {
      none => added.push(now)
      some(was) => if was != now { changed.push(Change { was, now }) }
    }
  }

  removed = earlier.map(line => line.credit).filter(credit => unmatched.has(credit.id))
  Corrections { added, removed, changed }
}
