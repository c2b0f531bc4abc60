// Where the running order alone would put each credit, before any contract is heeded.
import ./alphabet
import ./brief { Brief }
import ./text_rules { label_key }

// What the running order needs to know to sort a brief's credits. Checking an edition doesn't need
// this, and it's slow to gather, so it's no part of the brief.
pub data Sorting {
  roles: List<Text>,  // the key of every credit's role, in the film's order for unlisted ones
  surnames: Map<Text, Text>,  // by id, for alphabetical departments. Not every credit has one.
}

// Where a role comes among the others, and whether its names are sorted.
data Slot { number: Size, is_alphabetical: Bool = false }

// For each of the brief's credits, how many come before it.
pub fn ranks(brief: Brief, sorting: Sorting) -> List<Size> {
  slots = role_slots(brief, sorting.roles)
  keys = List.filled_by(slots.size, at => {
    Slot { number, is_alphabetical } = slots[at]
    if not is_alphabetical { return (number, ("", ""), Size(at)) }
    credit = brief.credits[at]
    (number, alphabet.sort_key(credit.name, sorting.surnames.get(credit.id)), Size(at))
  })

  var found: List<Size> = List.filled(slots.size, 0)
  for rank, (_, _, at) in keys.sorted() { found[at] = rank }
  found
}

// For each credit, the slot of its role. Those that are listed come first, and then the others in
// the film's order.
fn role_slots(brief: Brief, roles: [Text]) -> List<Slot> {
  var by_key = Map<Text, Slot>(), as_typed = Map<Text, Slot>()
  for department in brief.running_order.departments {
    // An order that was saved when fewer spellings matched may list a role twice.
    for role in department.roles {
      slot = Slot { number: by_key.size, is_alphabetical: department.alphabetical }
      _ = by_key.get_or_insert(label_key(role), slot)
    }
  }

  for key in roles { _ = by_key.get_or_insert(key, Slot { number: by_key.size }) }

  brief.credits.map(credit => {
    as_typed.get_or_insert_by(credit.role, () => {
      by_key.get(label_key(credit.role)) else panic("the sorting has every role")
    })
  })
}
