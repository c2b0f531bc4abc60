// Where the running order alone would put each credit, before any contract is heeded.
import ./alphabet
import ./brief { Brief, label_key }

// For each of the brief's credits, how many come before it.
pub fn ranks(brief: Brief) -> List<Size> {
  roles = role_ranks(brief)
  is_alphabetical = brief.running_order.departments.flat_map(department => {
    department.roles.map(_ => department.alphabetical)
  })

  keys = List.filled_by(roles.size, at => {
    if is_alphabetical.get(roles[at]) != true { return (roles[at], ("", ""), Size(at)) }
    credit = brief.credits[at]
    (roles[at], alphabet.sort_key(credit.name, brief.surnames.get(credit.id)), Size(at))
  })

  var found: List<Size> = List.filled(roles.size, 0)
  for rank, (_, _, at) in keys.sorted() { found[at] = rank }
  found
}

// For each credit, the place of its role. Those that are listed come first, and then the others in
// the order that they were first entered.
fn role_ranks(brief: Brief) -> List<Size> {
  var by_key = Map<Text, Size>(), as_typed = Map<Text, Size>()
  for department in brief.running_order.departments {
    for role in department.roles { by_key[label_key(role)] = by_key.size }
  }

  brief.credits.map(credit => {
    as_typed.get_or_insert_by(credit.role, () => {
      by_key.get_or_insert(label_key(credit.role), by_key.size)
    })
  })
}
