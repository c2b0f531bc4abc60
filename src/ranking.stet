// Where the running order alone would put each credit, before any contract is heeded.
import ./brief { Brief, label_key }

// For each of the brief's credits, how many come before it.
pub fn ranks(brief: Brief) -> List<Size> {
  roles = role_ranks(brief)
  in_order = List.filled_by(roles.size, at => Size(at)).sorted_by(at => roles[at])
  var found: List<Size> = List.filled(roles.size, 0)
  for rank, at in in_order { found[at] = rank }
  found
}

// For each credit, the place of its role. Those that are listed come first, and then the others in
// the order that they were first entered.
fn role_ranks(brief: Brief) -> List<Size> {
  var by_key = Map<Text, Size>(), as_typed = Map<Text, Size>()
  for department in brief.running_order.departments {
    for role in department.roles { by_key[label_key(role)] = by_key.size }
  }

  brief.credits.map(credit => {
    as_typed.get_or_insert_by(credit.role, () => {
      by_key.get_or_insert(label_key(credit.role), by_key.size)
    })
  })
}
