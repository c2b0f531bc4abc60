// Finds the conditions that cost the roll time, by splitting a department so that it's headed
// again.
import ./brief { Brief }
import ./needs { Link }
import ./order { Order }

// With just these of the roll's links, it would have as many headings.
pub fn causes(brief: Brief, ordered: Order, roll: [Size]) -> List<Link> {
  if brief.running_order.departments.is_empty() { return [] }
  department_of = brief.running_order.departments_of(roll.map(at => brief.credits[at].role[..]))
  if department_of.chunks_by(it => it).size == Set.of(department_of).size { return [] }

  // How far into the running order the roll has got by each credit, as a rank and a department. A
  // department is interrupted if a name from an earlier one comes while the roll is that far.
  var reached = Map<Size, (Size, Int)>(), furthest: (Size, Int) = (0, 0), interrupted = Set<Int>()
  for turn, at in roll {
    furthest = max(furthest, (ordered.ranks[at], department_of[turn]))
    reached[at] = furthest
    if department_of[turn] < furthest.1 { interrupted.add(furthest.1) }
  }

  // A link holds a name back if the roll has passed that name by the time that it may come.
  ordered.links.filter(link => {
    (rank, department) = reached.get(link.from) else return false
    rank > ordered.ranks[link.to] and interrupted.has(department)
  })
}
