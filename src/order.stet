// Puts the credits in order, and finds the contradictions that no amount of time would cure.
import graph { Graph }
import ./brief { Brief }
import ./conflict { Conflict, Conflicts, Overfull }
import ./needs { Link, Needs, Promise }

pub data Order {
  ranks: List<Size>,         // each credit's place in the running order
  links: List<Link>,         // Each `from` is read before its `to`.
  sequence: List<Size>,      // every credit, in an order that obeys the links
  groups: List<List<Size>>,  // those on title cards, in the sets that can't be split between cards
}

// Fails with `Conflicts` if the conditions contradict each other.
pub fn find(brief: Brief, needs: Needs, ranks: [Size]) -> Order {
  count = brief.credits.size
  links = order_links(count, needs)
  before = Relation(count, links)

  // Whoever comes between two names on a card is on that card too. So the credits that have to
  // share one are those that can reach each other by these links.
  no_later = Relation(count, links + same_card_links(needs))
  found = contradictions(brief, needs, before, no_later)
  if not found.is_empty() { fail Conflicts { found } }

  // Where the conditions leave it open, the running order decides.
  groups = groups_in_order(before, no_later.components, at => {
    ranks[at] + if needs.is_on_card(at) { 0 } else { count }
  })

  sequence = groups.flat_map(group => group)
  Order { ranks, links, sequence, groups: groups.filter(group => needs.is_on_card(group[0])) }
}

// Gives each place to the lowest rank that may come next. A group is shown whole, so it waits until
// all of its credits can be, and then has the rank of the one that opens it.
fn groups_in_order(
  before: Relation,
  groups: graph.Components,
  rank: fn(Size) -> Int,
) -> List<List<Size>> {
  group_of = groups.labels
  within = before.graph.filter_edges((from, edge) => group_of[from] == group_of[edge.target])
  members = topological(within, rank).group_by(at => Size(group_of[at]))

  edges = before.links.map(link => (Int(group_of[link.from]), Int(group_of[link.to])))
  between = Graph.from_edges(groups.count, edges.filter(((from, to)) => from != to))
    else panic("each credit is in a group")
  topological(between, group => rank(members[group][0])).map(group => members[group])
}

// Returns the nodes of a graph that has no cycles, with each before its successors. Of those that
// could come next, it takes the one with the lowest rank, and then the lowest number.
pub fn topological(edges: Graph, rank: fn(Size) -> Int) -> List<Size> {
  var waits_for = List.filled(edges.node_count, 0)
  for node in 0..edges.node_count {
    for next in edges.successors(node) { waits_for[next] += 1 }
  }

  var ready = Heap<(Int, Size)>(), sorted = List<Size>()
  for node, count in waits_for {
    if count == 0 { ready.push((rank(node), node), (a, b) => a < b) }
  }

  while ready.pop((a, b) => a < b) is some((_, node)) {
    sorted.push(node)
    for next in edges.successors(node) {
      waits_for[next] -= 1
      if waits_for[next] == 0 { ready.push((rank(next), Size(next)), (a, b) => a < b) }
    }
  }

  if sorted.size != edges.node_count { panic("the graph has a cycle") }
  sorted
}

// ## Links

fn order_links(count: Size, needs: Needs) -> List<Link> {
  firsts = needs.promises.filter(promise => promise.term is :first)
  lasts = needs.promises.filter(promise => promise.term is :last)
  ahead_of_others(count, needs, firsts)
    + ahead_of_others(count, needs, lasts)
      .map(link => Link { ..link, from: link.to, to: link.from })
    + needs.promises
      .filter(promise => promise.term is :before(_))
      .map(promise => promise.to_other())
}

// Links the earliest claimant to every other credit on a card. A rival needs just one link back to
// them to show the conflict, which keeps the number of links from growing as a square.
fn ahead_of_others(count: Size, needs: Needs, claimants: [Promise]) -> List<Link> {
  var links = List<Link>()
  holder = claimants.first() else return links
  for to in 0..count {
    if to != holder.credit and needs.is_on_card(to) {
      links.push(Link { from: holder.credit, to, condition: holder.condition })
    }
  }

  for rival in claimants {
    if rival.credit != holder.credit {
      links.push(Link { from: rival.credit, to: holder.credit, condition: rival.condition })
    }
  }

  links
}

fn same_card_links(needs: Needs) -> List<Link> {
  var links = List<Link>()
  for promise in needs.promises {
    if promise.term is :same_card_as(_) { links.extend([promise.to_other(), promise.from_other()]) }
  }

  links
}

type Relation { links: List<Link>, graph: Graph, components: graph.Components }

fn Relation.new(count: Size, take links: List<Link>) -> Relation {
  edges = Graph.from_edges(count, links.map(link => (Int(link.from), Int(link.to))))
    else panic("links join credits of the brief")
  Relation { components: edges.strongly_connected_components(), graph: edges, links }
}

// A shortest cycle through a credit that's on one, as its credits and its links' conditions.
fn Relation.cycle_through(self, start: Size) -> (List<Size>, List<Size>) {
  path = @graph.shortest_path(start, at => at == start) else panic("the credit is on a cycle")
  var causes = Map<(Int, Int), Size>(), credits = List<Size>(), conditions = List<Size>()
  for link in @links { causes[(link.from, link.to)] = link.condition }
  for step in 1..path.size {
    credits.push(path[step - 1])
    conditions.push(causes[(path[step - 1], path[step])])
  }

  (credits, conditions)
}

// ## Contradictions

// Reports one conflict for each set of credits that are tangled together.
fn contradictions(
  brief: Brief,
  needs: Needs,
  before: Relation,
  no_later: Relation,
) -> List<Conflict> {
  var alone_by = Map<Size, Size>(), found = List<Conflict>()
  for promise in needs.promises {
    if promise.term is :alone { alone_by[promise.credit] = promise.condition }
  }

  for component in 0..no_later.components.count {
    if conflict.fill_a_report(found) { break }
    group = no_later.components.members(component).map(at => Size(at)).sorted()
    rows = group.sum(at => Int(needs.size(at)))

    if group.first_where(at => before.graph.is_on_cycle(before.components, at)) is some(start) {
      (credits, conditions) = before.cycle_through(start)

      // "First" and "last" only bind those who are on cards, so that's part of the explanation.
      found.push(Conflict(:order_loop, credits, conditions + needs.why_on_cards(credits)))
    } else if group.size > 1 and group.first_where(at => alone_by.has(at)) is some(loner) {
      (credits, conditions) = no_later.cycle_through(loner)
      found.push(Conflict(:not_alone, credits, conditions + [alone_by[loner]]))
    } else if needs.is_on_card(group[0]) and rows > brief.territory.card_rows {
      members = Set.of(group)
      ties = no_later.links.filter(link => members.has(link.from) and members.has(link.to))
      conditions =
        ties.map(link => link.condition) + needs.why_on_cards(group) + needs.why_large(group)
      overfull = Overfull { rows, card_rows: brief.territory.card_rows }
      found.push(Conflict(:card_overfull(overfull), group, conditions))
    }
  }

  found
}
