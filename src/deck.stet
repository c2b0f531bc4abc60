// The title cards: their order, and how long each is held.
import graph { Graph, UnionFind }
import ./brief { CardRows, Frames, Territory }
import ./needs { Needs }
import ./order { Order }

// Credits that have to be on one card, and the least time that it can be held.
pub data Group { rows: Int, frames: Frames, is_alone: Bool = false }

// Groups are known by their positions, which are in the order that they'd have with time to spare.
// The methods take a `card_of`, which gives each group's card. A card is known by one of the groups
// on it, whose own entry is therefore its position.
pub data Deck {
  card_rows: CardRows,
  groups: List<Group>,
  links: List<(Size, Size)>,    // The first group is read before the second.
  ties: List<(Size, Size)>,     // These groups are held equally long.
  members: List<(Size, Size)>,  // each credit on a card and its group, in reading order
}

pub data Card { credits: List<Size>, frames: Frames }

// One way to share the cards, and how long they then take.
pub data Sharing { card_of: List<Size>, frames: Int }

// For each group, the number of its set, and whether that has another. Groups that are tied,
// however indirectly, are in one set.
pub data TiedSets { set_of: List<Size>, is_tied: List<Bool> }

pub fn Deck.new(territory: Territory, needs: Needs, order: Order) -> Deck {
  var group_of = Map<Size, Size>(), groups = List<Group>()
  for at, credits in order.groups {
    for credit in credits { group_of[credit] = at }
    rows = credits.sum(credit => Int(needs.size(credit)))
    groups.push(Group { rows, frames: territory.min_card_frames })
  }

  var ties = List<(Size, Size)>(), links = Set<(Size, Size)>()
  for promise in needs.promises {
    at = group_of.get(promise.credit) else continue
    if promise.term is :alone { groups[at].is_alone = true }
    if promise.term is :min_frames(least) {
      groups[at].frames = max(groups[at].frames, least.frames)
    }

    if promise.term is :as_long_as(_) { ties.push((at, group_of[promise.other])) }
  }

  for link in order.links {
    to = group_of.get(link.to) else continue
    if group_of[link.from] != to { links.add((group_of[link.from], to)) }
  }

  members = order.sequence.filter_map(credit => some((credit, try group_of.get(credit))))
  Deck { card_rows: territory.card_rows, groups, links: links.keys(), ties, members }
}

// The `card_of` that gives each group a card of its own.
pub fn Deck.unshared(self) -> List<Size> { List.filled_by(@groups.size, at => Size(at)) }

// For each group, whether its card has another.
pub fn who_shares(card_of: [Size]) -> List<Bool> {
  var counts = List.filled(card_of.size, 0)
  for card in card_of { counts[card] += 1 }
  card_of.map(card => counts[card] > 1)
}

// How long each group is on the screen: as long as the most that's needed by any group that it
// shares a card with or is tied to, however indirectly.
pub fn Deck.hold_times(self, card_of: [Size]) -> List<Frames> {
  var alike = UnionFind()
  for at, card in card_of { _ = alike.union(at, card) }
  for (a, b) in @ties { _ = alike.union(a, b) }

  classes = alike.labels(@groups.size)
  var longest = @groups.map(group => group.frames)
  for at, class in classes { longest[class] = max(longest[class], @groups[at].frames) }
  classes.map(class => longest[class])
}

pub fn Deck.total_frames(self, card_of: [Size]) -> Int {
  var total = 0
  for at, frames in @hold_times(card_of) {
    if card_of[at] == at { total += frames }
  }

  total
}

pub fn Deck.shared_as(self, card_of: [Size]) -> Sharing {
  Sharing { card_of, frames: @total_frames(card_of) }
}

// The effort that a search spends on trying one `card_of`: a pass over the deck, and some
// allocation.
pub fn Deck.effort_per_try(self) -> Int { @groups.size + @links.size + @ties.size + 50 }

pub fn Deck.tied_sets(self) -> TiedSets {
  var tied = UnionFind()
  for (a, b) in @ties { _ = tied.union(a, b) }
  set_of = tied.labels(@groups.size)
  TiedSets { is_tied: who_shares(set_of), set_of }
}

// Has an edge from each card to those that have to follow it.
pub fn Deck.card_graph(self, card_of: [Size]) -> Graph {
  edges = @links.map(((from, to)) => (Int(card_of[from]), Int(card_of[to])))
  Graph.from_edges(@groups.size, edges.filter(((from, to)) => from != to))
    else panic("a card is known by one of its groups")
}

// The cards, in the order that they're shown.
pub fn Deck.cards(self, card_of: [Size]) -> List<Card> {
  var credits = List.filled(@groups.size, List<Size>())
  for (credit, group) in @members { credits[card_of[group]].push(credit) }

  hold_times = @hold_times(card_of)
  order
    .topological(@card_graph(card_of), _ => 0)
    .filter(at => card_of[at] == at)
    .map(at => Card { credits: credits[at], frames: hold_times[at] })
}
