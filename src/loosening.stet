// Spends the time that tightly packed cards leave over, so that they're shared only as far as time
// demands. Every step keeps the terms and still fits.
import ./deck { Deck, TiedSets, who_shares }
import ./packing

// With up to this many names on cards, no cut is missed. README.md gives the limit.
const exact_names = 100

// `packed` is a `card_of` whose cards take at most `frames`, and so is the result.
pub fn loosen(deck: Deck, packed: [Size], frames: Int, effort: Int) -> List<Size> {
  var cutter = Cutter(deck, packed, frames, effort)
  if deck.members.size <= exact_names { cutter.give_own_cards(effort) }

  // A cut can leave a later name on its own. It can also save time, by freeing cards that were tied
  // to a long one, and so make room for a cut that didn't fit before.
  alike = alike_groups(deck)
  loop {
    cutter.favor_earliest(alike)
    if not cutter.cut_cards() { return cutter.card_of }
  }
}

// The same for cards that keep the groups in order, which they then still do.
pub fn loosen_in_order(deck: Deck, packed: [Size], frames: Int, effort: Int) -> List<Size> {
  var cutter = Cutter(deck, packed, frames, effort)
  loop {
    if not cutter.cut_between_neighbors() { return cutter.card_of }
  }
}

type Cutter { deck: read Deck, frames: Int, card_of: List<Size>, effort_left: Int? }

fn Cutter.new(deck: Deck, packed: [Size], frames: Int, effort: Int) -> Cutter {
  from deck

  effort_left = if deck.members.size <= exact_names { none } else { some(effort) }
  Cutter { deck, frames, card_of: known_by_first(packed), effort_left }
}

// Gives each group in turn a card of its own, if the rest can be packed into the time that's left.
// Cuts alone would stop at A, BCD and EF, where there's time for A, B and CDEF.
fn Cutter.give_own_cards(edit self, effort: Int) {
  var reserved = copy @deck
  for group in 0..@card_of.size {
    reserved.groups[group].is_alone = true
    if @card_with(group).size == 1 or @cut_off([group]) { continue }

    repacked = packing.pack(reserved, effort / @card_of.size).best
    if repacked.frames <= @frames {
      @card_of = known_by_first(repacked.card_of)
    } else {
      reserved.groups[group].is_alone = false
    }
  }
}

// Tries to cut each group off its card, by itself or with those above it. Returns whether any was.
fn Cutter.cut_cards(edit self) -> Bool {
  var has_cut = false
  for group, was_sharing in who_shares(@card_of) {
    if not was_sharing { continue }
    card = @card_with(group)
    down_to_it = card.filter(other => other <= group)
    if card.size > 1 and @cut_off([group]) {
      has_cut = true
    } else if 1 < down_to_it.size < card.size and @cut_off(down_to_it) {
      has_cut = true
    }
  }

  has_cut
}

// Tries a cut above each group, where the cards are in order. Returns whether any was made.
fn Cutter.cut_between_neighbors(edit self) -> Bool {
  var has_cut = false
  for group in 0..@card_of.size {
    first = @card_of[group]
    if first < group and @cut_off(List.filled_by(group - first, at => Size(first + at))) {
      has_cut = true
    }
  }

  has_cut
}

// Moves some of one card's groups to a new card, unless that would take too long or leave no order
// to show the cards in. Returns whether it did.
fn Cutter.cut_off(edit self, groups: [Size]) -> Bool {
  if @effort_left is some(left) {
    if left <= 0 { return false }
    @effort_left = left - @deck.effort_per_try()
  }

  var labels = copy @card_of
  for group in groups { labels[group] = labels.size }
  card_of = known_by_first(labels)
  if @deck.total_frames(card_of) > @frames { return false }
  _ = @deck.card_graph(card_of).reverse_toposort() catch _ { return false }
  @card_of = card_of
  true
}

// In each set, the earliest groups take the cards that aren't shared, and the rest fill the places
// on shared cards in order.
fn Cutter.favor_earliest(edit self, alike: [List<Size>]) {
  is_sharing = who_shares(@card_of)
  var labels = List.filled_by(@card_of.size, group => Size(@card_of.size + group))
  for groups in alike {
    places = groups.filter(group => is_sharing[group]).map(group => @card_of[group])
    for at, group in groups.last_items(places.size) { labels[group] = places[at] }
  }

  @card_of = known_by_first(labels)
}

// The groups on this one's card, from the top.
fn Cutter.card_with(self, group: Size) -> List<Size> {
  @deck.unshared().filter(other => @card_of[other] == @card_of[group])
}

// The `card_of` that puts groups with the same label on one card. Each card is known by its first
// group, so that it's shown in that one's turn.
fn known_by_first(labels: [Size]) -> List<Size> {
  var firsts = List.filled(2 * labels.size, labels.size)
  for group, label in reverse labels { firsts[label] = group }
  labels.map(label => firsts[label])
}

// Sorts the groups into sets, within which any two could trade places and change no time or term.
fn alike_groups(deck: Deck) -> List<List<Size>> {
  TiedSets { set_of, is_tied } = deck.tied_sets()
  later = deck.card_graph(deck.unshared())
  earlier = later.reversed()
  deck.unshared()
    .group_by(at => {
      tie = if is_tied[at] { some(set_of[at]) } else { none }
      (deck.groups[at], tie, earlier.successors(at).sorted(), later.successors(at).sorted())
    })
    .values()
}
