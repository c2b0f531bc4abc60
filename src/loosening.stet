// Spends the time that packed cards leave over, so that they're shared only as far as time demands.
// Names have already moved, so any of them may leave its card. Every step keeps the terms and still
// fits.
import ./deck { Deck, TiedSets, who_shares }
import ./divider { Divider }
import ./packing

// `packed` is a `card_of` whose cards take at most `frames`, and so is the result.
pub fn loosen(deck: Deck, packed: [Size], frames: Int, effort: Int) -> List<Size> {
  var cards = Divider(deck, packed, frames, effort)
  if divider.is_exact_for(deck) { give_own_cards(edit cards, effort) }

  // A division can leave a later name on its own. It can also save time, by freeing cards that were
  // tied to a long one, and so make room for one that didn't fit before.
  alike = alike_groups(deck)
  loop {
    favor_earliest(edit cards, alike)
    if not divide_shared_cards(edit cards) { return cards.card_of }
  }
}

// Gives each group in turn a card of its own, if the rest can be packed into the time that's left.
// Dividing alone would stop at A, BCD and EF, where there's time for A, B and CDEF.
fn give_own_cards(edit cards: Divider, effort: Int) {
  var reserved = copy cards.deck
  count = cards.card_of.size
  for group in 0..count {
    reserved.groups[group].is_alone = true
    if cards.card_with(group).size == 1 or cards.split_off([group]) { continue }

    repacked = packing.pack(reserved, effort / count).best
    if repacked.frames <= cards.frames {
      cards.regroup(repacked.card_of)
    } else {
      reserved.groups[group].is_alone = false
    }
  }
}

// Tries to take each group off its card, by itself or with those above it. Returns whether any was.
fn divide_shared_cards(edit cards: Divider) -> Bool {
  var has_divided = false
  for group, was_sharing in who_shares(cards.card_of) {
    if not was_sharing { continue }
    card = cards.card_with(group)
    down_to_it = card.filter(other => other <= group)
    if card.size > 1 and cards.split_off([group]) {
      has_divided = true
    } else if 1 < down_to_it.size < card.size and cards.split_off(down_to_it) {
      has_divided = true
    }
  }

  has_divided
}

// In each set, the earliest groups take the cards that aren't shared, and the rest fill the places
// on shared cards in order.
fn favor_earliest(edit cards: Divider, alike: [List<Size>]) {
  (count, is_sharing) = (cards.card_of.size, who_shares(cards.card_of))
  var labels = List.filled_by(count, group => Size(count + group))
  for groups in alike {
    places = groups.filter(group => is_sharing[group]).map(group => cards.card_of[group])
    for at, group in groups.last_items(places.size) { labels[group] = places[at] }
  }

  cards.regroup(labels)
}

// Sorts the groups into sets, within which any two could trade places and change no time or term.
fn alike_groups(deck: Deck) -> List<List<Size>> {
  TiedSets { set_of, is_tied } = deck.tied_sets()
  later = deck.card_graph(deck.unshared())
  earlier = later.reversed()
  deck.unshared()
    .group_by(at => {
      tie = if is_tied[at] { some(set_of[at]) } else { none }
      (deck.groups[at], tie, earlier.successors(at).sorted(), later.successors(at).sorted())
    })
    .values()
}
