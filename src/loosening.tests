import ./deck { Group }

// A deck of plain names, and the `card_of` that puts them four to a card.
fn packed_deck(count: Int) -> (Deck, List<Size>) {
  groups = List.filled(count, Group { rows: 1, frames: 72 })
  members = List.filled_by(count, at => (Size(at), Size(at)))
  deck = Deck { card_rows: 4, groups, links: [], ties: [], members }
  (deck, List.filled_by(count, at => Size(at - at % 4)))
}

test "no cut is missed for lack of effort, with up to 100 names" {
  (deck, packed) = packed_deck(100)
  expect deck.total_frames(loosen(deck, packed, 99 * 72, effort: 0)) == 99 * 72
}

test "with more names the effort may run out, and the earliest still have the cards to themselves" {
  (deck, packed) = packed_deck(101)
  cards = deck.cards(loosen(deck, packed, 100 * 72, effort: deck.effort_per_try()))
  expect cards.map(card => Int(card.credits.size)) == [1, 1, 3] + List.filled(24, 4)
}

test "a cut that saves time makes room for one that didn't fit before" {
  // 3 is tied to 4 and 5, which are held for 300 frames only because 3 shares a card with 2.
  var deck = packed_deck(6).0
  deck.groups[2].frames = 300
  deck.ties = [(3, 4), (3, 5)]
  expect loosen(deck, [0, 0, 2, 2, 4, 5], 72 + 3 * 300, effort: 0) == deck.unshared()
}
