// Spends spare time by dividing one card at a time. Both cutting.stet and loosening.stet end with
// this, and each chooses which divisions to try.
import ./deck { Deck }

// With up to this many names on cards, no division is missed. README.md gives the limit.
const exact_names = 100

pub fn is_exact_for(deck: Deck) -> Bool { deck.members.size <= exact_names }

// Its cards always keep the terms, and take at most `frames`.
pub type Divider {
  pub readonly deck: read Deck,
  pub readonly frames: Int,
  pub readonly card_of: List<Size>,
  effort_left: Int?,
}

pub fn Divider.new(deck: Deck, fitting: [Size], frames: Int, effort: Int) -> Divider {
  from deck

  effort_left = if is_exact_for(deck) { none } else { some(effort) }
  Divider { deck, frames, card_of: known_by_first(fitting), effort_left }
}

// Moves some of one card's groups to a new card, unless that would take too long or leave no order
// to show the cards in. Returns whether it did.
pub fn Divider.split_off(edit self, groups: [Size]) -> Bool {
  if @effort_left is some(left) {
    if left <= 0 { return false }
    @effort_left = left - @deck.effort_per_try()
  }

  var labels = copy @card_of
  for group in groups { labels[group] = labels.size }
  card_of = known_by_first(labels)
  if @deck.total_frames(card_of) > @frames { return false }
  _ = @deck.card_graph(card_of).reverse_toposort() catch _ { return false }
  @card_of = card_of
  true
}

// Puts groups with the same label on one card. Those cards have to keep the terms, and fit.
pub fn Divider.regroup(edit self, labels: [Size]) { @card_of = known_by_first(labels) }

// The groups on this one's card, from the top.
pub fn Divider.card_with(self, group: Size) -> List<Size> {
  @deck.unshared().filter(other => @card_of[other] == @card_of[group])
}

// The `card_of` that puts groups with the same label on one card. Each card is known by its first
// group, so that it's shown in that one's turn.
fn known_by_first(labels: [Size]) -> List<Size> {
  var firsts = List.filled(2 * labels.size, labels.size)
  for group, label in reverse labels { firsts[label] = group }
  labels.map(label => firsts[label])
}
