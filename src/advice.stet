// What the producer should know of how the running order fared in a territory.
import ./brief { Brief }
import ./needs { Needs }
import ./text_rules { label_key }

// Each role that no department lists, once, in the order of these ranks, and spelled as it was
// first entered.
pub fn unlisted_roles(brief: Brief, ranks: [Size]) -> List<Text> {
  listed = brief.running_order.departments.flat_map(department => department.roles)
  var known = Set.of(listed.map(role => label_key(role))), unlisted = List<Text>()
  by_rank = List.filled_by(ranks.size, at => Size(at)).sorted_by(at => ranks[at])
  for role in Set.of(by_rank.map(at => brief.credits[at].role[..])) {
    if known.add(label_key(role)) { unlisted.push(role) }
  }

  unlisted
}

// The positions of the conditions that would be broken if the cards, and then the roll, followed
// these ranks alone.
pub fn overrides(brief: Brief, ranks: [Size]) -> List<Size> {
  needs = Needs(brief)
  places = List.filled_by(ranks.size, at => (not needs.is_on_card(at), ranks[at]))
  on_cards = places.filter(((is_in_roll, _)) => not is_in_roll)
  (first, last) = (on_cards.min(), on_cards.max())
  broken = needs.promises.filter(promise => match promise.term {
    :before(_) => places[promise.credit] > places[promise.other]
    :first => places[promise.credit] != first
    :last => places[promise.credit] != last
    else => false
  })

  broken.map(promise => promise.condition)
}
