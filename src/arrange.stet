// Turns a brief into an edition: title cards, and then the roll.
import ./brief { Brief }
import ./conflict { Conflict, Conflicts, Overrun }
import ./cutting
import ./deck { Card, Deck }
import ./edition { Line }
import ./needs { Needs }
import ./order { Order }
import ./sharing

// Fails with `Conflicts` if it can't meet the brief.
pub fn arrange(brief: Brief, effort: Int = sharing.usual_effort) -> List<Line> {
  claim if succeeds { edition.is_good(brief, result) }

  needs = Needs(brief)
  ordered = order.find(brief, needs)
  roll = ordered.sequence.filter(credit => not needs.is_on_card(credit))
  roll_frames = roll_length(brief, needs, roll)

  titles = Deck(brief.territory, needs, ordered)
  allotted = brief.territory.frames

  // Nobody shares a card unless they were promised to, or time is short.
  var card_of = titles.unshared()
  if titles.total_frames(card_of) + roll_frames > allotted {
    best = sharing.shortest(titles, effort)
    if best.frames + roll_frames > allotted {
      fewest_frames = best.fewest_frames + roll_frames
      overrun = Overrun { allotted, card_frames: best.frames, roll_frames, fewest_frames }
      fail Conflicts { found: [too_long(needs, ordered, overrun)] }
    }

    card_of = cutting.loosen(titles, best.card_of, allotted - roll_frames, effort)
  }

  lines = lay_out(brief, needs, titles.cards(card_of), roll)
  if not edition.meets(brief, lines) { panic("the arrangement doesn't meet its brief") }
  lines
}

// From when the first line of the roll appears until the last has gone.
fn roll_length(brief: Brief, needs: Needs, roll: [Size]) -> Int {
  if roll.is_empty() { return 0 }
  rows = roll.sum(credit => Int(needs.size(credit)))
  brief.territory.roll_screen_frames + rows * brief.territory.roll_row_frames
}

// Cites what takes more time than a plain line of the roll would.
fn too_long(needs: Needs, ordered: Order, overrun: Overrun) -> Conflict {
  costly = ordered.sequence.filter(credit => needs.is_on_card(credit) or needs.size(credit) > 1)
  among_cards = needs.promises.filter(promise => {
    needs.is_on_card(promise.credit) and needs.is_on_card(promise.other)
  })

  conditions = among_cards.map(promise => promise.condition) + needs.why_large(costly)
  Conflict(:too_long(overrun), costly, conditions)
}

fn lay_out(brief: Brief, needs: Needs, cards: [Card], roll: [Size]) -> List<Line> {
  var lines = List<Line>(), start = 0
  for card in cards {
    var row = 0
    for at in card.credits {
      (credit, size) = (brief.credits[at], needs.size(at))
      lines.push(Line { credit, place: :card, start, frames: card.frames, row, size })
      row += size
    }

    start += card.frames
  }

  frames = brief.territory.roll_screen_frames
  for at in roll {
    (credit, size) = (brief.credits[at], needs.size(at))
    lines.push(Line { credit, place: :roll, start, frames, row: 0, size })
    start += size * brief.territory.roll_row_frames
  }

  lines
}
