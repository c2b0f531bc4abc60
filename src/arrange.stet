// Turns a brief into an edition: title cards, and then the roll.
import ./brief { Brief }
import ./conflict { Conflict, Conflicts, Overrun }
import ./deck { Card, Deck }
import ./departments { no_departments }
import ./edition { Edition, Line }
import ./needs { Link, Needs }
import ./order { Order }
import ./ranking { Sorting }
import ./sharing { share_cards }
import ./splits
import ./text_rules { Label }

// Fails with `Conflicts` if it can't meet the brief.
pub fn arrange(brief: Brief, sorting: Sorting, effort: Int = sharing.usual_effort) -> Edition {
  claim if succeeds { edition.is_good(brief, result.lines) }

  ranks = ranking.ranks(brief, sorting)
  Edition {
    territory: brief.territory,
    lines: lines_by(brief, ranks, effort),
    ranks: if brief.running_order.departments.is_empty() { none } else { ranks },
  }
}

// Whether the running order and the surnames have moved no name since this edition was arranged. It
// has to meet the brief. It needn't be today's draft, since a condition may have been withdrawn.
pub fn is_still_in_order(brief: Brief, sorting: Sorting, shown: Edition) -> Bool {
  now = ranking.ranks(brief, sorting)
  then = shown.ranks else ranking.ranks(Brief { ..brief, running_order: no_departments }, sorting)
  if now == then { return true }

  // The contracts may overrule the change, or it may only move a role on cards past one in the
  // roll.
  draft = lines_by(brief, now) catch _ { return false }
  draft == shown.lines or draft == (lines_by(brief, then) catch _ { return false })
}

fn lines_by(brief: Brief, ranks: [Size], effort: Int = sharing.usual_effort) -> List<Line> {
  claim if succeeds { edition.is_good(brief, result) }

  needs = Needs(brief)
  ordered = order.find(brief, needs, ranks)
  roll = ordered.sequence.filter(credit => not needs.is_on_card(credit))
  headings = headings_over(brief, roll)
  roll_frames = roll_length(brief, needs, roll, headings)

  titles = Deck(brief.territory, needs, ordered)
  card_of = share_cards(titles, brief.territory.frames, roll_frames, effort) catch overrun {
    splitting = splits.causes(brief, ordered, roll)
    fail Conflicts { found: [too_long(needs, ordered, splitting, overrun)] }
  }

  lines = lay_out(brief, needs, titles.cards(card_of), roll, headings)
  if not edition.meets(brief, lines) { panic("the arrangement doesn't meet its brief") }
  lines
}

// For each line of the roll, the heading above it, if it begins a stretch of one department.
fn headings_over(brief: Brief, roll: [Size]) -> List<Label?> {
  running_order = brief.running_order
  if running_order.departments.is_empty() { return List.filled(roll.size, none) }
  department_of = running_order.departments_of(roll.map(at => brief.credits[at].role[..]))
  List.filled_by(roll.size, at => {
    if department_of.get(at - 1) == department_of[at] { return none }
    some(running_order.heading_of(department_of[at]))
  })
}

// From when the first row of the roll appears until the last has gone.
fn roll_length(brief: Brief, needs: Needs, roll: [Size], headings: [Label?]) -> Int {
  if roll.is_empty() { return 0 }
  rows = roll.sum(credit => Int(needs.size(credit))) + headings.count(it => it is not none)
  brief.territory.roll_screen_frames + rows * brief.territory.roll_row_frames
}

// Cites what takes more time than a plain line of the roll would, and what costs an extra heading.
fn too_long(needs: Needs, ordered: Order, splitting: [Link], overrun: Overrun) -> Conflict {
  in_splits = Set.of(splitting.map(link => link.from) + splitting.map(link => link.to))
  costly = ordered.sequence.filter(credit => {
    needs.is_on_card(credit) or needs.size(credit) > 1 or in_splits.has(credit)
  })

  among_cards = needs.promises.filter(promise => {
    needs.is_on_card(promise.credit) and needs.is_on_card(promise.other)
  })

  conditions = among_cards.map(promise => promise.condition)
    + needs.why_large(costly)
    + splitting.map(link => link.condition)
  Conflict(:too_long(overrun), costly, conditions)
}

fn lay_out(
  brief: Brief,
  needs: Needs,
  cards: [Card],
  roll: [Size],
  headings: [Label?],
) -> List<Line> {
  var lines = List<Line>(), start = 0
  for card in cards {
    var row = 0
    for at in card.credits {
      (credit, size) = (brief.credits[at], needs.size(at))
      lines.push(Line { credit, place: :card, start, frames: card.frames, row, size })
      row += size
    }

    start += card.frames
  }

  frames = brief.territory.roll_screen_frames
  for turn, at in roll {
    (credit, size, heading) = (brief.credits[at], needs.size(at), headings[turn])
    if heading is not none { start += brief.territory.roll_row_frames }
    lines.push(Line { credit, place: :roll, start, frames, row: 0, size, heading })
    start += size * brief.territory.roll_row_frames
  }

  lines
}
