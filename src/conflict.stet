// Why a territory has no edition.

// Each conflict can cite most of a brief, so a report ends once it has this many conflicts, or has
// cited this many conditions.
const max_reported = 20
const max_cited = 10_000

// The credits and conditions that are involved, by their positions in the brief.
pub data Conflict { reason: Reason, credits: List<Size>, conditions: List<Size> }

pub type Reason =
  | credited_twice
  | account_twice
  | order_loop
  | not_alone  // The first of the credits is the one that was promised a card alone.
  | card_overfull(Overfull)
  | too_long(Overrun)

pub data Overfull { rows: Int, card_rows: Int }

// The shortest edition that was found. None can be shorter than `fewest_frames`.
pub data Overrun { allotted: Int, card_frames: Int, roll_frames: Int, fewest_frames: Int }

pub fn Overrun.needed(self) -> Int { @card_frames + @roll_frames }

pub data Conflicts { found: List<Conflict> }

pub fn fill_a_report(found: [Conflict]) -> Bool {
  found.size >= max_reported or found.sum(each => each.conditions.size) >= max_cited
}

pub fn Conflict.new(reason: Reason, credits: [Size], conditions: [Size]) -> Conflict {
  Conflict { reason, credits, conditions: Set.of(conditions).keys().sorted() }
}

pub fn Reason.kind(self) -> Text {
  match self {
    :credited_twice | :account_twice => "credited_twice"
    :order_loop => "order_loop"
    :not_alone => "not_alone"
    :card_overfull(_) => "card_overfull"
    :too_long(_) => "too_long"
  }
}

pub fn Reason.explain(self) -> Text {
  match self {
    :credited_twice => "These credits have the same name and role. If they're for one person, "
      + "withdraw one. If they're for two, give each an account."
    :account_twice => "These credits have the same account and role. Withdraw one."
    :order_loop =>
      "Each of these credits has to come before the next, and the last before the first."
    :not_alone => "The first of these credits has to be alone on its card, and also to share it."
    :card_overfull(card) =>
      "These credits need {card.rows} rows on one card, and a card has {card.card_rows}."
    :too_long(time) => time.explain()
  }
}

fn Overrun.explain(self) -> Text {
  found = "The cards take {@card_frames} frames and the roll {@roll_frames}, "
    + "which is {@needed() - @allotted} more than the {@allotted} allotted."
  if @fewest_frames == @needed() { return found }
  "{found} There were too many ways of sharing cards to try them all, "
    + "but none takes fewer than {@fewest_frames} frames in all."
}
