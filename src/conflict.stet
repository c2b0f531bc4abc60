// Why a territory has no edition.

// The credits and conditions that are involved, by their positions in the brief.
pub data Conflict { reason: Reason, credits: List<Size>, conditions: List<Size> }

pub type Reason =
  | order_loop
  | not_alone  // The first of the credits is the one that was promised a card alone.
  | card_overfull(Overfull)
  | too_long(Overrun)

pub data Overfull { rows: Int, card_rows: Int }

pub data Overrun { allotted: Int, card_frames: Int, roll_frames: Int }

pub fn Overrun.needed(self) -> Int { @card_frames + @roll_frames }

pub data Conflicts { found: List<Conflict> }

pub fn Conflict.new(reason: Reason, credits: [Size], conditions: [Size]) -> Conflict {
  Conflict { reason, credits, conditions: Set.of(conditions).keys().sorted() }
}

pub fn Reason.explain(self) -> Text {
  match self {
    :order_loop =>
      "Each of these credits has to come before the next, and the last before the first."
    :not_alone => "The first of these credits has to be alone on its card, and also to share it."
    :card_overfull(card) =>
      "These credits need {card.rows} rows on one card, and a card has {card.card_rows}."
    :too_long(time) => "The cards take {time.card_frames} frames and the roll {time.roll_frames}, "
      + "which is {time.needed() - time.allotted} more than the {time.allotted} allotted."
  }
}
